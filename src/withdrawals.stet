// A scorer takes back an entry of their own.
part of book

pub fn Book.withdraw(edit self, seat: Seat, id: Int) {
  if @count_entries(it => it.id == id and it.seat != seat) > 0 { fail Refusal.not_own_entry }

  entry = @take_waiting(id)
  @withdrawn.push(entry)
  if entry.play.action.is_substitution() { @compare_accounts(account_of(seat, entry.play)) }
}
