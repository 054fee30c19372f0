// A scorer takes back an entry of their own.
part of book

// `log` is the game's rulings, which say what the referee stands behind.
pub fn Book.withdraw(edit self, seat: Seat, id: Int, log: [LoggedRuling]) {
  if @count_entries(it => it.id == id and it.seat != seat) > 0 { fail Refusal.not_own_entry }

  entry = @take_recorded(id, log) else @take_waiting(id)
  @withdrawn.push(entry)
  if entry.play.action.is_substitution() { @compare_accounts(account_of(seat, entry.play)) }
}

// Takes this entry from behind its play, if it has one. Only the referee can strike that, so it has
// to be left standing on their word.
fn Book.take_recorded(edit self, id: Int, log: [LoggedRuling]) -> Entry? {
  at = try @record.find_where(recorded => recorded.entries.any(it => it.id == id))
  play_id = @record[at].id
  if not log.any(it => it.play_id == play_id) or log.any(it => it.ruling.is_over(id)) {
    fail Refusal.play_needs_entry
  }

  from = @record[at].entries.find_where(it => it.id == id) else panic("this play has the entry")
  @record[at].entries.remove(from)
}
