// A scorer takes back an entry of their own.
part of book

// A play that lost an entry would take that scorer's next like report for its own, so only a
// waiting entry can go.
pub fn Book.withdraw(edit self, seat: Seat, id: Int) {
  claim if fails { self == old self }
  claim keeps_entries(old self, self)
  claim if is_in_turn(old @record) { is_in_turn(@record) }

  // It's refused just if the entry is the other scorer's, or isn't waiting.
  claim succeeds == (not (old self).is_others(seat, id) and (old @waiting).any(it => it.id == id))

  // It does no more than a scorer may.
  claim if succeeds { scorers.withdraws_own_entry(old self, self, seat) }

  // It never alters an official play.
  claim every recorded in old @record { @record.has(recorded) }

  // It withdraws the entry that was named, and compares what's left of a substitution's account.
  claim if succeeds {
    @withdrawn.last() is some(own) and own.id == id and any midway: Book {
      scorers.only_withdraws(old self, midway, own)
        and if own.play.action.is_substitution() {
          is_compared(midway, self, account_of(seat, own.play))
        } else {
          self == midway
        }
    }
  }

  if @is_from_other(seat, id) { fail Refusal.not_own_entry }
  if not @waiting.any(it => it.id == id) {
    is_official = @record.any(recorded => recorded.entries.any(it => it.id == id))
    fail if is_official { Refusal.play_needs_entry } else { Refusal.not_waiting }
  }

  entry = @move_to_withdrawn(id)
  spec after_withdrawal = self
  if entry.play.action.is_substitution() { @compare_accounts(account_of(seat, entry.play)) }
  proof scorers.allows_withdrawal(old self, after_withdrawal, self, entry)
}

spec fn Book.is_others(self, seat: Seat, id: Int) -> Bool {
  (any entry in @waiting + @dismissed + @withdrawn { entry.id == id and entry.seat != seat })
    or any recorded in @record {
      any entry in recorded.entries { entry.id == id and entry.seat != seat }
    }
}

fn Book.is_from_other(self, seat: Seat, id: Int) -> Bool {
  claim result == @is_others(seat, id)

  @count_entries(it => it.id == id and it.seat != seat) > 0
}

// Moves a waiting entry to the withdrawn ones, and returns it.
fn Book.move_to_withdrawn(edit self, id: Int) -> Entry {
  claim succeeds == (old @waiting).any(it => it.id == id)
  claim if fails { self == old self }
  claim if succeeds {
    result.id == id and scorers.only_withdraws(old self, self, result)
  }

  claim keeps_entries(old self, self)

  entry = @take_waiting(id)
  @withdrawn.push(entry)
  entry
}
