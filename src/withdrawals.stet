// A scorer takes back an entry of their own.
part of book

// `log` is the game's rulings, which say what the referee stands behind.
pub fn Book.withdraw(edit self, seat: Seat, id: Int, log: [LoggedRuling]) {
  claim if fails { self == old self }
  claim keeps_entries(old self, self)
  claim if is_in_turn(old @record) { is_in_turn(@record) }

  // It's refused just if the entry is the other scorer's, or isn't one that can go.
  claim succeeds == (not (old self).is_others(seat, id) and (old self).can_spare(id, log))

  // It does no more than a scorer may.
  claim if succeeds { scorers.withdraws_own_entry(old self, self, seat, log) }

  // It never alters an official play.
  claim every recorded in old @record { @record.has(recorded) }

  // It leaves no play on one scorer's word.
  claim if is_vouched_for(old @record, log) { is_vouched_for(@record, log) }

  // It withdraws the entry that was named, and compares what's left of a substitution's account.
  claim if succeeds {
    @withdrawn.last() is some(own) and own.id == id and any midway: Book {
      scorers.is_given_up(old self, midway, own, log)
        and if own.play.action.is_substitution() {
          is_compared(midway, self, account_of(seat, own.play))
        } else {
          self == midway
        }
    }
  }

  if @is_from_other(seat, id) { fail Refusal.not_own_entry }

  entry = @give_up(id, log)
  spec given_up = self
  prove entry.seat == seat
  if entry.play.action.is_substitution() { @compare_accounts(account_of(seat, entry.play)) }
  proof scorers.allows_withdrawal(old self, given_up, self, entry, log)
}

spec fn Book.is_others(self, seat: Seat, id: Int) -> Bool {
  (any entry in @waiting + @dismissed + @withdrawn { entry.id == id and entry.seat != seat })
    or any recorded in @record {
      any entry in recorded.entries { entry.id == id and entry.seat != seat }
    }
}

// The entry is waiting, or else the referee wrote its play and never named it in `over`.
spec fn Book.can_spare(self, id: Int, log: [LoggedRuling]) -> Bool {
  recorded = @record.first_where(it => it.entries.any(entry => entry.id == id))
    else return @waiting.any(it => it.id == id)
  (any logged in log { logged.play_id == recorded.id })
    and every logged in log { not logged.ruling.is_over(id) }
}

// Every play has entries from both scorers, or the referee wrote it.
spec fn is_vouched_for(record: [Recorded], log: [LoggedRuling]) -> Bool {
  every recorded in record {
    (not recorded.lacks(:lead) and not recorded.lacks(:second))
      or any logged in log { logged.play_id == recorded.id }
  }
}

fn Book.is_from_other(self, seat: Seat, id: Int) -> Bool {
  claim result == @is_others(seat, id)

  @count_entries(it => it.id == id and it.seat != seat) > 0
}

// Moves an entry to the withdrawn ones, and returns it.
fn Book.give_up(edit self, id: Int, log: [LoggedRuling]) -> Entry {
  claim succeeds == (old self).can_spare(id, log)
  claim if fails { self == old self }
  claim if succeeds {
    result.id == id and scorers.is_given_up(old self, self, result, log)
  }

  claim keeps_entries(old self, self)
  claim if is_in_turn(old @record) { is_in_turn(@record) }
  claim if is_vouched_for(old @record, log) { is_vouched_for(@record, log) }

  entry = @take_recorded(id, log) else @take_waiting(id)
  @withdrawn.push(entry)
  entry
}

// Takes this entry from behind its play, if it has one. Only the referee can strike that, so it has
// to be left standing on their word.
fn Book.take_recorded(edit self, id: Int, log: [LoggedRuling]) -> Entry? {
  at = try @record.find_where(recorded => recorded.entries.any(it => it.id == id))
  play_id = @record[at].id
  if not log.any(it => it.play_id == play_id) or log.any(it => it.ruling.is_over(id)) {
    fail Refusal.play_needs_entry
  }

  from = @record[at].entries.find_where(it => it.id == id) else panic("this play has the entry")
  @record[at].entries.remove(from)
}
