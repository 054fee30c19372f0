// Where a play goes in the record. That's by its time, and then by its turn, unless the referee
// says which play it comes `before`.
part of book

// Plays at the same time go in this order.
fn Recorded.turn(self) -> Int { @lead_turn else @id }

fn Recorded.is_due_before(self, other: Recorded) -> Bool {
  @play.is_before(other.play) or (not other.play.is_before(@play) and @turn() < other.turn())
}

// A play that the referee placed may be out of turn, so the search starts after the last of the
// others that the new one has to follow.
fn place_by_time(record: [Recorded], new: Recorded) -> Size {
  claim result <= record.size
  claim if is_in_game_order(record) { fits_at(record, new.play, result) }
  claim if is_in_game_order(record) and is_in_turn(record) { is_turn_of(record, new, result) }

  followed = record.find_last_where(it => not it.is_placed and it.is_due_before(new))
  start = if followed is some(at) { at + 1 } else { 0 }
  for at in start..record.size {
    if new.is_due_before(record[at]) { return at }
  }

  record.size
}

// Returns the place for a play that the referee writes.
fn place_for(record: [Recorded], new: Recorded, before: Int?) -> Size {
  proved require is_in_game_order(record)
  claim if succeeds and before is none and is_in_turn(record) { is_turn_of(record, new, result) }

  id = before else return place_by_time(record, new)
  record.find_where(it => it.id == id and it.play.is_within(0, new.play))
    else fail Refusal.not_simultaneous
}

fn Book.insert(edit self, at: Size, take new: Recorded) {
  proved require has_one_report_each(new.entries) and fits_at(@record, new.play, at)
  claim @record == (old @record)[..at] + [old new] + (old @record)[at..]
  claim @record[at] == old new and without(@record, at) == old @record
  claim if is_in_turn(old @record) and is_turn_of(old @record, old new, at) { is_in_turn(@record) }
  claim every entry: Entry {
    @copies(entry) == (old self).copies(entry) + (old new.entries).count_of(entry)
  }

  @record.insert(at, new)
}

// What placing has to do.

pub spec fn is_in_game_order(record: [Recorded]) -> Bool {
  every at, later in record {
    every earlier in record[..at] { not later.play.is_before(earlier.play) }
  }
}

// Putting the play in at `at` keeps the record in game order.
spec fn fits_at(record: [Recorded], play: Play, at: Int) -> Bool {
  0 <= at <= record.size
    and (at == 0 or not play.is_before(record[at - 1].play))
    and (at == record.size or not record[at].play.is_before(play))
}

// Plays at the same time are in turn, apart from those that the referee has placed. It isn't a
// claim of Book, since a book that an earlier build saved may not meet it.
spec fn is_in_turn(record: [Recorded]) -> Bool {
  every at, later in record {
    every earlier in record[..at] {
      if earlier.play.period == later.play.period and earlier.play.clock == later.play.clock {
        earlier.is_placed or later.is_placed or earlier.turn() <= later.turn()
      }
    }
  }
}

// Putting the play in at `at` keeps the record in turn.
spec fn is_turn_of(record: [Recorded], new: Recorded, at: Int) -> Bool {
  new.is_placed or every i, it in record {
    if not it.is_placed and it.play.is_within(0, new.play) {
      if i < at { it.turn() <= new.turn() } else { new.turn() <= it.turn() }
    }
  }
}

// The play at `at` is where the referee put it, and is marked as placed just if they did.
spec fn goes_before(record: [Recorded], at: Int, next: Int?) -> Bool {
  record.get(at)?.is_placed == (next is not none)
    and (next is none or record.get(at + 1)?.id == next)
}
