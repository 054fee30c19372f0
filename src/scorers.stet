// All that a scorer may do to a book, for `State.rules` to hold every route to. It looks only at
// the book before and after, and calls none of the book's code. What it asks of an action has
// claims of its own.
import ./book { Book, Entry, Recorded, Seat }
import ./play { LineupChange, Play }

// Returns whether the book has gained one entry from this seat, and changed only as that calls for.
pub fn adds_own_entry(before: Book, after: Book, seat: Seat) -> Bool {
  after.last_id > before.last_id
    and after.dismissed == before.dismissed
    and after.withdrawn == before.withdrawn
    and (takes_entry(before, after, seat, after.record, [])
      or any at in 0..after.record.size { settles_at(before, after, seat, at) })
}

// If the entry went on to settle a stoppage, `record` leaves that play out, and `settled` is its
// entries.
pub fn takes_entry(
  before: Book,
  after: Book,
  seat: Seat,
  record: [Recorded],
  settled: [Entry],
) -> Bool {
  waits(before, after, seat, record, settled)
    or joins(before, after, seat, record, settled)
    or pairs(before, after, seat, record, settled)
}

fn is_newest(entry: Entry, book: Book, seat: Seat) -> Bool {
  entry.id == book.last_id and entry.seat == seat
}

fn are_close(a: Play, b: Play) -> Bool {
  a.period == b.period and a.team == b.team and -5 <= a.clock - b.clock <= 5
}

fn agree(a: Play, b: Play) -> Bool { are_close(a, b) and a.action.is_same_as(b.action) }

// Returns whether `longer` is `shorter` with one more item, at this position.
fn has_extra_at<T: Equal>(longer: [T], shorter: [T], at: Size) -> Bool {
  longer.size == shorter.size + 1
    and at < longer.size
    and longer[..at] == shorter[..at]
    and longer[at + 1..] == shorter[at..]
}

// Returns whether each of the entries that were waiting is either settled or left, in its order.
fn is_split(waiting: [Entry], settled: [Entry], left: [Entry]) -> Bool {
  if settled.is_empty() { return left == waiting }
  settled == waiting.filter(it => settled.has(it))
    and left == waiting.filter(it => not settled.has(it))
}

fn waits(before: Book, after: Book, seat: Seat, record: [Recorded], settled: [Entry]) -> Bool {
  record == before.record
    and (is_left_waiting(before, after, seat, settled)
      or is_settled_at_once(before, after, seat, settled))
}

fn is_left_waiting(before: Book, after: Book, seat: Seat, settled: [Entry]) -> Bool {
  after.waiting.last() is some(own)
    and is_newest(own, after, seat)
    and is_split(before.waiting, settled, after.waiting[..after.waiting.size - 1])
}

fn is_settled_at_once(before: Book, after: Book, seat: Seat, settled: [Entry]) -> Bool {
  settled.last() is some(own)
    and is_newest(own, after, seat)
    and settled[..settled.size - 1] == before.waiting.filter(it => settled.has(it))
    and after.waiting == before.waiting.filter(it => not settled.has(it))
}

// The entry is added to a play that was official already, and which is otherwise as it was.
fn joins(before: Book, after: Book, seat: Seat, record: [Recorded], settled: [Entry]) -> Bool {
  if record.size != before.record.size or not is_split(before.waiting, settled, after.waiting) {
    return false
  }

  any at, now in record {
    now.entries.last() is some(own)
      and is_newest(own, after, seat)
      and is_confirmed(before.record[at], now, own)
      and record[..at] == before.record[..at]
      and record[at + 1..] == before.record[at + 1..]
  }
}

fn is_confirmed(was: Recorded, now: Recorded, own: Entry) -> Bool {
  now.id == was.id
    and now.play == was.play
    and now.was_in_bonus == was.was_in_bonus
    and now.is_placed == was.is_placed
    and now.lead_turn == was.lead_turn
    and has_extra_at(now.entries, was.entries, was.entries.size)
    and (is_first_report(was, own) or is_new_part(was, own))
}

fn is_first_report(was: Recorded, own: Entry) -> Bool {
  was.entries.all(it => it.seat != own.seat)
    and (agree(was.play, own.play) or was.entries.any(it => agree(it.play, own.play)))
}

fn is_new_part(was: Recorded, own: Entry) -> Bool {
  are_close(was.play, own.play)
    and own.play.action.is_part_of(was.play.action)
    and was.entries.all(it => it.seat != own.seat or not own.play.shares_player(it.play))
}

// The entry and one of the other scorer's, which was waiting and agrees with it, become a new play
// in the lead scorer's words.
pub fn pairs(before: Book, after: Book, seat: Seat, record: [Recorded], settled: [Entry]) -> Bool {
  any at, new in record {
    new.entries is [theirs, own]
      and is_newest(own, after, seat)
      and not new.is_placed
      and new.lead_turn is none
      and theirs.seat != seat
      and agree(theirs.play, own.play)
      and new.entries.any(it => it.seat is :lead and it.id == new.id and it.play == new.play)
      and has_extra_at(record, before.record, at)
      and stops_waiting(before, after, theirs, settled)
  }
}

// Returns whether this entry was waiting, and each of the others is either settled or left.
pub fn stops_waiting(before: Book, after: Book, gone: Entry, settled: [Entry]) -> Bool {
  any from, entry in before.waiting {
    entry == gone
      and is_split(before.waiting[..from] + before.waiting[from + 1..], settled, after.waiting)
  }
}

// The entry was taken, and then some waiting ones became the play at `at`.
fn settles_at(before: Book, after: Book, seat: Seat, at: Size) -> Bool {
  after.record.get(at) is some(new)
    and is_new_stoppage(before, new)
    and takes_entry(before, after, seat, after.record[..at] + after.record[at + 1..], new.entries)
}

fn is_new_stoppage(before: Book, new: Recorded) -> Bool {
  is_agreed_change(new) and new.entries.any(it => before.waiting.has(it))
}

// The play is a lineup change at the lead's time, in which nobody leaves or comes on unless both
// scorers said so.
pub fn is_agreed_change(new: Recorded) -> Bool {
  claim if result { not new.lacks(:lead) and not new.lacks(:second) }

  new.play.action is :lineup_change(change)
    and not new.is_placed
    and not new.was_in_bonus
    and new.lead_turn is none
    and new.entries.any(
      it => it.seat is :lead and it.id == new.id and it.play.clock == new.play.clock
    )
    and new.entries.all(
      it => are_close(it.play, new.play) and it.play.action.is_part_of(new.play.action)
    )
    and is_reported_by(:lead, change, new.entries)
    and is_reported_by(:second, change, new.entries)
}

fn is_reported_by(seat: Seat, change: LineupChange, entries: [Entry]) -> Bool {
  claim if result { entries.any(it => it.seat == seat) }

  change.leaving.all(
    player => entries.any(it => it.seat == seat and it.play.action.takes_off(player))
  )
    and change.entering.all(
      player => entries.any(it => it.seat == seat and it.play.action.brings_on(player))
    )
}

// Returns whether one of this seat's waiting entries has been withdrawn, and the book has changed
// only as that calls for. The plays that were official are as they were.
pub fn withdraws_own_entry(before: Book, after: Book, seat: Seat) -> Bool {
  after.withdrawn.last() is some(own)
    and own.seat == seat
    and has_extra_at(after.withdrawn, before.withdrawn, before.withdrawn.size)
    and after.last_id == before.last_id
    and after.dismissed == before.dismissed
    and ((after.record == before.record and stops_waiting(before, after, own, []))
      or any at, new in after.record {
        is_new_stoppage(before, new)
          and has_extra_at(after.record, before.record, at)
          and stops_waiting(before, after, own, new.entries)
      })
}

// The rest shows that `Book.enter` and `Book.withdraw` keep to these rules when they compare
// accounts.

// The book has gained a stoppage that both scorers reported, and is otherwise as it was.
pub spec fn is_settled(before: Book, after: Book) -> Bool {
  any at in 0..after.record.size { is_settled_at(before, after, at) }
}

pub spec fn is_settled_at(before: Book, after: Book, at: Int) -> Bool {
  after.record.get(at) is some(new)
    and is_agreed_change(new)
    and after.record[..at] + after.record[at + 1..] == before.record
    and new.entries == before.waiting.filter(it => new.entries.has(it))
    and after.waiting == before.waiting.filter(it => not new.entries.has(it))
    and after.last_id == before.last_id
    and after.dismissed == before.dismissed
    and after.withdrawn == before.withdrawn
}

pub proof fn allows_settling(before: Book, matched: Book, after: Book, seat: Seat) {
  require matched.last_id > before.last_id and matched.dismissed == before.dismissed
  require matched.withdrawn == before.withdrawn
  require takes_entry(before, matched, seat, matched.record, [])
  require after == matched or is_settled(matched, after)
  claim adds_own_entry(before, after, seat)

  prove every at in 0..after.record.size {
    if is_settled_at(matched, after, at) { settles_at(before, after, seat, at) }
  } by {
    allows_settling_at(before, matched, after, seat, at)
  }
}

proof fn allows_settling_at(before: Book, matched: Book, after: Book, seat: Seat, at: Size) {
  require takes_entry(before, matched, seat, matched.record, [])
    and is_settled_at(matched, after, at)
  claim settles_at(before, after, seat, at)

  settled = after.record[at].entries
  others_were_waiting(before, matched, seat, settled)
  still_takes_entry(before, matched, after, seat, settled)
}

proof fn others_were_waiting(before: Book, matched: Book, seat: Seat, settled: [Entry]) {
  require takes_entry(before, matched, seat, matched.record, [])
  require settled.any(it => it.seat != seat) and settled.all(it => matched.waiting.has(it))
  claim settled.any(it => before.waiting.has(it))
}

proof fn still_takes_entry(before: Book, matched: Book, after: Book, seat: Seat, settled: [Entry]) {
  require after.last_id == matched.last_id
  require not settled.is_empty() and is_split(matched.waiting, settled, after.waiting)
  claim if waits(before, matched, seat, matched.record, []) {
    waits(before, after, seat, matched.record, settled)
  }

  claim if joins(before, matched, seat, matched.record, []) {
    joins(before, after, seat, matched.record, settled)
  }

  claim if pairs(before, matched, seat, matched.record, []) {
    pairs(before, after, seat, matched.record, settled)
  }
}

// The entry has been withdrawn, and the book is otherwise as it was.
pub spec fn is_given_up(before: Book, after: Book, own: Entry) -> Bool {
  after.withdrawn == before.withdrawn + [own]
    and after.last_id == before.last_id
    and after.dismissed == before.dismissed
    and after.record == before.record
    and stops_waiting(before, after, own, [])
}

pub proof fn allows_withdrawal(before: Book, midway: Book, after: Book, own: Entry) {
  require is_given_up(before, midway, own)
  require after == midway or is_settled(midway, after)
  claim withdraws_own_entry(before, after, own.seat)

  prove every at, new in after.record {
    if is_settled_at(midway, after, at) {
      is_new_stoppage(before, new)
        and has_extra_at(after.record, before.record, at)
        and stops_waiting(before, after, own, new.entries)
    }
  } by {
    still_stops_waiting(before, midway, after, own, new.entries)
  }
}

proof fn still_stops_waiting(
  before: Book,
  midway: Book,
  after: Book,
  own: Entry,
  settled: [Entry],
) {
  require stops_waiting(before, midway, own, [])
  require not settled.is_empty() and is_split(midway.waiting, settled, after.waiting)
  claim stops_waiting(before, after, own, settled)
  claim before.waiting.has(settled[0])
}
