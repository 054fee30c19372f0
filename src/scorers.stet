// All that a scorer may do to a book, for `State.rules` to hold every route to. It looks only at
// the book before and after, and calls none of the book's code. What it asks of an action has
// claims of its own. Its tests are in book.tests.
//
// A scorer's request has up to two steps. First their entry is taken or withdrawn, and then two
// accounts of a stoppage may be merged into one play.
part scorer_proofs

import ./book { Book, Entry, Recorded, Seat }
import ./play { LineupChange, Play }

// Returns whether the book has gained one entry from this seat, and changed only as that calls for.
pub fn adds_own_entry(before: Book, after: Book, seat: Seat) -> Bool {
  after.last_id > before.last_id
    and after.dismissed == before.dismissed
    and after.withdrawn == before.withdrawn
    and (takes_entry(before, midway_of(after), seat)
      or any at in 0..after.record.size { takes_entry_and_merges(before, after, seat, at) })
}

// Returns whether one of this seat's waiting entries has been withdrawn, and the book has changed
// only as that calls for. The plays that were official are as they were.
pub fn withdraws_own_entry(before: Book, after: Book, seat: Seat) -> Bool {
  after.withdrawn.last() is some(own)
    and own.seat == seat
    and has_extra_at(after.withdrawn, before.withdrawn, before.withdrawn.size)
    and after.last_id == before.last_id
    and after.dismissed == before.dismissed
    and (withdraws(before, midway_of(after), own)
      or any at in 0..after.record.size { withdraws_and_merges(before, after, own, at) })
}

// The book between the two steps, as far as the book after them shows it. Each entry that was
// waiting then has since been `merged`, or else is `left`.
data Midway { record: [Recorded], last_id: Int, merged: [Entry], left: [Entry] }

// With no second step, that's just the book after.
fn midway_of(book: Book) -> Midway {
  Midway { record: book.record, last_id: book.last_id, merged: [], left: book.waiting }
}

// ## The first step

fn withdraws(before: Book, midway: Midway, own: Entry) -> Bool {
  midway.record == before.record and midway.has_all_waiting_but(before.waiting, own)
}

fn takes_entry(before: Book, midway: Midway, seat: Seat) -> Bool {
  waits(before, midway, seat) or joins(before, midway, seat) or pairs(before, midway, seat)
}

fn waits(before: Book, midway: Midway, seat: Seat) -> Bool {
  midway.record == before.record and midway.has_one_more_waiting(before.waiting, seat)
}

// The entry is added to a play that was official already, and which is otherwise as it was.
fn joins(before: Book, midway: Midway, seat: Seat) -> Bool {
  record = midway.record
  if record.size != before.record.size or not midway.has_waiting(before.waiting) { return false }

  any at, now in record {
    now.entries.last() is some(own)
      and midway.is_newest(own, seat)
      and is_confirmed(before.record[at], now, own)
      and record[..at] == before.record[..at]
      and record[at + 1..] == before.record[at + 1..]
  }
}

fn is_confirmed(was: Recorded, now: Recorded, own: Entry) -> Bool {
  now.id == was.id
    and now.play == was.play
    and now.was_in_bonus == was.was_in_bonus
    and now.is_placed == was.is_placed
    and now.lead_turn == was.lead_turn
    and has_extra_at(now.entries, was.entries, was.entries.size)
    and (is_first_report(was, own) or is_new_part(was, own))
}

fn is_first_report(was: Recorded, own: Entry) -> Bool {
  was.entries.all(it => it.seat != own.seat)
    and (agree(was.play, own.play) or was.entries.any(it => agree(it.play, own.play)))
}

fn is_new_part(was: Recorded, own: Entry) -> Bool {
  are_close(was.play, own.play)
    and own.play.action.is_part_of(was.play.action)
    and was.entries.all(it => it.seat != own.seat or not own.play.shares_player(it.play))
}

// The entry and one of the other scorer's, which was waiting and agrees with it, become a new play
// in the lead scorer's words.
fn pairs(before: Book, midway: Midway, seat: Seat) -> Bool {
  any at, new in midway.record {
    new.entries is [theirs, own]
      and midway.is_newest(own, seat)
      and not new.is_placed
      and new.lead_turn is none
      and theirs.seat != seat
      and agree(theirs.play, own.play)
      and new.entries.any(it => it.seat is :lead and it.id == new.id and it.play == new.play)
      and has_extra_at(midway.record, before.record, at)
      and midway.has_all_waiting_but(before.waiting, theirs)
  }
}

fn are_close(a: Play, b: Play) -> Bool {
  a.period == b.period and a.team == b.team and -5 <= a.clock - b.clock <= 5
}

fn agree(a: Play, b: Play) -> Bool { are_close(a, b) and a.action.is_same_as(b.action) }

// Returns whether `longer` is `shorter` with one more item, at this position.
fn has_extra_at<T: Equal>(longer: [T], shorter: [T], at: Size) -> Bool {
  longer.size == shorter.size + 1
    and at < longer.size
    and longer[..at] == shorter[..at]
    and longer[at + 1..] == shorter[at..]
}

// ## The second step

// In these two, the play at `at` is the one that the merge made.
fn takes_entry_and_merges(before: Book, after: Book, seat: Seat, at: Size) -> Bool {
  new = after.record.get(at) else return false
  is_newly_merged(before, new)
    and takes_entry(
      before,
      Midway {
        ..midway_of(after),
        record: after.record[..at] + after.record[at + 1..],
        merged: new.entries,
      },
      seat,
    )
}

fn withdraws_and_merges(before: Book, after: Book, own: Entry, at: Size) -> Bool {
  new = after.record.get(at) else return false
  is_newly_merged(before, new)
    and has_extra_at(after.record, before.record, at)
    and Midway { ..midway_of(after), merged: new.entries }.has_all_waiting_but(before.waiting, own)
}

fn is_newly_merged(before: Book, new: Recorded) -> Bool {
  is_agreed_change(new) and new.entries.any(it => before.waiting.has(it))
}

// The play is a lineup change at the lead's time, in which nobody leaves or comes on unless both
// scorers said so.
pub fn is_agreed_change(new: Recorded) -> Bool {
  claim if result { not new.lacks(:lead) and not new.lacks(:second) }

  new.play.action is :lineup_change(change)
    and not new.is_placed
    and not new.was_in_bonus
    and new.lead_turn is none
    and new.entries.any(
      it => it.seat is :lead and it.id == new.id and it.play.clock == new.play.clock
    )
    and new.entries.all(
      it => are_close(it.play, new.play) and it.play.action.is_part_of(new.play.action)
    )
    and is_reported_by(:lead, change, new.entries)
    and is_reported_by(:second, change, new.entries)
}

fn is_reported_by(seat: Seat, change: LineupChange, entries: [Entry]) -> Bool {
  claim if result { entries.any(it => it.seat == seat) }

  change.leaving.all(
    player => entries.any(it => it.seat == seat and it.play.action.takes_off(player))
  )
    and change.entering.all(
      player => entries.any(it => it.seat == seat and it.play.action.brings_on(player))
    )
}

fn Midway.is_newest(self, entry: Entry, seat: Seat) -> Bool {
  entry.id == @last_id and entry.seat == seat
}

// Returns whether just these entries were waiting, in this order.
fn Midway.has_waiting(self, entries: [Entry]) -> Bool {
  if @merged.is_empty() { return @left == entries }
  @merged == entries.filter(it => @merged.has(it))
    and @left == entries.filter(it => not @merged.has(it))
}

fn Midway.has_all_waiting_but(self, entries: [Entry], gone: Entry) -> Bool {
  any at, entry in entries {
    entry == gone and @has_waiting(entries[..at] + entries[at + 1..])
  }
}

// Returns whether these entries were waiting, and after them the newest, from this seat.
fn Midway.has_one_more_waiting(self, entries: [Entry], seat: Seat) -> Bool {
  (@left.last() is some(own)
      and @is_newest(own, seat)
      and Midway { ..self, left: @left[..@left.size - 1] }.has_waiting(entries))
    or (@merged.last() is some(own)
      and @is_newest(own, seat)
      and @merged[..@merged.size - 1] == entries.filter(it => @merged.has(it))
      and @left == entries.filter(it => not @merged.has(it)))
}
