// All that a scorer may do to a book, for `State.rules` to hold every route to. It looks only at
// the book before and after, and calls none of the book's code. What it asks of an action has
// claims of its own.
import ./book { Book, Entry, Recorded, Seat }
import ./play { Play }

// Returns whether the book has gained one entry from this seat, and changed only as that calls for.
pub fn adds_own_entry(before: Book, after: Book, seat: Seat) -> Bool {
  after.last_id > before.last_id
    and after.dismissed == before.dismissed
    and (waits(before, after, seat) or joins(before, after, seat) or pairs(before, after, seat))
}

fn is_newest(entry: Entry, book: Book, seat: Seat) -> Bool {
  entry.id == book.last_id and entry.seat == seat
}

fn are_close(a: Play, b: Play) -> Bool {
  a.period == b.period and a.team == b.team and -5 <= a.clock - b.clock <= 5
}

fn agree(a: Play, b: Play) -> Bool { are_close(a, b) and a.action.is_same_as(b.action) }

// Returns whether `longer` is `shorter` with one more item, at this position.
fn has_extra_at<T: Equal>(longer: [T], shorter: [T], at: Size) -> Bool {
  longer.size == shorter.size + 1
    and at < longer.size
    and longer[..at] == shorter[..at]
    and longer[at + 1..] == shorter[at..]
}

fn waits(before: Book, after: Book, seat: Seat) -> Bool {
  after.waiting.last() is some(own)
    and is_newest(own, after, seat)
    and has_extra_at(after.waiting, before.waiting, before.waiting.size)
    and after.record == before.record
    and after.recalls == before.recalls
}

// The entry is added to a play that was official already, and which is otherwise as it was.
fn joins(before: Book, after: Book, seat: Seat) -> Bool {
  if after.record.size != before.record.size or after.waiting != before.waiting { return false }
  after.recalls == before.recalls and any at, now in after.record {
    now.entries.last() is some(own)
      and is_newest(own, after, seat)
      and is_confirmed(before.record[at], now, own)
      and after.record[..at] == before.record[..at]
      and after.record[at + 1..] == before.record[at + 1..]
  }
}

fn is_confirmed(was: Recorded, now: Recorded, own: Entry) -> Bool {
  now.id == was.id
    and now.play == was.play
    and now.was_in_bonus == was.was_in_bonus
    and now.is_placed == was.is_placed
    and now.lead_turn == was.lead_turn
    and has_extra_at(now.entries, was.entries, was.entries.size)
    and (is_first_report(was, own) or is_new_part(was, own))
}

fn is_first_report(was: Recorded, own: Entry) -> Bool {
  was.entries.all(it => it.seat != own.seat)
    and (agree(was.play, own.play) or was.entries.any(it => agree(it.play, own.play)))
}

fn is_new_part(was: Recorded, own: Entry) -> Bool {
  are_close(was.play, own.play)
    and own.play.action.is_part_of(was.play.action)
    and was.entries.all(it => it.seat != own.seat or not own.play.shares_player(it.play))
}

// The entry and one of the other scorer's, which was waiting and agrees with it, become a new play
// in the lead scorer's words.
fn pairs(before: Book, after: Book, seat: Seat) -> Bool {
  any at, new in after.record {
    new.entries is [theirs, own]
      and is_newest(own, after, seat)
      and not new.is_placed
      and new.lead_turn is none
      and theirs.seat != seat
      and agree(theirs.play, own.play)
      and new.entries.any(it => it.seat is :lead and it.id == new.id and it.play == new.play)
      and has_extra_at(after.record, before.record, at)
      and any from, entry in before.waiting {
        entry == theirs and has_extra_at(before.waiting, after.waiting, from)
      }
  }
}
