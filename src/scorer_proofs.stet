// Shows that `Book.enter` and `Book.withdraw` keep to the rule for scorers. They prove each of
// their two steps by itself, and the lemmas here put the steps together.
part of scorers

// ## What one step does, when it's taken alone

pub spec fn only_takes_entry(before: Book, after: Book, seat: Seat) -> Bool {
  takes_entry(before, midway_of(after), seat)
}

pub spec fn only_pairs(before: Book, after: Book, seat: Seat) -> Bool {
  pairs(before, midway_of(after), seat)
}

pub spec fn stops_waiting(before: Book, after: Book, gone: Entry) -> Bool {
  midway_of(after).has_all_waiting_but(before.waiting, gone)
}

// The entry has been withdrawn, and the book is otherwise as it was.
pub spec fn only_withdraws(before: Book, after: Book, own: Entry) -> Bool {
  after.withdrawn == before.withdrawn + [own]
    and after.last_id == before.last_id
    and after.dismissed == before.dismissed
    and withdraws(before, midway_of(after), own)
}

// The book has gained a stoppage that both scorers reported, and is otherwise as it was.
pub spec fn only_merges(before: Book, after: Book) -> Bool {
  any at in 0..after.record.size { only_merges_at(before, after, at) }
}

pub spec fn only_merges_at(before: Book, after: Book, at: Int) -> Bool {
  after.record.get(at) is some(new)
    and is_agreed_change(new)
    and after.record[..at] + after.record[at + 1..] == before.record
    and new.entries == before.waiting.filter(it => new.entries.has(it))
    and after.waiting == before.waiting.filter(it => not new.entries.has(it))
    and after.last_id == before.last_id
    and after.dismissed == before.dismissed
    and after.withdrawn == before.withdrawn
}

// ## The two steps together

// Shows that taking an entry is allowed, whether or not a merge follows it.
pub proof fn allows_entry(before: Book, matched: Book, after: Book, seat: Seat) {
  require matched.last_id > before.last_id and matched.dismissed == before.dismissed
  require matched.withdrawn == before.withdrawn
  require only_takes_entry(before, matched, seat)
  require after == matched or only_merges(matched, after)
  claim adds_own_entry(before, after, seat)

  prove every at, new in after.record {
    if only_merges_at(matched, after, at) { takes_entry_and_merges(before, after, seat, at) }
  } by {
    others_were_waiting(before, matched, seat, new.entries)
    still_takes_entry(before, matched, seat, new.entries, after.waiting)
  }
}

// Shows that a withdrawal is allowed, whether or not a merge follows it.
pub proof fn allows_withdrawal(before: Book, midway: Book, after: Book, own: Entry) {
  require only_withdraws(before, midway, own)
  require after == midway or only_merges(midway, after)
  claim withdraws_own_entry(before, after, own.seat)

  prove every at, new in after.record {
    if only_merges_at(midway, after, at) { withdraws_and_merges(before, after, own, at) }
  } by {
    still_withdraws(before, midway, own, new.entries, after.waiting)
  }
}

// How this book looks to the rule once a merge has split its waiting entries.
spec fn split_by(book: Book, merged: [Entry], left: [Entry]) -> Midway {
  Midway { record: book.record, last_id: book.last_id, merged, left }
}

// Shows that a merge needs an entry that was waiting before the request, since it has both
// scorers'.
proof fn others_were_waiting(before: Book, matched: Book, seat: Seat, merged: [Entry]) {
  require only_takes_entry(before, matched, seat)
  require merged.any(it => it.seat != seat) and merged.all(it => matched.waiting.has(it))
  claim merged.any(it => before.waiting.has(it))
}

// Shows that the rule still sees the entry wait, join or pair off after a merge.
proof fn still_takes_entry(
  before: Book,
  matched: Book,
  seat: Seat,
  merged: [Entry],
  left: [Entry],
) {
  spec split = split_by(matched, merged, left)

  require not merged.is_empty() and split.has_waiting(matched.waiting)

  claim if waits(before, midway_of(matched), seat) { waits(before, split, seat) }
  claim if joins(before, midway_of(matched), seat) { joins(before, split, seat) }
  claim if pairs(before, midway_of(matched), seat) { pairs(before, split, seat) }
}

// Shows that the rule still sees the withdrawal after a merge, whose entries were already waiting.
proof fn still_withdraws(before: Book, midway: Book, own: Entry, merged: [Entry], left: [Entry]) {
  spec split = split_by(midway, merged, left)

  require withdraws(before, midway_of(midway), own)
  require not merged.is_empty() and split.has_waiting(midway.waiting)

  claim withdraws(before, split, own)
  claim before.waiting.has(merged[0])
}
