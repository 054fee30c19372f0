// Groups the waiting entries for the referee. This is only advice: it's worked out on each read,
// and a ruling names entries and not disputes.
import json { Json }
import ./book { Book, Entry, Recorded }
import ./play { Play, is_same_action }

const nearby_seconds = 15

pub type Kind = conflict | unmatched
pub type Difference = period | clock | team | action

pub data Dispute is Json {
  kind: Kind,
  entries: List<Entry>,
  differences: List<Difference> = [],
  may_repeat: List<Int>,  // the ids of official plays that an entry may be another report of
}

// The rule for a conflict, in the words of NOTES.md.
spec fn resemble(a: Play, b: Play) -> Bool {
  is_one_kind = (a.action is :basket(_)) == (b.action is :basket(_))
    and (a.action is :foul(_)) == (b.action is :foul(_))
  (is_one_kind and a.period == b.period and -15 <= a.clock - b.clock <= 15)
    or (a.team == b.team and is_same_action(a.action, b.action))
}

spec fn are_rivals(a: Entry, b: Entry) -> Bool { a.seat != b.seat and resemble(a.play, b.play) }

// The order of preference in NOTES.md, as one number. The smaller, the likelier it's one play.
spec fn unlikeness(a: Play, b: Play) -> Int {
  seconds = (a.clock - b.clock).abs()
  is_nearby = a.period == b.period and seconds <= 15
  20_000 * Int(not is_nearby) + 10_000 * Int(a.team != b.team) + seconds
}

// The official plays that resemble one of these entries and have none from its scorer, and that are
// within 15 seconds of any of the entries, or else aren't.
spec fn repeats_where(record: [Recorded], entries: [Entry], is_near: Bool) -> [Int] {
  record
    .filter(
      recorded => entries.any(
        entry => resemble(entry.play, recorded.play)
          and recorded.entries.all(it => it.seat != entry.seat)
      )
        and is_near == entries.any(
          entry => entry.play.period == recorded.play.period
            and -15 <= entry.play.clock - recorded.play.clock <= 15
        )
    )
    .map(recorded => recorded.id)
}

spec fn repeats(record: [Recorded], entries: [Entry]) -> [Int] {
  repeats_where(record, entries, is_near: true) + repeats_where(record, entries, is_near: false)
}

fn is_same_kind(a: Play, b: Play) -> Bool {
  match a.action {
    :basket(_) => b.action is :basket(_)
    :foul(_) => b.action is :foul(_)
    :substitution(_) | :lineup_change(_) => b.action.is_substitution()
  }
}

// Returns whether these could be one play, of which someone got a detail or the time wrong.
fn look_alike(a: Play, b: Play) -> Bool {
  (a.is_within(nearby_seconds, b) and is_same_kind(a, b)) or a.has_same_action(b)
}

fn differences(a: Play, b: Play) -> List<Difference> {
  Difference.all.filter(part => match part {
    :period => a.period != b.period
    :clock => a.clock != b.clock
    :team => a.team != b.team
    :action => not a.action.is_same_as(b.action)
  })
}

fn distance(a: Play, b: Play) -> (Bool, Bool, Int) {
  (not a.is_within(nearby_seconds, b), a.team != b.team, (a.clock - b.clock).abs())
}

// Returns the position of the other scorer's entry that's most like this one, or of the oldest
// such.
fn find_rival(entry: Entry, others: [Entry]) -> Size? {
  claim (result is none) == not others.any(other => are_rivals(entry, other))
  claim if result is some(at) { at < others.size and are_rivals(entry, others[at]) }
  claim if result is some(at) {
    every other in others {
      if are_rivals(entry, other) {
        unlikeness(entry.play, others[at].play) <= unlikeness(entry.play, other.play)
      }
    }
  }

  play = entry.play
  var rivals = List<Size>()
  for at, other in others {
    invariant every rival in rivals { rival < at and are_rivals(entry, others[rival]) }
    invariant every i in 0..at {
      if are_rivals(entry, others[i]) { rivals.has(i) }
    }

    if other.seat != entry.seat and look_alike(play, other.play) { rivals.push(at) }
  }

  rivals.min_by(at => (distance(play, others[at].play), others[at].id))
}

fn has_likelier_rival(entry: Entry, than: Entry, others: [Entry]) -> Bool {
  claim result == any other in others {
    are_rivals(entry, other)
      and unlikeness(entry.play, other.play) < unlikeness(entry.play, than.play)
  }

  best = find_rival(entry, others) else return false
  distance(entry.play, others[best].play) < distance(entry.play, than.play)
}

// A few are enough to warn the referee, and a full book could have thousands for each entry.
const max_repeats_shown = 5

fn plays_like(book: Book, entries: [Entry]) -> List<Int> {
  claim result == repeats(book.record, entries).first_items(5)

  var near = List<Int>(), far = List<Int>()
  for done, recorded in book.record {
    invariant near == repeats_where(book.record[..done], entries, is_near: true) and near.size < 5
    invariant far == repeats_where(book.record[..done], entries, is_near: false).first_items(5)

    is_near = entries.any(entry => entry.play.is_within(nearby_seconds, recorded.play))
    if not is_near and far.size == max_repeats_shown { continue }
    if entries.any(entry => look_alike(entry.play, recorded.play) and recorded.lacks(entry.seat)) {
      if is_near { near.push(recorded.id) } else { far.push(recorded.id) }
      if near.size == max_repeats_shown { return near }
    }
  }

  near.extend(far.first_items(max_repeats_shown - near.size))
  near
}

// Returns the official plays that the referee may have repeated by adding this one.
pub fn repeated_by(book: Book, id: Int, play: Play) -> List<Int> {
  claim result
    == book.record
      .filter(
        it => it.id != id
          and it.play.period == play.period
          and it.play.team == play.team
          and is_same_action(it.play.action, play.action)
          and -5 <= it.play.clock - play.clock <= 5
      )
      .map(it => it.id)
      .first_items(5)

  var ids = book.record.filter(it => it.id != id and it.play.agrees_with(play)).map(it => it.id)
  ids.truncate(max_repeats_shown)
  ids
}

spec fn times_listed(disputes: [Dispute], entry: Entry) -> Int {
  disputes.sum(dispute => dispute.entries.count_of(entry))
}

spec fn is_described_right(book: Book, dispute: Dispute) -> Bool {
  dispute.may_repeat == repeats(book.record, dispute.entries).first_items(5)
    and match dispute.kind {
      :conflict => dispute.entries is [one, other] and are_rivals(one, other)
      :unmatched => dispute.entries.size == 1
    }
}

// Whether this dispute is a conflict whose entries are at least as alike as these two.
spec fn is_as_likely(dispute: Dispute, a: Entry, b: Entry) -> Bool {
  dispute.entries is [one, other] and unlikeness(one.play, other.play) <= unlikeness(a.play, b.play)
}

spec fn splits_no_play(one: Dispute, other: Dispute) -> Bool {
  every a in one.entries {
    every b in other.entries {
      if are_rivals(a, b) { is_as_likely(one, a, b) or is_as_likely(other, a, b) }
    }
  }
}

spec fn needs_none_of(dispute: Dispute, others: [Entry]) -> Bool {
  every a in dispute.entries {
    every b in others {
      if are_rivals(a, b) { is_as_likely(dispute, a, b) }
    }
  }
}

fn describe(book: Book, take entries: List<Entry>) -> Dispute {
  may_repeat = plays_like(book, entries)
  [one, other] = entries else return Dispute { kind: :unmatched, entries, may_repeat }
  Dispute { kind: :conflict, differences: differences(one.play, other.play), entries, may_repeat }
}

// The oldest come first.
pub fn list(book: Book) -> List<Dispute> {
  // Every waiting entry is in exactly one dispute.
  claim every entry: Entry { times_listed(result, entry) == book.waiting.count_of(entry) }
  claim every dispute in result { is_described_right(book, dispute) }

  // Two entries that look alike are only kept apart if one of them has as likely a rival.
  claim every one in result {
    every other in result { splits_no_play(one, other) }
  }

  var left = copy book.waiting, disputes = List<Dispute>()
  while not left.is_empty() {
    invariant every entry: Entry {
      times_listed(disputes, entry) + left.count_of(entry) == book.waiting.count_of(entry)
    }

    invariant every dispute in disputes { is_described_right(book, dispute) }
    invariant every one in disputes {
      every other in disputes { splits_no_play(one, other) }
    }

    invariant every dispute in disputes { needs_none_of(dispute, left) }

    entry = left.remove(0)
    at = find_rival(entry, left) else {
      disputes.push(describe(book, [entry]))
      continue
    }

    rival = left.remove(at)
    if has_likelier_rival(rival, entry, left) {
      // The rival chooses first. Each such turn finds a likelier pair, so they come to an end.
      left.insert(0, entry)
      left.insert(0, rival)
    } else {
      disputes.push(
        describe(book, if entry.id < rival.id { [entry, rival] } else { [rival, entry] })
      )
    }
  }

  disputes.sort_by_int(dispute => dispute.entries[0].id)
  disputes
}
