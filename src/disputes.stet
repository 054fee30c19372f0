// Groups the waiting entries for the referee. This is only advice: it's worked out on each read,
// and a ruling names entries and not disputes.
import json { Json }
import ./book { Book, Entry }
import ./play { Play }

const nearby_seconds = 15

pub type Kind = conflict | unmatched
pub type Difference = period | clock | team | action

pub data Dispute is Json {
  kind: Kind,
  entries: List<Entry>,
  differences: List<Difference> = [],
  may_repeat: List<Int>,  // the ids of official plays that an entry may be another account of
}

fn is_same_kind(a: Play, b: Play) -> Bool {
  match a.action {
    :basket(_) => b.action is :basket(_)
    :foul(_) => b.action is :foul(_)
    :substitution(_) => b.action is :substitution(_)
  }
}

// Returns whether these could be one play, of which someone got a detail or the time wrong.
fn look_alike(a: Play, b: Play) -> Bool {
  (a.is_within(nearby_seconds, b) and is_same_kind(a, b)) or a.has_same_action(b)
}

fn differences(a: Play, b: Play) -> List<Difference> {
  Difference.all.filter(part => match part {
    :period => a.period != b.period
    :clock => a.clock != b.clock
    :team => a.team != b.team
    :action => a.action != b.action
  })
}

// Returns the position of the other scorer's entry that's most like this one.
fn find_rival(entry: Entry, others: [Entry]) -> Size? {
  play = entry.play
  var rivals = List<Size>()
  for at, other in others {
    if other.seat != entry.seat and look_alike(play, other.play) { rivals.push(at) }
  }

  rivals.min_by(at => {
    rival = others[at].play
    (
      not play.is_within(nearby_seconds, rival),
      play.team != rival.team,
      (play.clock - rival.clock).abs(),
    )
  })
}

// A few are enough to warn the referee, and a full book could have thousands for each entry.
const max_repeats_shown = 5

fn plays_like(book: Book, entries: [Entry]) -> List<Int> {
  var ids = List<Int>()
  for recorded in book.record {
    if entries.any(entry => look_alike(entry.play, recorded.play) and recorded.lacks(entry.seat)) {
      ids.push(recorded.id)
      if ids.size == max_repeats_shown { break }
    }
  }

  ids
}

// Every waiting entry is in exactly one dispute. The oldest come first.
pub fn list(book: Book) -> List<Dispute> {
  var left = copy book.waiting, disputes = List<Dispute>()
  while not left.is_empty() {
    var entries: List<Entry> = [left.remove(0)]
    if find_rival(entries[0], left) is some(at) { entries.push(left.remove(at)) }
    may_repeat = plays_like(book, entries)
    disputes.push(
      if entries is [one, other] {
        Dispute {
          kind: :conflict,
          differences: differences(one.play, other.play),
          entries,
          may_repeat,
        }
      } else {
        Dispute { kind: :unmatched, entries, may_repeat }
      }
    )
  }

  disputes
}
