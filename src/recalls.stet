// Follows the bonus of a foul that's still waiting. The players have already acted on it, so if a
// strike or a correction changes it, the foul has to be flagged once it's official.
part of book

// How a waiting foul stood before the first ruling that may have changed its bonus. It's a count
// and not a verdict, because its scorer's earlier fouls may be waiting too.
pub data Recall {
  entry: Int,
  fouls_ahead: Int,  // its team's in the period, and its scorer's that have become official since
  last_id: Int,      // the book's, at that ruling
}

// Where this entry would go if it were accepted now.
fn place_of(record: [Recorded], entry: Entry) -> Size {
  place_by_time(record, Recorded { id: entry.id, play: entry.play, entries: [] })
}

fn are_team_fouls(a: Play, b: Play) -> Bool {
  a.team == b.team and a.period == b.period and a.action is :foul(_) and b.action is :foul(_)
}

spec fn would_earn(setup: Setup, record: [Recorded], entry: Entry) -> Bool {
  is_bonus_foul(setup, plays_of(record[..place_of(record, entry)]), entry.play)
}

fn fouls_ahead(record: [Recorded], entry: Entry) -> Int {
  record[..place_of(record, entry)].count(it => are_team_fouls(it.play, entry.play))
}

fn waiting_fouls_ahead(waiting: [Entry], entry: Entry) -> Int {
  waiting.count(
    it => it.seat == entry.seat
      and are_team_fouls(it.play, entry.play)
      and (-it.play.clock, it.id) < (-entry.play.clock, entry.id)
  )
}

// Returns whether a ruling that made this book out of that record may have changed this entry's
// bonus, going by however many of its scorer's waiting fouls turn out to be real.
fn Book.puts_in_doubt(self, setup: Setup, before: [Recorded], entry: Entry) -> Bool {
  (was, now) = (fouls_ahead(before, entry), fouls_ahead(@record, entry))
  limit = setup.limits.team_fouls
  was != now and min(was, now) < limit <= max(was, now) + waiting_fouls_ahead(@waiting, entry)
}

fn Book.new_recalls(self, setup: Setup, before: [Recorded]) -> List<Recall> {
  // A waiting foul whose bonus has changed for the first time gets a recall of what it was.
  claim every entry in @waiting {
    was_due = would_earn(setup, before, entry)
    if was_due != would_earn(setup, @record, entry) and @recalls.all(it => it.entry != entry.id) {
      any new in result {
        new.entry == entry.id and was_due == (new.fouls_ahead >= setup.limits.team_fouls)
      }
    }
  }

  @waiting
    .filter(
      entry => entry.play.action is :foul(_)
        and not @recalls.any(it => it.entry == entry.id)
        and @puts_in_doubt(setup, before, entry)
    )
    .map(entry => Recall {
      entry: entry.id,
      fouls_ahead: fouls_ahead(before, entry),
      last_id: @last_id,
    })
}

// The play at `at` is new. If a scorer had reported it by the time of a ruling, it was already
// ahead of their later fouls then.
fn count_in(edit recalls: List<Recall>, waiting: [Entry], record: [Recorded], at: Size) {
  new = record[at]
  for edit recall in recalls {
    later = waiting.first_where(it => it.id == recall.entry) else continue
    if are_team_fouls(new.play, later.play)
        and new.entries.any(it => it.seat == later.seat and it.id <= recall.last_id)
        and at < place_of(record, later) {
      recall.fouls_ahead += 1
    }
  }
}

fn Recall.is_for(self, recorded: Recorded) -> Bool {
  recorded.play.action is :foul(_)
    and recorded.entries.any(it => it.id == @entry and it.play.team == recorded.play.team)
}

// Returns whether this play was called as a bonus foul. That's `usual`, unless it has a recall.
fn called_bonus(setup: Setup, recalls: [Recall], recorded: Recorded, usual: Bool) -> Bool {
  claim is_called_bonus(setup, recalls, recorded.play, recorded.entries, usual, result)

  own = recalls.filter(it => it.is_for(recorded))
  first = own.min_by(it => (it.last_id, it.entry != recorded.id)) else return usual
  first.fouls_ahead >= setup.limits.team_fouls
}

spec fn is_recall_of(recall: Recall, play: Play, entries: [Entry]) -> Bool {
  play.action is :foul(_)
    and any entry in entries { entry.id == recall.entry and entry.play.team == play.team }
}

// A foul goes by the earliest recall of either scorer's account of it, if that's for the same team.
spec fn is_called_bonus(
  setup: Setup,
  recalls: [Recall],
  play: Play,
  entries: [Entry],
  usual: Bool,
  called: Bool,
) -> Bool {
  if not any recall in recalls { is_recall_of(recall, play, entries) } { return called == usual }
  any first in recalls {
    is_recall_of(first, play, entries)
      and called == (first.fouls_ahead >= setup.limits.team_fouls)
      and every other in recalls {
        if is_recall_of(other, play, entries) { first.last_id <= other.last_id }
      }
  }
}
