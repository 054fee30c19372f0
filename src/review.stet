// Finds the official plays that look wrong. The replay flags players who shouldn't be playing, and
// this adds the free throws that shouldn't have been taken, or that should have been.
import ./book { Book, Recorded }
import ./play { Play, agreeing_seconds }
import ./replay { Flag, Outcome, replay }
import ./setup { Setup, Side }

// Returns an outcome for each play in the record.
pub fn outcomes(setup: Setup, book: Book) -> List<Outcome> {
  var reviewed = replay(setup, book.plays()).outcomes
  var fouls = Set<Whistle>(), out_of_bonus = Set<Whistle>()
  for at, recorded in book.record {
    play = recorded.play
    if play.action is not :foul(_) { continue }
    whistle = Whistle { against: play.team, period: play.period, clock: play.clock }
    fouls.add(whistle)
    flag = bonus_change(recorded, reviewed[at]) else continue
    reviewed[at].flags.push(flag)
    if flag is :bonus_lost { out_of_bonus.add(whistle) }
  }

  for at, recorded in book.record {
    if not recorded.play.is_free_throw() { continue }
    if not has_whistle_for(fouls, recorded.play) { reviewed[at].flags.push(:no_foul) }
    if has_whistle_for(out_of_bonus, recorded.play) { reviewed[at].flags.push(:bonus_lost) }
  }

  reviewed
}

data Whistle { against: Side, period: Int, clock: Int }

fn bonus_change(recorded: Recorded, now: Outcome) -> Flag? {
  if recorded.was_in_bonus == now.earns_free_throws { return none }
  if now.earns_free_throws { :bonus_gained } else { :bonus_lost }
}

// The clock is stopped for a free throw, so its foul has the same time, give or take a misreading.
fn has_whistle_for(whistles: Set<Whistle>, shot: Play) -> Bool {
  for clock in shot.clock - agreeing_seconds..=shot.clock + agreeing_seconds {
    if whistles.has(Whistle { against: shot.team.opponent(), period: shot.period, clock }) {
      return true
    }
  }

  false
}
