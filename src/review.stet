// Finds the official plays that look wrong. The replay flags players who shouldn't be playing, and
// this adds the free throws that shouldn't have been taken, or that should have been, and the
// baskets that may count twice.
import ./book { Book, Recorded, is_in_game_order, plays_of }
import ./flag { Flag, flag_if }
import ./play { Play, agreeing_seconds }
import ./replay { Outcome, is_bonus_foul, is_last_foul, is_possible, player_flags, replay }
import ./setup { Setup, Side }

// Returns an outcome for each play in the record.
pub fn outcomes(setup: Setup, book: Book) -> List<Outcome> {
  claim result.size == book.record.size
  claim every at in 0..result.size { result[at].flags == flags_at(setup, book.record, at) }
  claim every at, recorded in book.record {
    earlier = plays_of(book.record)[..at]
    result[at].is_applied == is_possible(setup, earlier, recorded.play)
      and result[at].earns_free_throws == is_bonus_foul(setup, earlier, recorded.play)
      and result[at].disqualifies == is_last_foul(setup, earlier, recorded.play)
  }

  var reviewed = replay(setup, book.plays()).outcomes
  spec replayed = reviewed
  fouls = first_fouls(book.record)
  for at, recorded in book.record {
    invariant reviewed.size == replayed.size
    invariant every i in 0..replayed.size {
      is_with(
        reviewed[i],
        replayed[i],
        if i < at { added_flags(setup, book.record, i) } else { [] },
      )
    }

    flag = if recorded.play.is_free_throw() {
      free_throw_flag(recorded.play, book.record, reviewed, fouls)
    } else if recorded.play.is_field_goal() {
      basket_flag(book, at)
    } else {
      foul_flag(recorded, reviewed[at])
    }

    prove listed(flag) == added_flags(setup, book.record, at)
    if flag is some(it) { reviewed[at].flags.push(it) }
  }

  reviewed
}

// A foul is flagged if the replay doesn't give it the bonus that it was called with.
fn foul_flag(recorded: Recorded, outcome: Outcome) -> Flag? {
  if recorded.play.action is not :foul(_) { return none }
  if recorded.was_in_bonus == outcome.earns_free_throws { return none }
  if outcome.earns_free_throws { :bonus_gained } else { :bonus_lost }
}

// A free throw is flagged if it has no foul, or if its foul has lost the bonus.
fn free_throw_flag(
  shot: Play,
  record: [Recorded],
  replayed: [Outcome],
  fouls: Map<Whistle, Size>,
) -> Flag? {
  proved require has_first_fouls(fouls, record, record.size) and is_in_game_order(record)
  proved require replayed.size == record.size
  claim (result == :no_foul) == not any other in record { is_shot_for(shot, other.play) }

  at = find_foul(fouls, shot, record) else return :no_foul
  if foul_flag(record[at], replayed[at]) == :bonus_lost { :bonus_lost } else { none }
}

// A field goal is flagged if its team has just had another. The record is in game order, so the
// previous one is the nearest.
fn basket_flag(book: Book, at: Size) -> Flag? {
  proved require at < book.record.size and book.record[at].play.is_field_goal()
  claim listed(result) == basket_flags(book.record, at)

  shot = book.record[at].play
  previous =
    try book.record[..at].last_where(it => it.play.is_field_goal() and it.play.team == shot.team)

  if previous.play.is_within(agreeing_seconds, shot) { :double_basket } else { none }
}

// When a foul was called, and on which team.
data Whistle { against: Side, period: Int, clock: Int }

// Returns the position of the first foul at each whistle.
fn first_fouls(record: [Recorded]) -> Map<Whistle, Size> {
  claim has_first_fouls(result, record, record.size)

  var fouls = Map<Whistle, Size>()
  for at, recorded in record {
    play = recorded.play
    if play.action is not :foul(_) { continue }
    whistle = Whistle { against: play.team, period: play.period, clock: play.clock }
    if not fouls.has(whistle) { fouls[whistle] = at }
  }

  fouls
}

// The clock is stopped for a free throw, so its foul has the same time, give or take a misreading.
fn find_foul(fouls: Map<Whistle, Size>, shot: Play, record: [Recorded]) -> Size? {
  proved require has_first_fouls(fouls, record, record.size) and is_in_game_order(record)
  claim (result is none) == not any other in record { is_shot_for(shot, other.play) }
  claim if result is some(at) { belongs_to(shot, record, at) }

  whistle = Whistle { against: shot.team.opponent(), period: shot.period, clock: shot.clock }
  for gap in 0..agreeing_seconds + 1 {
    invariant every other in record {
      if is_shot_for(shot, other.play) { (other.play.clock - shot.clock).abs() >= gap }
    }

    // The clock counts down, so the first of these is the earlier in the record.
    if fouls.get(Whistle { ..whistle, clock: shot.clock + gap }) is some(at) { return at }
    if fouls.get(Whistle { ..whistle, clock: shot.clock - gap }) is some(at) { return at }
  }

  none
}

// The rules for flags, in the README's words.

// Every flag in README.md's table that this play should have.
pub spec fn flags_at(setup: Setup, record: [Recorded], at: Int) -> [Flag] {
  recorded = record.get(at) else return []
  player_flags(setup, plays_of(record)[..at], recorded.play) + added_flags(setup, record, at)
}

// The flags that the replay doesn't give.
spec fn added_flags(setup: Setup, record: [Recorded], at: Int) -> [Flag] {
  recorded = record.get(at) else return []
  foul_flags(setup, record, at)
    + free_throw_flags(setup, record, recorded.play)
    + basket_flags(record, at)
}

spec fn is_in_bonus(setup: Setup, record: [Recorded], at: Int) -> Bool {
  0 <= at < record.size and is_bonus_foul(setup, plays_of(record)[..at], record[at].play)
}

spec fn has_gained_bonus(setup: Setup, record: [Recorded], at: Int) -> Bool {
  is_in_bonus(setup, record, at) and not record[at].was_in_bonus
}

spec fn has_lost_bonus(setup: Setup, record: [Recorded], at: Int) -> Bool {
  0 <= at < record.size
    and record[at].play.action is :foul(_)
    and record[at].was_in_bonus
    and not is_in_bonus(setup, record, at)
}

spec fn foul_flags(setup: Setup, record: [Recorded], at: Int) -> [Flag] {
  flag_if(has_gained_bonus(setup, record, at), :bonus_gained)
    + flag_if(has_lost_bonus(setup, record, at), :bonus_lost)
}

spec fn is_shot_for(shot: Play, foul: Play) -> Bool {
  foul.action is :foul(_)
    and foul.team != shot.team
    and foul.period == shot.period
    and -5 <= foul.clock - shot.clock <= 5
}

// The free throw belongs to the foul at `at`, which is the nearest, or on a tie the earliest.
spec fn belongs_to(shot: Play, record: [Recorded], at: Int) -> Bool {
  0 <= at < record.size and is_shot_for(shot, record[at].play) and every i, other in record {
    if is_shot_for(shot, other.play) {
      gap = (record[at].play.clock - shot.clock).abs()
      other_gap = (other.play.clock - shot.clock).abs()
      gap < other_gap or (gap == other_gap and at <= i)
    }
  }
}

spec fn free_throw_flags(setup: Setup, record: [Recorded], play: Play) -> [Flag] {
  if not (play.action is :basket(basket) and basket.points == 1) { return [] }
  has_foul = any other in record { is_shot_for(play, other.play) }
  has_lost = any at in 0..record.size {
    belongs_to(play, record, at) and has_lost_bonus(setup, record, at)
  }

  flag_if(not has_foul, :no_foul) + flag_if(has_lost, :bonus_lost)
}

spec fn is_double_of(play: Play, other: Play) -> Bool {
  (play.action is :basket(basket) and basket.points >= 2)
    and (other.action is :basket(first) and first.points >= 2)
    and other.team == play.team
    and other.period == play.period
    and -5 <= other.clock - play.clock <= 5
}

spec fn basket_flags(record: [Recorded], at: Int) -> [Flag] {
  recorded = record.get(at) else return []
  flag_if(record[..at].any(it => is_double_of(recorded.play, it.play)), :double_basket)
}

// Terms that only the proofs use.

spec fn listed(flag: Flag?) -> [Flag] {
  if flag is some(it) { [it] } else { [] }
}

// The outcome is as it was, but with these flags added.
spec fn is_with(now: Outcome, was: Outcome, added: [Flag]) -> Bool {
  now.flags == was.flags + added
    and now.is_applied == was.is_applied
    and now.earns_free_throws == was.earns_free_throws
    and now.disqualifies == was.disqualifies
}

spec fn whistle_of(play: Play) -> Whistle {
  Whistle { against: play.team, period: play.period, clock: play.clock }
}

spec fn is_blown_for(whistle: Whistle, play: Play) -> Bool {
  play.action is :foul(_) and whistle == whistle_of(play)
}

// For each whistle in the first `done` plays, `fouls` has the position of its earliest foul.
spec fn has_first_fouls(fouls: Map<Whistle, Size>, record: [Recorded], done: Int) -> Bool {
  0 <= done <= record.size
    and (every whistle: Whistle {
      if fouls.get(whistle) is some(at) { at < done and is_blown_for(whistle, record[at].play) }
    })
    and every at in 0..done {
      if record[at].play.action is :foul(_) {
        fouls.get(whistle_of(record[at].play)) is some(first) and first <= at
      }
    }
}
