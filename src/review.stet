// Finds the official plays that look wrong. The replay flags players who shouldn't be playing, and
// this adds the free throws that shouldn't have been taken, or that should have been, and the
// baskets that may count twice.
import ./book { Book, Recorded, plays_of }
import ./play { Play, agreeing_seconds }
import ./replay {
  Flag, Outcome, flag_if, is_bonus_foul, is_last_foul, is_possible, player_flags, replay,
}
import ./setup { Setup, Side }

spec fn is_in_bonus(setup: Setup, record: [Recorded], at: Int) -> Bool {
  0 <= at < record.size and is_bonus_foul(setup, plays_of(record)[..at], record[at].play)
}

spec fn has_gained_bonus(setup: Setup, record: [Recorded], at: Int) -> Bool {
  is_in_bonus(setup, record, at) and not record[at].was_in_bonus
}

spec fn has_lost_bonus(setup: Setup, record: [Recorded], at: Int) -> Bool {
  0 <= at < record.size
    and record[at].play.action is :foul(_)
    and record[at].was_in_bonus
    and not is_in_bonus(setup, record, at)
}

spec fn is_shot_for(shot: Play, foul: Play) -> Bool {
  foul.action is :foul(_)
    and foul.team != shot.team
    and foul.period == shot.period
    and -5 <= foul.clock - shot.clock <= 5
}

// The free throw belongs to the foul at `at`, which is the nearest, or on a tie the earliest.
spec fn belongs_to(shot: Play, record: [Recorded], at: Int) -> Bool {
  0 <= at < record.size and is_shot_for(shot, record[at].play) and every i, other in record {
    if is_shot_for(shot, other.play) {
      gap = (record[at].play.clock - shot.clock).abs()
      other_gap = (other.play.clock - shot.clock).abs()
      gap < other_gap or (gap == other_gap and at <= i)
    }
  }
}

spec fn foul_flags(setup: Setup, record: [Recorded], at: Int) -> [Flag] {
  flag_if(has_gained_bonus(setup, record, at), :bonus_gained)
    + flag_if(has_lost_bonus(setup, record, at), :bonus_lost)
}

spec fn free_throw_flags(setup: Setup, record: [Recorded], play: Play) -> [Flag] {
  if not (play.action is :basket(basket) and basket.points == 1) { return [] }
  has_foul = any other in record { is_shot_for(play, other.play) }
  has_lost = any at in 0..record.size {
    belongs_to(play, record, at) and has_lost_bonus(setup, record, at)
  }

  flag_if(not has_foul, :no_foul) + flag_if(has_lost, :bonus_lost)
}

spec fn is_double_of(play: Play, other: Play) -> Bool {
  (play.action is :basket(basket) and basket.points >= 2)
    and (other.action is :basket(first) and first.points >= 2)
    and other.team == play.team
    and other.period == play.period
    and -5 <= other.clock - play.clock <= 5
}

spec fn basket_flags(record: [Recorded], at: Int) -> [Flag] {
  recorded = record.get(at) else return []
  flag_if(record[..at].any(it => is_double_of(recorded.play, it.play)), :double_basket)
}

// Every flag in README.md's table that this play should have.
pub spec fn flags_at(setup: Setup, record: [Recorded], at: Int) -> [Flag] {
  recorded = record.get(at) else return []
  player_flags(setup, plays_of(record)[..at], recorded.play)
    + foul_flags(setup, record, at)
    + free_throw_flags(setup, record, recorded.play)
    + basket_flags(record, at)
}

// Returns an outcome for each play in the record.
pub fn outcomes(setup: Setup, book: Book) -> List<Outcome> {
  claim result.size == book.record.size
  claim every at in 0..result.size { result[at].flags == flags_at(setup, book.record, at) }
  claim every at, recorded in book.record {
    earlier = plays_of(book.record)[..at]
    result[at].is_applied == is_possible(setup, earlier, recorded.play)
      and result[at].earns_free_throws == is_bonus_foul(setup, earlier, recorded.play)
      and result[at].disqualifies == is_last_foul(setup, earlier, recorded.play)
  }

  var reviewed = replay(setup, book.plays()).outcomes
  spec replayed = reviewed
  var fouls = Map<Whistle, Size>()
  for at, recorded in book.record {
    invariant reviewed.size == replayed.size
    invariant every i in 0..replayed.size {
      is_with(reviewed[i], replayed[i], if i < at { foul_flags(setup, book.record, i) } else { [] })
    }

    invariant has_first_fouls(fouls, book.record, at)

    play = recorded.play
    if play.action is not :foul(_) { continue }
    whistle = Whistle { against: play.team, period: play.period, clock: play.clock }
    if not fouls.has(whistle) { fouls[whistle] = at }
    if bonus_change(recorded, reviewed[at]) is some(flag) { reviewed[at].flags.push(flag) }
  }

  spec with_fouls = reviewed
  for at, recorded in book.record {
    invariant reviewed.size == with_fouls.size
    invariant every i in 0..with_fouls.size {
      is_with(
        reviewed[i],
        with_fouls[i],
        if i < at { free_throw_flags(setup, book.record, book.record[i].play) } else { [] },
      )
    }

    if not recorded.play.is_free_throw() { continue }
    foul = find_foul(fouls, recorded.play, book.record) else {
      reviewed[at].flags.push(:no_foul)
      continue
    }

    has_lost = bonus_change(book.record[foul], reviewed[foul]) == :bonus_lost
    prove has_lost == has_lost_bonus(setup, book.record, foul)
    prove every i in 0..book.record.size {
      belongs_to(recorded.play, book.record, i) == (i == foul)
    }

    prove free_throw_flags(setup, book.record, recorded.play) == flag_if(has_lost, :bonus_lost)
    if has_lost { reviewed[at].flags.push(:bonus_lost) }
  }

  spec with_free_throws = reviewed
  for at in 0..book.record.size {
    invariant reviewed.size == with_free_throws.size
    invariant every i in 0..with_free_throws.size {
      is_with(
        reviewed[i],
        with_free_throws[i],
        if i < at { basket_flags(book.record, i) } else { [] },
      )
    }

    if is_double_basket(book, at) { reviewed[at].flags.push(:double_basket) }
  }

  reviewed
}

// The record is in game order, so the team's previous field goal is the nearest.
fn is_double_basket(book: Book, at: Size) -> Bool {
  proved require at < book.record.size
  claim basket_flags(book.record, at) == flag_if(result, :double_basket)

  shot = book.record[at].play
  if not shot.is_field_goal() { return false }
  previous = book.record[..at].last_where(
    it => it.play.is_field_goal() and it.play.team == shot.team
  ) else return false
  previous.play.is_within(agreeing_seconds, shot)
}

data Whistle { against: Side, period: Int, clock: Int }

spec fn whistle_of(play: Play) -> Whistle {
  Whistle { against: play.team, period: play.period, clock: play.clock }
}

spec fn is_blown_for(whistle: Whistle, play: Play) -> Bool {
  play.action is :foul(_) and whistle == whistle_of(play)
}

// For each whistle in the first `done` plays, `fouls` has the position of its earliest foul.
spec fn has_first_fouls(fouls: Map<Whistle, Size>, record: [Recorded], done: Int) -> Bool {
  0 <= done <= record.size
    and (every whistle: Whistle {
      if fouls.get(whistle) is some(at) { at < done and is_blown_for(whistle, record[at].play) }
    })
    and every at in 0..done {
      if record[at].play.action is :foul(_) {
        fouls.get(whistle_of(record[at].play)) is some(first) and first <= at
      }
    }
}

// The outcome is as it was, but with these flags added.
spec fn is_with(now: Outcome, was: Outcome, added: [Flag]) -> Bool {
  now.flags == was.flags + added
    and now.is_applied == was.is_applied
    and now.earns_free_throws == was.earns_free_throws
    and now.disqualifies == was.disqualifies
}

fn bonus_change(recorded: Recorded, now: Outcome) -> Flag? {
  if recorded.was_in_bonus == now.earns_free_throws { return none }
  if now.earns_free_throws { :bonus_gained } else { :bonus_lost }
}

// The clock is stopped for a free throw, so its foul has the same time, give or take a misreading.
fn find_foul(fouls: Map<Whistle, Size>, shot: Play, record: [Recorded]) -> Size? {
  proved require has_first_fouls(fouls, record, record.size)
  proved require every at, later in record {
    every earlier in record[..at] { not later.play.is_before(earlier.play) }
  }

  claim (result is none) == not any other in record { is_shot_for(shot, other.play) }
  claim if result is some(at) { belongs_to(shot, record, at) }

  whistle = Whistle { against: shot.team.opponent(), period: shot.period, clock: shot.clock }
  for gap in 0..agreeing_seconds + 1 {
    invariant every other in record {
      if is_shot_for(shot, other.play) { (other.play.clock - shot.clock).abs() >= gap }
    }

    // The clock counts down, so the first of these is the earlier in the record.
    if fouls.get(Whistle { ..whistle, clock: shot.clock + gap }) is some(at) { return at }
    if fouls.get(Whistle { ..whistle, clock: shot.clock - gap }) is some(at) { return at }
  }

  none
}
