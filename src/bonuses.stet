// Works out whether a foul was called in the bonus, which its play notes as `was_in_bonus`. The
// players act on that at once, so it goes by what its scorer knew on sending it. What the record
// now says is `earns_free_throws`, and review.stet flags a foul if the two differ.
part of book

fn are_team_fouls(a: Play, b: Play) -> Bool {
  a.team == b.team and a.period == b.period and a.action is :foul(_) and b.action is :foul(_)
}

// Returns an arriving entry's `fouls_before`. Clocks differ, so that includes the fouls that seem a
// little later.
fn Book.count_known_fouls(self, seat: Seat, play: Play) -> Int? {
  if play.action is not :foul(_) { return none }

  latest = play.clock - agreeing_seconds
  official = @record.count(it => are_team_fouls(it.play, play) and it.play.clock >= latest)
  own = @waiting.count(
    it => it.seat == seat and are_team_fouls(it.play, play) and it.play.clock >= latest
  )

  official + own
}

// Notes the bonus of a play that's becoming official after those earlier ones.
fn Recorded.note_bonus(edit self, setup: Setup, earlier: [Recorded]) {
  claim has_called_bonus(setup, plays_of(earlier), self)

  reports = @entries.filter(
    it => are_team_fouls(it.play, @play) and it.play.is_within(agreeing_seconds, @play)
  )

  @was_in_bonus = match reports.min_by(it => it.id)?.fouls_before {
    some(count) => count >= setup.limits.team_fouls
    none => earns_free_throws(setup, earlier, @play)
  }
}

// Notes the bonus of a play that has just been corrected from `was`. Mending a foul's details
// doesn't undo the free throws that were taken for it, or weren't, so it keeps the bonus that it
// had. The referee lets those stand by sending the foul unchanged.
fn Recorded.note_corrected_bonus(
  edit self,
  setup: Setup,
  earlier: [Recorded],
  was: Play,
  correct: Correct,
) {
  claim has_corrected_bonus(setup, plays_of(earlier), was, old @was_in_bonus, correct, self)

  stays_foul = was.action is :foul(_) and correct.play.action is :foul(_)
  if not stays_foul {
    @note_bonus(setup, earlier)
  } else if correct.play == was and correct.before is none {
    @was_in_bonus = earns_free_throws(setup, earlier, correct.play)
  }
}

// Goes by the official fouls before this play, as a replay does.
fn earns_free_throws(setup: Setup, earlier: [Recorded], play: Play) -> Bool {
  claim result == is_bonus_foul(setup, plays_of(earlier), play)

  earlier.count(it => are_team_fouls(it.play, play)) >= setup.limits.team_fouls
}

// The rules for a foul's bonus, in the README's words.

spec fn is_counted_for(foul: Play, other: Play) -> Bool {
  other.action is :foul(_)
    and other.team == foul.team
    and other.period == foul.period
    and foul.clock - other.clock <= 5
}

// The entry has the count that it should get on arriving at this book.
spec fn has_right_count(entry: Entry, book: Book) -> Bool {
  if entry.play.action is not :foul(_) { return entry.fouls_before is none }
  entry.fouls_before is some(count)
    and count
      == book.record.count(it => is_counted_for(entry.play, it.play))
        + book.waiting.count(it => it.seat == entry.seat and is_counted_for(entry.play, it.play))
}

spec fn is_report_of(entry: Entry, foul: Play) -> Bool {
  foul.action is :foul(_)
    and is_counted_for(foul, entry.play)
    and entry.play.clock - foul.clock <= 5
}

// A foul goes by its oldest entry that's a foul of its team and period within 5 seconds. If there's
// none, or that has no count, it goes by the official fouls before it.
spec fn has_called_bonus(setup: Setup, earlier: [Play], recorded: Recorded) -> Bool {
  Recorded { play, entries, was_in_bonus, .. } = recorded
  if not any entry in entries { is_report_of(entry, play) } {
    return was_in_bonus == is_bonus_foul(setup, earlier, play)
  }

  any oldest in entries {
    is_report_of(oldest, play)
      and (every other in entries { not is_report_of(other, play) or oldest.id <= other.id })
      and was_in_bonus == match oldest.fouls_before {
        some(count) => count >= setup.limits.team_fouls
        none => is_bonus_foul(setup, earlier, play)
      }
  }
}

// While a play stays a foul, the bonus that was called for it is only forgotten if it's sent
// unchanged, and it then has the one that it earns where it stands.
spec fn has_corrected_bonus(
  setup: Setup,
  earlier: [Play],
  was: Play,
  was_in_bonus: Bool,
  correct: Correct,
  now: Recorded,
) -> Bool {
  if was.action is not :foul(_) or correct.play.action is not :foul(_) {
    has_called_bonus(setup, earlier, now)
  } else if correct.play == was and correct.before is none {
    now.was_in_bonus == is_bonus_foul(setup, earlier, correct.play)
  } else {
    now.was_in_bonus == was_in_bonus
  }
}
