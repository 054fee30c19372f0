// Works out whether a foul was called in the bonus. The players act on that at once, so it goes by
// what its scorer knew on sending it, and not by the record when it becomes official.
part of book

fn are_team_fouls(a: Play, b: Play) -> Bool {
  a.team == b.team and a.period == b.period and a.action is :foul(_) and b.action is :foul(_)
}

// Counts the fouls that this scorer knows to have come before this one. Clocks differ, so that
// includes those that seem a little later.
fn Book.fouls_before(self, seat: Seat, foul: Play) -> Int {
  latest = foul.clock - agreeing_seconds
  @record.count(it => are_team_fouls(it.play, foul) and it.play.clock >= latest) + @waiting.count(
    it => it.seat == seat and are_team_fouls(it.play, foul) and it.play.clock >= latest
  )
}

// Returns whether a play that's becoming official was called as a bonus foul. That's `usual` if its
// entries don't say.
fn called_bonus(setup: Setup, recorded: Recorded, usual: Bool) -> Bool {
  claim is_called_bonus(setup, recorded.play, recorded.entries, usual, result)

  foul = recorded.play
  reports = recorded.entries.filter(
    it => are_team_fouls(it.play, foul) and it.play.is_within(agreeing_seconds, foul)
  )

  count = reports.min_by(it => it.id)?.fouls_before else return usual
  count >= setup.limits.team_fouls
}

// The rules for a foul's bonus, in the README's words.

spec fn is_counted_for(foul: Play, other: Play) -> Bool {
  other.action is :foul(_)
    and other.team == foul.team
    and other.period == foul.period
    and foul.clock - other.clock <= 5
}

// The entry has the count that it should get on arriving at this book.
spec fn has_right_count(entry: Entry, book: Book) -> Bool {
  if entry.play.action is not :foul(_) { return entry.fouls_before is none }
  entry.fouls_before is some(count)
    and count
      == book.record.count(it => is_counted_for(entry.play, it.play))
        + book.waiting.count(it => it.seat == entry.seat and is_counted_for(entry.play, it.play))
}

spec fn is_report_of(entry: Entry, foul: Play) -> Bool {
  foul.action is :foul(_)
    and is_counted_for(foul, entry.play)
    and entry.play.clock - foul.clock <= 5
}

// A foul goes by its oldest entry that's a foul of its team and period within 5 seconds.
spec fn is_called_bonus(
  setup: Setup,
  play: Play,
  entries: [Entry],
  usual: Bool,
  called: Bool,
) -> Bool {
  if not any entry in entries { is_report_of(entry, play) } { return called == usual }
  any oldest in entries {
    is_report_of(oldest, play)
      and (every other in entries { not is_report_of(other, play) or oldest.id <= other.id })
      and called
        == if oldest.fouls_before is some(count) { count >= setup.limits.team_fouls } else { usual }
  }
}
