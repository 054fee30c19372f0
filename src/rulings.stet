// What the referee can do to a scorebook.
part of book

// Makes a waiting entry official. `over` is the other scorer's losing entry for the same play.
// Here and below, `before` is an official play at the same time that this one has to precede.
pub data Accept { entry: Int, over: Int?, before: Int? }

pub data Dismiss { entry: Int }

// Records a play that neither scorer got right. `over` is their waiting entries for it.
pub data Add { play: Play, over: List<Int>? = none, before: Int? }

// Replaces an official play's description.
pub data Correct { id: Int, play: Play, before: Int? }

// Removes an official play, and dismisses its entries.
pub data Strike { id: Int }

pub type Ruling = accept(Accept) | dismiss(Dismiss) | add(Add) | correct(Correct) | strike(Strike)
pub Ruling is Json { tag = :member("type") }

// `play_id` is the play that the ruling wrote, if it wrote one.
pub data LoggedRuling is Json { at: Moment, ruling: Ruling, play_id: Int? }

// Carries out a ruling, and returns the id of the play that it wrote, if it wrote one. A ruling
// that's refused changes nothing.
pub fn Book.rule(edit self, setup: Setup, ruling: Ruling) -> Int? {
  claim if fails { self == old self }

  // No entry is lost or copied, and none is withdrawn or brought back.
  claim keeps_entries(old self, self)
  claim @withdrawn == old @withdrawn

  claim if is_in_turn(old @record) { is_in_turn(@record) }

  // The ruling does what it says, and leaves the other plays as they were.
  claim if succeeds { is_ruled(setup, old self, self, ruling, result) }

  // A ruling is only refused over its id, its `over` or `before`, the roster or a substitution.
  claim if is_plainly_valid(setup, old self, ruling) { succeeds }

  var draft = copy self
  written = match ruling {
    :accept(accept) => some(draft.accept(setup, accept))
    :dismiss(dismiss) => {
      draft.dismiss(dismiss.entry)
      none
    }
    :add(add) => some(draft.add(setup, add))
    :correct(correct) => some(draft.correct(setup, correct))
    :strike(strike) => {
      draft.strike(strike.id)
      none
    }
  }

  self = draft
  written
}

// A scorer may have several of these entries only if those and the play are all substitutions.
fn can_be_one_play(entries: [Entry], play: Play) -> Bool {
  every at, entry in entries {
    (play.action.is_substitution() and entry.play.action.is_substitution())
      or every i, other in entries { i == at or other.seat != entry.seat }
  }
}

// Takes the waiting entries that this play is added `over`.
fn Book.take_entries_for(edit self, ids: [Int], play: Play) -> List<Entry> {
  claim if succeeds {
    can_be_one_play(result, play)
      and result.size == ids.size
      and starts_with_waiting(result, ids, old self)
  }

  claim if succeeds {
    every entry: Entry {
      @copies(entry) + result.count_of(entry) == (old self).copies(entry)
    }
  }

  claim if ids.is_empty() { succeeds }

  var entries = List<Entry>()
  for done, id in ids {
    invariant entries.size == done and starts_with_waiting(entries, ids[..done], old self)
    invariant every entry: Entry {
      @waiting.count_of(entry) + entries.count_of(entry) == (old @waiting).count_of(entry)
    }

    entries.push(@take_waiting(id))
  }

  if not can_be_one_play(entries, play) { fail Refusal.same_scorer }
  entries
}

fn Book.accept(edit self, setup: Setup, accept: Accept) -> Int {
  claim if succeeds {
    result == accept.entry and is_accepted(setup, old self, self, accept)
  }

  claim if succeeds { keeps_entries(old self, self) }
  claim if succeeds and is_in_turn(old @record) { is_in_turn(@record) }
  claim if is_plainly_valid(setup, old self, :accept(accept)) { succeeds }

  winner = @take_waiting(accept.entry)
  is_placed = accept.before is not none
  var recorded = Recorded { id: winner.id, play: winner.play, entries: [winner], is_placed }
  if accept.over is some(id) {
    loser = @take_waiting(id)
    if loser.seat == winner.seat { fail Refusal.same_scorer }

    // Unless the time itself was in dispute, the lead's is the official one, as when they agree.
    if loser.seat is :lead and loser.play.is_within(agreeing_seconds, winner.play) {
      recorded.play.clock = loser.play.clock
      recorded.lead_turn = loser.id
    }

    recorded.entries.push(loser)
  }

  at = place_for(@record, recorded, accept.before)
  @write(setup, recorded, at)
  winner.id
}

fn Book.dismiss(edit self, id: Int) {
  claim if succeeds { is_dismissed(old self, self, id) }
  claim if succeeds { keeps_entries(old self, self) }

  entry = @take_waiting(id)
  @dismissed.push(entry)
}

fn Book.add(edit self, setup: Setup, add: Add) -> Int {
  claim if succeeds { result == @last_id and is_added(setup, old self, self, add) }
  claim if succeeds { keeps_entries(old self, self) }
  claim if succeeds and is_in_turn(old @record) { is_in_turn(@record) }
  claim if is_plainly_valid(setup, old self, :add(add)) { succeeds }

  entries = @take_entries_for(add.over else [], add.play)
  @last_id += 1
  recorded = Recorded {
    id: @last_id,
    play: add.play,
    is_placed: add.before is not none,
    lead_turn: entries.filter(it => it.seat is :lead).map(it => it.id).max(),
    entries,
  }

  at = place_for(@record, recorded, add.before)
  @write(setup, recorded, at)
  @last_id
}

fn Book.find_play(self, id: Int) -> Size {
  @record.find_where(it => it.id == id) else fail Refusal.no_such_play
}

fn Book.correct(edit self, setup: Setup, correct: Correct) -> Int {
  claim if succeeds {
    result == correct.id and is_corrected(setup, old self, self, correct)
  }

  claim if succeeds { keeps_entries(old self, self) }
  claim if succeeds and is_in_turn(old @record) { is_in_turn(@record) }
  claim if is_plainly_valid(setup, old self, :correct(correct)) { succeeds }

  was_at = @find_play(correct.id)
  var recorded = @record.remove(was_at)
  prove if is_in_turn(old @record) { is_in_turn(@record) }
  keeps_place = correct.before is none and recorded.play.is_within(0, correct.play)
  was = replace(edit recorded.play, correct.play)
  if not keeps_place { recorded.is_placed = correct.before is not none }
  at = if keeps_place { was_at } else { place_for(@record, recorded, correct.before) }
  @prepare(setup, edit recorded, at)
  recorded.note_corrected_bonus(setup, @record[..at], was, correct)
  @insert(at, recorded)
  correct.id
}

fn Book.strike(edit self, id: Int) {
  claim if succeeds { is_struck(old self, self, id) }
  claim if succeeds { keeps_entries(old self, self) }

  struck = @record.remove(@find_play(id))
  @dismissed.append(struck.entries)
}

// Puts a new play into the record on the referee's word.
fn Book.write(edit self, setup: Setup, take recorded: Recorded, at: Size) {
  proved require has_one_report_each(recorded.entries) and fits_at(@record, recorded.play, at)
  claim if succeeds {
    @record == (old @record)[..at] + [@record[at]] + (old @record)[at..]
      and is_written(setup, old @record, self, at, old recorded.id, old recorded.play)
      and has_called_bonus(setup, plays_of((old @record)[..at]), @record[at])
      and (old recorded.entries).is_prefix_of(@record[at].entries)
      and @record[at].is_placed == old recorded.is_placed
      and @record[at].lead_turn == old recorded.lead_turn
      and @dismissed == old @dismissed
      and @last_id == old @last_id
  }

  claim if succeeds and is_in_turn(old @record) and is_turn_of(old @record, old recorded, at) {
    is_in_turn(@record)
  }

  claim if is_plain(setup, old recorded.play) { succeeds }

  claim if succeeds {
    every entry: Entry {
      @copies(entry) == (old self).copies(entry) + (old recorded.entries).count_of(entry)
    }
  }

  @prepare(setup, edit recorded, at)
  recorded.note_bonus(setup, @record[..at])
  @insert(at, recorded)
}

// Checks that the referee may write this play at `at`, and gives it the waiting entries that say
// the same thing. Those mustn't be left to be accepted as a second play.
fn Book.prepare(edit self, setup: Setup, edit recorded: Recorded, at: Size) {
  proved require has_one_report_each(recorded.entries) and at <= @record.size
  claim if succeeds {
    is_possible(setup, plays_of(@record[..at]), recorded.play)
      and not has_report_waiting(@waiting, recorded)
      and has_one_report_each(recorded.entries)
      and (old recorded.entries).is_prefix_of(recorded.entries)
  }

  claim if is_plain(setup, recorded.play) { succeeds }
  claim every entry: Entry {
    @waiting.count_of(entry) + recorded.entries.count_of(entry)
      == (old @waiting).count_of(entry) + (old recorded.entries).count_of(entry)
  }

  if not recorded.play.is_on_roster(setup) { fail Refusal.not_on_roster }
  if not can_follow(setup, @record[..at], recorded.play) { fail Refusal.impossible_substitution }
  recorded.take_in(edit @waiting, :lead)
  recorded.take_in(edit @waiting, :second)
}

fn can_follow(setup: Setup, earlier: [Recorded], play: Play) -> Bool {
  claim result == is_possible(setup, plays_of(earlier), play)

  if not play.action.is_substitution() { return true }
  var plays = earlier.map(it => it.play)
  plays.push(play)
  replay(setup, plays).outcomes[earlier.size].is_applied
}

// Moves this scorer's waiting reports of the play to it, oldest first.
fn Recorded.take_in(edit self, edit waiting: List<Entry>, seat: Seat) {
  proved require has_one_report_each(@entries)
  claim has_one_report_each(@entries) and (old @entries).is_prefix_of(@entries)
  claim every entry in waiting { entry.seat != seat or not is_missing_from(self, entry) }
  claim every entry: Entry {
    waiting.count_of(entry) + @entries.count_of(entry)
      == (old waiting).count_of(entry) + (old @entries).count_of(entry)
  }

  while waiting.find_where(it => it.seat == seat and @is_confirmed_by(it)) is some(at) {
    @entries.push(waiting.remove(at))
  }
}

// What each ruling has to do, for the claims above and for `State.rules`.

pub spec fn keeps_entries(before: Book, after: Book) -> Bool {
  every entry: Entry { after.copies(entry) == before.copies(entry) }
}

// `written` is the id of the play that the ruling is said to have written.
pub spec fn is_ruled(
  setup: Setup,
  before: Book,
  after: Book,
  ruling: Ruling,
  written: Int?,
) -> Bool {
  match ruling {
    :accept(accept) => written == accept.entry and is_accepted(setup, before, after, accept)
    :dismiss(dismiss) => written is none and is_dismissed(before, after, dismiss.entry)
    :add(add) => written == after.last_id and is_added(setup, before, after, add)
    :correct(correct) => written == correct.id and is_corrected(setup, before, after, correct)
    :strike(strike) => written is none and is_struck(before, after, strike.id)
  }
}

// The book's record is `others`, with this play put in at `at`. It isn't an impossible
// substitution.
spec fn is_written(
  setup: Setup,
  others: [Recorded],
  book: Book,
  at: Int,
  id: Int,
  play: Play,
) -> Bool {
  0 <= at <= others.size
    and book.record.size == others.size + 1
    and without(book.record, at) == others
    and book.record[at].id == id
    and book.record[at].play == play
    and is_possible(setup, plays_of(others[..at]), play)
    and not has_report_waiting(book.waiting, book.record[at])
}

// Whether a scorer's report of any of this play is still waiting, where it could be made a second
// play.
spec fn has_report_waiting(waiting: [Entry], recorded: Recorded) -> Bool {
  any entry in waiting { is_missing_from(recorded, entry) }
}

spec fn is_missing_from(recorded: Recorded, entry: Entry) -> Bool {
  (is_same_play(recorded.play, entry.play)
      and every it in recorded.entries { it.seat != entry.seat })
    or is_missing_part(recorded, entry.seat, entry.play)
}

spec fn is_accepted(setup: Setup, before: Book, after: Book, accept: Accept) -> Bool {
  after.dismissed == before.dismissed and any at, new in after.record {
    is_written(setup, before.record, after, at, accept.entry, new.play)
      and has_called_bonus(setup, plays_of(before.record[..at]), new)
      and goes_before(after.record, at, accept.before)
      and (new.entries.first() is some(winner)
        and before.waiting.has(winner)
        and winner.id == accept.entry
        and is_timed_right(
          new,
          winner,
          if accept.over is none { none } else { new.entries.get(1) },
        ))
      and (accept.over is none or new.entries.get(1)?.id == accept.over)
  }
}

// The play is the winner's. If that beat an entry of the lead's that's within 5 seconds, it has the
// lead's clock and turn.
spec fn is_timed_right(new: Recorded, winner: Entry, loser: Entry?) -> Bool {
  if loser is some(lead)
      and lead.seat is :lead
      and lead.play.period == winner.play.period
      and -5 <= lead.play.clock - winner.play.clock <= 5 {
    new.play == Play { ..winner.play, clock: lead.play.clock } and new.turn() == lead.id
  } else {
    new.play == winner.play and new.turn() == winner.id
  }
}

spec fn is_dismissed(before: Book, after: Book, id: Int) -> Bool {
  after.record == before.record and any at, entry in before.waiting {
    entry.id == id
      and after.waiting == before.waiting.without(at)
      and after.dismissed == before.dismissed + [entry]
  }
}

spec fn is_added(setup: Setup, before: Book, after: Book, add: Add) -> Bool {
  after.dismissed == before.dismissed and any at in 0..after.record.size {
    is_written(setup, before.record, after, at, before.last_id + 1, add.play)
      and has_called_bonus(setup, plays_of(before.record[..at]), after.record[at])
      and after.last_id == before.last_id + 1
      and goes_before(after.record, at, add.before)
      and has_lead_turn(after.record[at], (add.over?.size else 0))
      and (if add.over is some(ids) { starts_with_waiting(after.record[at].entries, ids, before) })
  }
}

// The play has the turn of the lead's newest entry among those that were named, or else its own.
spec fn has_lead_turn(new: Recorded, named: Size) -> Bool {
  entries = new.entries.first_items(named)
  if not entries.any(it => it.seat is :lead) { return new.turn() == new.id }
  entries.any(it => it.seat is :lead and it.id == new.turn())
    and entries.all(it => it.seat is :second or it.id <= new.turn())
}

// The first of these entries are the ones with these ids, which were waiting in this book.
spec fn starts_with_waiting(entries: [Entry], ids: [Int], book: Book) -> Bool {
  ids.size <= entries.size
    and every at, id in ids { entries[at].id == id and book.waiting.has(entries[at]) }
}

// The play keeps its entries and its turn, and its place too unless it's given a new time or a
// `before`.
spec fn is_corrected(setup: Setup, before: Book, after: Book, correct: Correct) -> Bool {
  after.dismissed == before.dismissed and any from, was in before.record {
    any to, now in after.record {
      is_moved = correct.before is not none
        or was.play.period != now.play.period
        or was.play.clock != now.play.clock
      others = without(before.record, from)
      earlier = plays_of(others.first_items(to))
      was.id == correct.id
        and is_written(setup, others, after, to, correct.id, correct.play)
        and has_corrected_bonus(setup, earlier, was.play, was.was_in_bonus, correct, now)
        and was.entries.is_prefix_of(now.entries)
        and now.turn() == was.turn()
        and if is_moved {
          goes_before(after.record, to, correct.before)
        } else {
          to == from and now.is_placed == was.is_placed
        }
    }
  }
}

spec fn is_struck(before: Book, after: Book, id: Int) -> Bool {
  after.waiting == before.waiting and any at, struck in before.record {
    struck.id == id
      and after.record == without(before.record, at)
      and after.dismissed == before.dismissed + struck.entries
  }
}

spec fn is_plain(setup: Setup, play: Play) -> Bool {
  not play.action.is_substitution() and play.is_on_roster(setup)
}

spec fn is_plainly_valid(setup: Setup, book: Book, ruling: Ruling) -> Bool {
  match ruling {
    :accept(accept) => accept.over is none
      and accept.before is none
      and book.waiting.first_where(it => it.id == accept.entry) is some(entry)
      and is_plain(setup, entry.play)
    :dismiss(dismiss) => book.waiting.any(it => it.id == dismiss.entry)
    :add(add) => add.over is none and add.before is none and is_plain(setup, add.play)
    :correct(correct) => correct.before is none
      and is_plain(setup, correct.play)
      and book.record.any(it => it.id == correct.id)
    :strike(strike) => book.record.any(it => it.id == strike.id)
  }
}
