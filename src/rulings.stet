// What the referee can do to a scorebook.
part of book

// Makes a waiting entry official. `over` is the other scorer's losing account of the same play.
// Here and below, `before` is an official play at the same time that this one has to precede.
pub data Accept { entry: Int, over: Int?, before: Int? }

pub data Dismiss { entry: Int }

// Records a play that neither scorer got right.
pub data Add { play: Play, before: Int? }

// Replaces an official play's description.
pub data Correct { id: Int, play: Play, before: Int? }

// Removes an official play, and dismisses its entries.
pub data Strike { id: Int }

pub type Ruling = accept(Accept) | dismiss(Dismiss) | add(Add) | correct(Correct) | strike(Strike)
pub Ruling is Json { tag = :member("type") }

// Carries out a ruling, and returns the id of the play that it wrote, if it wrote one. A ruling
// that's refused changes nothing.
pub fn Book.rule(edit self, setup: Setup, ruling: Ruling) -> Int? {
  claim if fails { self == old self }

  // No entry is lost or copied.
  claim keeps_entries(old self, self)

  // A correction puts the new description in the record, and leaves the other plays as they were.
  claim if succeeds and ruling is :correct(correct) { is_corrected(old @record, @record, correct) }

  var draft = copy self
  written = match ruling {
    :accept(accept) => some(draft.accept(setup, accept))
    :dismiss(dismiss) => {
      draft.dismiss(dismiss.entry)
      none
    }
    :add(add) => some(draft.add(setup, add))
    :correct(correct) => some(draft.correct(setup, correct))
    :strike(strike) => {
      draft.strike(strike.id)
      none
    }
  }

  self = draft
  written
}

spec fn keeps_entries(before: Book, after: Book) -> Bool {
  every entry: Entry { after.copies(entry) == before.copies(entry) }
}

spec fn is_corrected(before: [Recorded], after: [Recorded], correct: Correct) -> Bool {
  any from, was in before {
    any to, now in after {
      was.id == correct.id
        and now.id == correct.id
        and now.play == correct.play
        and without(before, from) == without(after, to)
    }
  }
}

fn Book.take_waiting(edit self, id: Int) -> Entry {
  at = @waiting.find_where(entry => entry.id == id) else fail Refusal.not_waiting
  @waiting.remove(at)
}

fn Book.accept(edit self, setup: Setup, accept: Accept) -> Int {
  claim if succeeds { keeps_entries(old self, self) }

  winner = @take_waiting(accept.entry)
  var recorded = Recorded { id: winner.id, play: winner.play, entries: [winner] }
  if accept.over is some(id) {
    loser = @take_waiting(id)
    if loser.seat == winner.seat { fail Refusal.same_scorer }
    recorded.entries.push(loser)
  }

  at = place_for(@record, recorded, accept.before)
  @write(setup, recorded, at)
  winner.id
}

fn Book.dismiss(edit self, id: Int) {
  claim if succeeds { keeps_entries(old self, self) }

  entry = @take_waiting(id)
  @dismissed.push(entry)
}

fn Book.add(edit self, setup: Setup, add: Add) -> Int {
  claim if succeeds { keeps_entries(old self, self) }

  @last_id += 1
  recorded = Recorded { id: @last_id, play: add.play, entries: [] }
  at = place_for(@record, recorded, add.before)
  @write(setup, recorded, at)
  @last_id
}

fn Book.find_play(self, id: Int) -> Size {
  @record.find_where(it => it.id == id) else fail Refusal.no_such_play
}

fn Book.correct(edit self, setup: Setup, correct: Correct) -> Int {
  claim if succeeds { is_corrected(old @record, @record, correct) }
  claim if succeeds { keeps_entries(old self, self) }

  was_at = @find_play(correct.id)
  var recorded = @record.remove(was_at)
  keeps_place = correct.before is none and recorded.play.is_within(0, correct.play)
  recorded.play = correct.play
  at = if keeps_place { was_at } else { place_for(@record, recorded, correct.before) }
  @write(setup, recorded, at)
  prove without(old @record, was_at) == without(@record, at)
  correct.id
}

fn Book.strike(edit self, id: Int) {
  claim if succeeds { keeps_entries(old self, self) }

  struck = @record.remove(@find_play(id))
  @dismissed.append(struck.entries)
}

spec fn fits_at(record: [Recorded], play: Play, at: Int) -> Bool {
  0 <= at <= record.size
    and (at == 0 or not play.is_before(record[at - 1].play))
    and (at == record.size or not record[at].play.is_before(play))
}

fn place_for(record: [Recorded], new: Recorded, before: Int?) -> Size {
  id = before else return place_by_time(record, new)
  record.find_where(it => it.id == id and it.play.is_within(0, new.play))
    else fail Refusal.not_simultaneous
}

// Puts a play into the record on the referee's word.
fn Book.write(edit self, setup: Setup, take recorded: Recorded, at: Size) {
  proved require is_one_each(recorded.entries) and fits_at(@record, recorded.play, at)
  claim if succeeds {
    @record == (old @record)[..at] + [@record[at]] + (old @record)[at..]
      and @record[at].id == old recorded.id
      and @record[at].play == old recorded.play
  }

  claim if succeeds {
    every entry: Entry {
      @copies(entry) == (old self).copies(entry) + (old recorded.entries).count(it => it == entry)
    }
  }

  if not recorded.play.is_on_roster(setup) { fail Refusal.not_on_roster }
  outcome = outcome_after(setup, @record[..at], recorded.play)
  if not outcome.is_applied { fail Refusal.impossible_substitution }
  recorded.was_in_bonus = outcome.earns_free_throws

  // An entry that says the same thing mustn't be left to be accepted as a second play.
  for seat in Seat.all {
    if @waiting.find_where(it => it.seat == seat and recorded.is_confirmed_by(it)) is some(found) {
      recorded.entries.push(@waiting.remove(found))
    }
  }

  @record.insert(at, recorded)
}
