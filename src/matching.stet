// What becomes of a scorer's entry. It joins an official play, pairs off with one of the other
// scorer's, or waits.
part of book

// A real game has about a quarter as many.
pub const max_entries_per_scorer = 1_000

// Takes a scorer's entry, and returns its id.
pub fn Book.enter(edit self, setup: Setup, seat: Seat, play: Play) -> Int {
  claim fails
    == (not play.is_on_roster(setup) or (old self).entries_from(seat) >= max_entries_per_scorer)

  // The entry is kept once, with its count of fouls, and no other is lost, copied or changed.
  claim if succeeds {
    every entry: Entry {
      @copies(entry) == (old self).copies(entry) + Int(is_new_entry(entry, old self, seat, play))
    }
  }

  claim if is_in_turn(old @record) { is_in_turn(@record) }

  // It does no more than a scorer may.
  claim if succeeds {
    result == @last_id and scorers.adds_own_entry(old self, self, seat)
  }

  claim if succeeds and not play.action.is_substitution() {
    is_matched(setup, old self, self, seat, play)
  }

  // After a substitution, its scorer's account is compared too.
  claim if succeeds and play.action.is_substitution() {
    any midway: Book {
      is_matched(setup, old self, midway, seat, play)
        and is_compared(midway, self, account_of(seat, play))
    }
  }

  if not play.is_on_roster(setup) { fail Refusal.not_on_roster }
  if @entries_from(seat) >= max_entries_per_scorer { fail Refusal.too_many_entries }

  @match_entry(setup, seat, play)
  spec matched = self
  if play.action.is_substitution() { @compare_accounts(account_of(seat, play)) }
  proof scorers.allows_entry(old self, matched, self, seat)
  @last_id
}

fn Book.entries_from(self, seat: Seat) -> Int { @count_entries(it => it.seat == seat) }

// Has a new entry join a play, pair off or wait.
fn Book.match_entry(edit self, setup: Setup, seat: Seat, play: Play) {
  claim is_matched(setup, old self, self, seat, play)
  claim @last_id == old @last_id + 1
    and @dismissed == old @dismissed
    and @withdrawn == old @withdrawn
  claim scorers.only_takes_entry(old self, self, seat)
  claim if is_in_turn(old @record) { is_in_turn(@record) }
  claim every entry: Entry {
    @copies(entry) == (old self).copies(entry) + Int(is_new_entry(entry, old self, seat, play))
  }

  @last_id += 1
  entry = Entry { id: @last_id, seat, play, fouls_before: @count_known_fouls(seat, play) }

  // The proof is found without this step, but takes several times as long.
  prove every it: Entry { is_new_entry(it, old self, seat, play) == (it == entry) }

  if @record.find_where(it => it.is_confirmed_by(entry)) is some(at) {
    @record[at].entries.push(entry)
  } else if find_partner(@waiting, entry) is some(at) {
    @pair(setup, at, entry)
  } else {
    @waiting.push(entry)
  }
}

// Returns whether this entry is a late report of this play, or of part of it.
fn Recorded.is_confirmed_by(self, entry: Entry) -> Bool {
  @awaits_whole(entry) or @awaits_part(entry)
}

// The entry may describe the play as it stands, or as the other scorer did before it was corrected.
fn Recorded.awaits_whole(self, entry: Entry) -> Bool {
  @lacks(entry.seat)
    and (@play.agrees_with(entry.play) or @entries.any(it => it.play.agrees_with(entry.play)))
}

fn Recorded.awaits_part(self, entry: Entry) -> Bool {
  part = entry.play
  part.is_within(agreeing_seconds, @play)
    and part.team == @play.team
    and part.action.is_part_of(@play.action)
    and not @entries.any(it => it.seat == entry.seat and part.shares_player(it.play))
}

// Entries pair off oldest first. Taking the nearest clock instead could pair one scorer's first
// free throw with the other's second, and strand the remaining two.
fn find_partner(waiting: [Entry], entry: Entry) -> Size? {
  claim result == waiting.find_where(it => is_partner(waiting, it, entry.seat, entry.play))

  if entry.play.action.is_substitution() { return find_substitution_partner(waiting, entry) }
  waiting.find_where(it => it.pairs_with(entry))
}

fn Entry.pairs_with(self, other: Entry) -> Bool {
  @seat != other.seat and @play.agrees_with(other.play)
}

// Makes one play out of this entry and the waiting one at `from`.
fn Book.pair(edit self, setup: Setup, from: Size, entry: Entry) {
  proved require from < @waiting.size
    and is_partner(@waiting, @waiting[from], entry.seat, entry.play)
  proved require entry.id == @last_id
  claim is_paired(setup, old self, self, entry.seat, entry.play)
  claim scorers.only_pairs(old self, self, entry.seat)
  claim if is_in_turn(old @record) { is_in_turn(@record) }
  claim every it: Entry { @copies(it) == (old self).copies(it) + Int(it == entry) }

  var recorded = agreed(@waiting.remove(from), entry)
  place = place_by_time(@record, recorded)
  prove is_in_game_order(@record)
  prove plays_of(@record[..place]) == plays_of(@record)[..place]
  recorded.note_bonus(setup, @record[..place])
  prove is_same_play(recorded.play, entry.play)
  @insert(place, recorded)
  prove @waiting == (old @waiting)[..from] + (old @waiting)[from + 1..]
  prove scorers.stops_waiting(old self, self, (old @waiting)[from])
  prove @record[place].entries == [(old @waiting)[from], entry]
  prove @record[..place] == (old @record)[..place]
    and @record[place + 1..] == (old @record)[place..]
}

// The lead scorer's clock is always the official one. A mix of two clocks could put a foul after
// the substitution that followed it.
fn agreed(take earlier: Entry, take later: Entry) -> Recorded {
  lead = if earlier.seat is :lead { earlier } else { later }
  Recorded { id: lead.id, play: lead.play, entries: [earlier, later] }
}

// The rules for matching, in the README's words.

spec fn is_new_entry(entry: Entry, before: Book, seat: Seat, play: Play) -> Bool {
  entry.id == before.last_id + 1
    and entry.seat == seat
    and entry.play == play
    and has_right_count(entry, before)
}

// A late report changes no play, an agreed one makes a single play out of two entries, and any
// other waits.
spec fn is_matched(setup: Setup, before: Book, after: Book, seat: Seat, play: Play) -> Bool {
  if before.awaits(seat, play) {
    plays_of(after.record) == plays_of(before.record) and after.waiting == before.waiting
  } else if before.has_partner(seat, play) {
    is_paired(setup, before, after, seat, play)
  } else {
    after.record == before.record and after.waiting.size == before.waiting.size + 1
  }
}

spec fn is_same_play(a: Play, b: Play) -> Bool {
  a.period == b.period
    and a.team == b.team
    and is_same_action(a.action, b.action)
    and -5 <= a.clock - b.clock <= 5
}

// Whether this play is official already, and this scorer hasn't reported it yet.
spec fn Book.awaits(self, seat: Seat, play: Play) -> Bool {
  any recorded in @record {
    ((every entry in recorded.entries { entry.seat != seat })
        and (is_same_play(recorded.play, play)
          or any entry in recorded.entries { is_same_play(entry.play, play) }))
      or is_missing_part(recorded, seat, play)
  }
}

// Whether this is some of an official substitution, and this scorer's entries there name none of
// its players.
spec fn is_missing_part(recorded: Recorded, seat: Seat, part: Play) -> Bool {
  part.period == recorded.play.period
    and part.team == recorded.play.team
    and -5 <= part.clock - recorded.play.clock <= 5
    and is_among(part.action, recorded.play.action)
    and every entry in recorded.entries { entry.seat != seat or not part.shares_player(entry.play) }
}

spec fn Book.has_partner(self, seat: Seat, play: Play) -> Bool {
  any other in @waiting { is_partner(@waiting, other, seat, play) }
}

// Whether this waiting entry is the other scorer's and says the same, and neither is held back.
spec fn is_partner(waiting: [Entry], other: Entry, seat: Seat, play: Play) -> Bool {
  other.seat != seat
    and is_same_play(other.play, play)
    and not is_for_earlier(waiting, play, other.seat, other.play)
    and not is_for_earlier(waiting, other.play, seat, play)
}

spec fn is_paired(setup: Setup, before: Book, after: Book, seat: Seat, play: Play) -> Bool {
  after.waiting.size == before.waiting.size - 1 and any at, new in after.record {
    without(after.record, at) == before.record
      and new.entries is [theirs, _]
      and is_partner(before.waiting, theirs, seat, play)
      and is_same_play(new.play, play)
      and has_called_bonus(setup, plays_of(before.record)[..at], new)
  }
}
