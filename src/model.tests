// A slow, plain scorebook, written from README.md and NOTES.md for twins.tests to compare with.
// It shares only types with the real one, so that one slip can't change both.
import ./book { Refusal, Ruling, Seat }
import ./flag { Flag }
import ./play { LineupChange, Play }
import ./samples { small_game }
import ./setup { Jersey, Side }
import ./views { EntryView, PlayView }

// small_game's limits.
const player_limit = 2
const team_limit = 2

pub fn fouls(plays: [Play], side: Side, player: Str) -> Int {
  plays.count(
    play => play.team == side and play.action is :foul(foul) and foul.player[..] == player
  )
}

pub fn team_fouls(plays: [Play], side: Side, period: Int) -> Int {
  plays.count(play => play.team == side and play.period == period and play.action is :foul(_))
}

// Who leaves and who enters, if it's a substitution in either form.
pub fn moves(play: Play) -> (List<Jersey>, List<Jersey>)? {
  match play.action {
    :substitution(change) => ([change.leaving], [change.entering])
    :lineup_change(change) => (change.leaving, change.entering)
    else => none
  }
}

pub fn named(play: Play) -> List<Jersey> {
  match play.action {
    :basket(basket) => [basket.player]
    :foul(foul) => [foul.player]
    :substitution(change) => [change.leaving, change.entering]
    :lineup_change(change) => change.leaving + change.entering
  }
}

pub fn court(plays: [Play], side: Side) -> Set<Jersey> {
  var five = Set.of(small_game().team(side).starters)
  for at, play in plays {
    (leaving, entering) = moves(play) else continue
    if play.team == side
        and leaving.all(it => five.has(it))
        and entering.all(it => not five.has(it) and fouls(plays[..at], side, it) < player_limit) {
      five.retain(it => not leaving.has(it))
      five.extend(entering)
    }
  }

  five
}

fn player_flags(earlier: [Play], play: Play) -> List<Flag> {
  (playing, staying) = moves(play) else (named(play), named(play))
  five = court(earlier, play.team)
  var flags = List<Flag>()
  if playing.any(it => not five.has(it)) { flags.push(:not_on_court) }
  if moves(play) is not none and staying.any(it => five.has(it)) { flags.push(:already_on_court) }
  if staying.any(it => fouls(earlier, play.team, it) >= player_limit) { flags.push(:fouled_out) }
  flags
}

fn is_impossible(earlier: [Play], play: Play) -> Bool {
  moves(play) is not none and not player_flags(earlier, play).is_empty()
}

fn is_bonus_foul(earlier: [Play], play: Play) -> Bool {
  play.action is :foul(_) and team_fouls(earlier, play.team, play.period) >= team_limit
}

// Whether this was a bonus foul, going by the plays that had been sent by then.
pub fn is_called_in_bonus(sent: [Play], play: Play) -> Bool {
  ahead = sent.filter(it => it.clock >= play.clock - 5)
  play.action is :foul(_) and team_fouls(ahead, play.team, play.period) >= 2
}

fn are_near(a: Play, b: Play) -> Bool { a.period == b.period and -5 <= a.clock - b.clock <= 5 }

fn agree(a: Play, b: Play) -> Bool {
  are_near(a, b) and a.team == b.team and (a.action == b.action or move_same_players([a], [b]))
}

fn leaving_in(plays: [Play]) -> List<Jersey> { plays.filter_map(it => moves(it)?.0).flatten() }
fn entering_in(plays: [Play]) -> List<Jersey> { plays.filter_map(it => moves(it)?.1).flatten() }

fn move_same_players(a: [Play], b: [Play]) -> Bool {
  not leaving_in(a).is_empty()
    and leaving_in(a).sorted() == leaving_in(b).sorted()
    and entering_in(a).sorted() == entering_in(b).sorted()
}

fn is_part(part: Play, whole: Play) -> Bool {
  (leaving, entering) = moves(part) else return false
  are_near(part, whole)
    and part.team == whole.team
    and leaving.all(it => leaving_in([whole]).has(it))
    and entering.all(it => entering_in([whole]).has(it))
}

fn time_of(play: Play) -> (Int, Int) { (play.period, -play.clock) }
fn is_free_throw(play: Play) -> Bool { play.action is :basket(shot) and shot.points == 1 }
fn is_field_goal(play: Play) -> Bool { play.action is :basket(shot) and shot.points != 1 }

fn is_shot_for(shot: Play, foul: Play) -> Bool {
  is_free_throw(shot)
    and foul.action is :foul(_)
    and foul.team != shot.team
    and are_near(foul, shot)
}

// The position of the foul that this free throw belongs to.
pub fn foul_for(shot: Play, plays: [Play]) -> Size? {
  for gap in 0..=5 {
    at = plays.find_where(it => is_shot_for(shot, it) and (it.clock - shot.clock).abs() == gap)
    if at is not none { return at }
  }

  none
}

data Official { id: Int, play: Play, was_in_bonus: Bool = false }

pub type Model {
  pub readonly entries: List<EntryView> = [],  // oldest first
  record: List<Official> = [],
  placed: Set<Int> = Set(),       // the plays that the referee has put before another
  turns: Map<Int, Int> = Map(),   // the plays that took the turn of one of the lead's entries
  bonus_calls: Set<Int> = Set(),  // the foul entries that were called in the bonus
  last_id: Int = 0,
}

pub fn Model.new() -> Model { Model {} }

fn Model.before(self, at: Size) -> List<Play> { @record[..at].map(it => it.play) }
fn Model.behind(self, id: Int) -> List<EntryView> { @entries.filter(it => it.play_id == id) }

fn Model.attach(edit self, entry_id: Int, play_id: Int) {
  for edit entry in @entries {
    if entry.id == entry_id { entry = EntryView { ..entry, status: :recorded, play_id } }
  }
}

fn Model.is_late_report(self, entry: EntryView, official: Official) -> Bool {
  behind = @behind(official.id)
  said = behind.filter(it => it.seat == entry.seat).flat_map(it => named(it.play))
  if is_part(entry.play, official.play) and not named(entry.play).any(it => said.has(it)) {
    return true
  }

  behind.all(it => it.seat != entry.seat)
    and (agree(official.play, entry.play) or behind.any(it => agree(it.play, entry.play)))
}

fn Model.turn(self, id: Int, play: Play) -> ((Int, Int), Int) {
  (time_of(play), @turns.get(id) else id)
}

fn Model.place(edit self, id: Int, play: Play, before: Int?) -> Size {
  if before is some(next) {
    @placed.add(id)
    return @record.find_where(it => it.id == next and time_of(it.play) == time_of(play))
      else fail Refusal.not_simultaneous
  }

  _ = @placed.swap_remove(id)
  turn = @turn(id, play)
  for at, next in @record {
    jumps_queue = @record[at..].any(it => not @placed.has(it.id) and @turn(it.id, it.play) < turn)
    if @turn(next.id, next.play) > turn and not jumps_queue { return at }
  }

  @record.size
}

fn Model.insert(edit self, at: Size, id: Int, play: Play) {
  @record.insert(at, Official { id, play, was_in_bonus: is_bonus_foul(@before(at), play) })
}

fn Model.is_called_in_bonus(self, seat: Seat, play: Play) -> Bool {
  own = @entries.filter(it => it.status is :waiting and it.seat == seat).map(it => it.play)
  known = (@record.map(it => it.play) + own).filter(it => not (play.clock - it.clock > 5))
  is_bonus_foul(known, play)
}

// If this play is a foul, it takes the bonus of its oldest entry for that foul.
fn Model.use_call(edit self, id: Int) {
  at = @record.find_where(it => it.id == id) else return
  play = @record[at].play
  if play.action is not :foul(_) { return }
  oldest = @behind(id).first_where(
    it => it.play.action is :foul(_) and it.play.team == play.team and are_near(it.play, play)
  )

  if oldest is some(entry) { @record[at].was_in_bonus = @bonus_calls.has(entry.id) }
}

pub fn Model.enter(edit self, seat: Seat, play: Play) {
  @join_or_pair(seat, play)
  @compare(seat, play)
}

fn Model.compare(edit self, seat: Seat, play: Play) {
  if moves(play) is none { return }

  own = @account(seat, play)
  for entry in copy @entries {
    if entry.seat == seat or entry.play.team != play.team or not are_near(entry.play, play) {
      continue
    }

    theirs = @account(entry.seat, entry.play)
    if theirs.has(entry)
        and accounts_agree(own.map(it => it.play), theirs.map(it => it.play))
        and not @is_held_back(own, theirs) {
      return @merge(own + theirs)
    }
  }
}

fn Model.account(self, seat: Seat, play: Play) -> List<EntryView> {
  @entries.filter(
    it => it.status is :waiting
      and it.seat == seat
      and moves(it.play) is not none
      and it.play.team == play.team
      and time_of(it.play) == time_of(play)
  )
}

// Each of these is one entry or a whole account.
fn Model.is_held_back(self, a: [EntryView], b: [EntryView]) -> Bool {
  @fits_earlier(a, b[0]) or @fits_earlier(b, a[0])
}

fn Model.fits_earlier(self, own: [EntryView], other: EntryView) -> Bool {
  sent = own.map(it => it.play)
  moves(sent[0]) is not none and @entries.any(entry => {
    account = @account(entry.seat, entry.play).map(it => it.play)
    entry.seat == other.seat
      and time_of(entry.play) < time_of(other.play)
      and entry.play.team == sent[0].team
      and are_near(entry.play, sent[0])
      and leaving_in(sent).all(it => leaving_in(account).has(it))
      and entering_in(sent).all(it => entering_in(account).has(it))
  })
}

fn accounts_agree(a: [Play], b: [Play]) -> Bool {
  players = a.flat_map(it => named(it))
  move_same_players(a, b) and players.size <= 10 and Set.of(players).size == players.size
}

fn Model.merge(edit self, entries: [EntryView]) {
  leads = entries.filter(it => it.seat is :lead)
  (last, sent) = (leads[leads.size - 1], leads.map(it => it.play))
  change = LineupChange { leaving: leaving_in(sent), entering: entering_in(sent) }
  play = Play { ..last.play, action: :lineup_change(change) }
  for entry in entries { @attach(entry.id, last.id) }
  @insert(@place(last.id, play, none), last.id, play)
}

fn Model.join_or_pair(edit self, seat: Seat, play: Play) {
  @last_id += 1
  new = EntryView { id: @last_id, seat, play, status: :waiting, play_id: none }
  if @is_called_in_bonus(seat, play) { @bonus_calls.add(new.id) }
  @entries.push(new)
  if @record.first_where(it => @is_late_report(new, it)) is some(official) {
    return @attach(new.id, official.id)
  }

  partner = @entries.first_where(
    it => it.status is :waiting
      and it.seat != seat
      and agree(it.play, play)
      and not @is_held_back([it], [new])
  ) else return

  lead = if seat is :lead { new } else { partner }
  for id in [partner.id, new.id] { @attach(id, lead.id) }
  @insert(@place(lead.id, lead.play, none), lead.id, lead.play)
  @use_call(lead.id)
}

fn Model.waiting(self, id: Int) -> EntryView {
  @entries.first_where(it => it.id == id and it.status is :waiting) else fail Refusal.not_waiting
}

fn Model.find(self, id: Int) -> Size {
  @record.find_where(it => it.id == id) else fail Refusal.no_such_play
}

fn Model.write(edit self, at: Size, id: Int, play: Play) {
  if is_impossible(@before(at), play) { fail Refusal.impossible_substitution }
  @insert(at, id, play)
  for seat in [Seat.lead, Seat.second] {
    for entry in copy @entries {
      if entry.status is :waiting and entry.seat == seat and @is_late_report(entry, @record[at]) {
        @attach(entry.id, id)
      }
    }
  }
}

fn Model.dismiss_where(edit self, is_dropped: fn(EntryView) -> Bool) {
  for edit entry in @entries {
    if is_dropped(entry) {
      entry = EntryView { ..entry, status: :dismissed, play_id: none }
    }
  }
}

pub fn Model.withdraw(edit self, seat: Seat, id: Int) {
  at = @entries.find_where(it => it.id == id) else fail Refusal.not_waiting
  entry = copy @entries[at]
  if entry.seat != seat { fail Refusal.not_own_entry }
  if entry.status is :withdrawn | :dismissed { fail Refusal.not_waiting }
  if entry.status is :recorded { fail Refusal.play_needs_entry }

  @entries[at] = EntryView { ..entry, status: :withdrawn, play_id: none }
  @compare(seat, entry.play)
}

// Returns the model after a ruling, unless it's refused.
pub fn Model.ruled(self, ruling: Ruling) -> Model {
  var next = copy self
  match ruling {
    :accept(accept) => {
      winner = next.waiting(accept.entry)
      next.attach(winner.id, winner.id)
      var play = copy winner.play
      if accept.over is some(id) {
        loser = next.waiting(id)
        if loser.seat == winner.seat { fail Refusal.same_scorer }
        next.attach(id, winner.id)
        if winner.seat is :second and are_near(play, loser.play) {
          play.clock = loser.play.clock
          next.turns[winner.id] = id
        }
      }

      next.write(next.place(winner.id, play, accept.before), winner.id, play)
      next.use_call(winner.id)
    }
    :dismiss(dismiss) => {
      id = next.waiting(dismiss.entry).id
      next.dismiss_where(it => it.id == id)
    }
    :add(add) => {
      next.last_id += 1
      for id in add.over else [] { next.attach(next.waiting(id).id, next.last_id) }
      for seat in Seat.all {
        own = next.behind(next.last_id).filter(it => it.seat == seat).map(it => it.play)
        if own.size > 1 and (own + [add.play]).any(it => moves(it) is none) {
          fail Refusal.same_scorer
        }
      }

      for entry in next.behind(next.last_id) {
        if entry.seat is :lead { next.turns[next.last_id] = entry.id }
      }

      next.write(next.place(next.last_id, add.play, add.before), next.last_id, add.play)
      next.use_call(next.last_id)
    }
    :correct(correct) => {
      var at = next.find(correct.id)
      was = next.record.remove(at)
      if correct.before is not none or time_of(was.play) != time_of(correct.play) {
        at = next.place(correct.id, correct.play, correct.before)
      }

      next.write(at, correct.id, correct.play)
      is_changed = correct.play != was.play or correct.before is not none
      if was.play.action is not :foul(_) {
        next.use_call(correct.id)
      } else if is_changed and correct.play.action is :foul(_) {
        next.record[at].was_in_bonus = was.was_in_bonus
      }
    }
    :strike(strike) => {
      next.record.remove(next.find(strike.id))
      next.dismiss_where(it => it.play_id == strike.id)
    }
  }

  next
}

fn Model.has_lost_bonus(self, at: Size) -> Bool {
  @record[at].was_in_bonus and not is_bonus_foul(@before(at), @record[at].play)
}

fn Model.shown_at(self, at: Size) -> PlayView {
  Official { id, play, was_in_bonus } = @record[at]
  earlier = @before(at)
  var flags = player_flags(earlier, play)
  if is_bonus_foul(earlier, play) and not was_in_bonus { flags.push(:bonus_gained) }
  if @has_lost_bonus(at) { flags.push(:bonus_lost) }
  if is_free_throw(play) {
    match foul_for(play, @record.map(it => it.play)) {
      some(cause) => if @has_lost_bonus(cause) { flags.push(:bonus_lost) }
      none => flags.push(:no_foul)
    }
  }

  if is_field_goal(play)
      and earlier.any(it => is_field_goal(it) and it.team == play.team and are_near(it, play)) {
    flags.push(:double_basket)
  }

  PlayView {
    id,
    play,
    entries: @behind(id).map(it => it.id),
    is_applied: not is_impossible(earlier, play),
    earns_free_throws: is_bonus_foul(earlier, play),
    disqualifies: play.action is :foul(foul)
      and fouls(earlier, play.team, foul.player) == player_limit - 1,
    flags,
  }
}

// Each play's entries are listed oldest first.
pub fn Model.plays(self) -> List<PlayView> { List.filled_by(@record.size, at => @shown_at(at)) }
