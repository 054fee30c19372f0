// Generated games, checked against a plain model and against the same game played without mistakes.
import ./book { LoggedRuling, Refusal, Ruling }
import ./disputes
import ./model { Model }
import ./samples {
  accepting, adding, agreed_book, by_away, correcting, decide, dismissing, foul, send, small_game,
  striking,
}
import ./scorers

// There are few players and few times, so that plays often collide and limits are reached.
type Player = Int where 4 <= it <= 7
type Tick = Int where 0 <= it <= 7
type Shot = Int where 1 <= it <= 3
type Move = scores(Shot) | fouls | leaves_for(Player) | leaves_with(Player)
data Sketch { tick: Tick, team: Side, player: Player, move: Move }

fn Sketch.play(self) -> Play {
  (clock, player) = (300 - @tick % 4 * 4, "{@player}")
  play = match @move {
    :scores(points) => samples.basket(clock, player, points)
    :fouls => samples.foul(clock, player)
    :leaves_for(other) =>
      samples.substitution(clock, player, if other == @player { "1" } else { "{other}" })
    :leaves_with(other) => {
      leaving: List<Int> = if other == @player { [other] } else { [@player, other] }
      rest = [7, 6, 5, 4].filter(it => not leaving.has(it))
      samples.lineup_change(clock, leaving, rest[..leaving.size])
    }
  }

  Play { ..play, period: 1 + @tick / 4, team: @team }
}

fn in_game_order(plays: [Play]) -> List<Play> {
  plays.sorted_by(play => (play.period, -play.clock))
}

fn expect_like_model(board: TeamBoard, plays: [Play], side: Side, other: Side) {
  expect board.players.map(it => it.number) == ["1", "2", "3", "4", "5", "6", "7"]
  for line in board.players {
    expect line.points == plays.sum(play => {
      if play.team == side and play.action is :basket(shot) and shot.player == line.number {
        Int(shot.points)
      } else {
        0
      }
    })

    expect line.fouls == model.fouls(plays, side, line.number)
    expect line.fouled_out == (line.fouls >= 2)
    expect board.must_leave.has(line.number)
      == (line.fouled_out and board.on_court.has(line.number))
  }

  expect Set.of(board.on_court) == model.court(plays, side)
  expect board.periods.size == (plays.map(it => Int(it.period)).max() else 1)
  expect board.periods.last()?.in_bonus == board.in_bonus
  for line in board.periods {
    expect line.fouls == model.team_fouls(plays, side, line.period)
    expect line.in_bonus == (model.team_fouls(plays, other, line.period) >= 2)
  }
}

type Id = Int where 1 <= it <= 8
type Drift = Int where -5 <= it <= 5

// A step names any id, or else one of those that it could act on, which chance seldom hits.
type Target = any_id(Id) | nth(Id)

fn Target.among(self, ids: [Int]) -> Int {
  match self {
    :any_id(id) => id
    :nth(n) => if ids.is_empty() { n } else { ids[n % ids.size] }
  }
}

type Targets = List<Target> where it.size <= 3

type Step =
  | enter(Seat, Sketch)
  | agree(Sketch)
  | echo(Seat, Id, Drift)  // A scorer reports what an earlier entry said.
  | withdraw(Seat, Target)
  | accept(Target, Target?, Target?)
  | dismiss(Target)
  | add(Sketch, Target?)
  | add_over(Sketch, Targets, Target?)
  | correct(Target, Sketch, Target?)
  | confirm(Target)  // The referee sends a play again, unchanged.
  | strike(Target)

// The real book and the model, which are given the same steps.
data Twins {
  book: Book = Book(),
  plain: Model = Model(),
  log: List<LoggedRuling> = [],
  last_ruling: Ruling? = none,
}

fn Twins.enter(edit self, seats: [Seat], play: Play) {
  for seat in seats {
    before = copy @book
    id = @book.enter(small_game(), seat, play)
    expect scorers.adds_own_entry(before, @book, seat)
    @plain.enter(seat, play)
    expect id == @plain.entries.last()?.id
  }
}

// A refused ruling is a step like any other, and both have to refuse it for the same reason.
fn Twins.rule(edit self, ruling: Ruling) {
  var refused: Refusal? = none, wanted: Refusal? = none
  {
    play_id = @book.rule(small_game(), ruling)
    @log.push(LoggedRuling { at: Moment.epoch(), ruling, play_id })
  } catch refusal {
    refused = refusal
  }

  { @plain = @plain.ruled(ruling) } catch refusal { wanted = refusal }
  expect refused == wanted
  if refused is none { @last_ruling = ruling }
}

fn Twins.withdraw(edit self, seat: Seat, id: Int) {
  before = copy @book
  var refused: Refusal? = none, wanted: Refusal? = none
  @book.withdraw(seat, id) catch refusal { refused = refusal }
  @plain.withdraw(seat, id) catch refusal { wanted = refusal }
  expect refused == wanted
  if refused is none { expect scorers.withdraws_own_entry(before, @book, seat) }
}

fn Twins.take_step(edit self, step: Step) {
  @last_ruling = none
  (waiting, official) = (@book.waiting.map(it => it.id), @book.record.map(it => it.id))
  match step {
    :enter(seat, sketch) => @enter([seat], sketch.play())
    :agree(sketch) => @enter(Seat.all, sketch.play())
    :echo(seat, n, drift) => if @plain.entries.last_items(n).first() is some(earlier) {
      @enter([seat], Play { ..earlier.play, clock: (earlier.play.clock + drift).clamp(0, 3600) })
    }
    :withdraw(seat, entry) => {
      recent = @plain.entries.filter(it => it.seat == seat).last_items(4).map(it => it.id)
      @withdraw(seat, entry.among(recent))
    }
    :accept(entry, over, before) => @rule(
      accepting(
        entry.among(waiting),
        over: over.map(it => it.among(waiting)),
        before: before.map(it => it.among(official)),
      )
    )
    :dismiss(entry) => @rule(dismissing(entry.among(waiting)))
    :add(sketch, before) =>
      @rule(adding(sketch.play(), before: before.map(it => it.among(official))))
    :add_over(sketch, over, before) => @rule(
      adding(
        sketch.play(),
        over: over.map(it => it.among(waiting)),
        before: before.map(it => it.among(official)),
      )
    )
    :correct(id, sketch, before) => @rule(
      correcting(id.among(official), sketch.play(), before: before.map(it => it.among(official)))
    )
    :confirm(target) => if @book.record.first_where(it => it.id == target.among(official))
        is some(it) {
      @rule(correcting(it.id, it.play))
    }
    :strike(id) => @rule(striking(id.among(official)))
  }
}

// Generated steps seldom reach the bonus by themselves. Here one team is in it, the other is a foul
// short, and a foul by each is waiting.
fn game_under_way() -> Twins {
  var twins = Twins {}
  for play in [
    samples.foul(300, "4"),
    samples.foul(296, "5"),
    by_away(samples.foul(296, "5")),
    samples.foul(292, "4"),
    by_away(samples.basket(292, "4", 1)),
    by_away(samples.foul(288, "4")),
  ] {
    twins.enter(Seat.all, play)
  }

  twins.enter([:lead], samples.foul(288, "5"))
  twins.enter([:second], by_away(samples.foul(300, "4")))
  twins
}

test "after any entries and rulings, what's shown agrees with a plain model" (steps: List<Step>) {
  for start in [Twins {}, game_under_way()] { expect_same_throughout(start, steps) }
}

fn expect_same_throughout(take twins: Twins, steps: [Step]) {
  for step in steps {
    twins.take_step(step)
    expect entries(twins.book) == twins.plain.entries
    expect plays(small_game(), twins.book)
        .map(it => PlayView { ..it, entries: it.entries.sorted() })
      == twins.plain.plays()
  }

  expect_consistent(twins.book)
}

// Some way of reporting that the home team's 4 and 5 leave for 6 and 7, or else a stray
// substitution, so that parts often join and accounts often agree.
fn Sketch.at_stoppage(self) -> Sketch {
  player = 4 + @player % 2
  move: Move = match @move {
    :fouls => :leaves_for(6)
    :scores(_) => :leaves_for(7)
    :leaves_for(other) => :leaves_for(other)
    :leaves_with(other) => :leaves_with(4 + other % 2)
  }

  Sketch { tick: if @tick < 6 { 1 } else { 2 * (@tick - 6) }, team: :home, player, move }
}

fn Step.at_stoppage(self) -> Step {
  match self {
    :enter(seat, sketch) => :enter(seat, sketch.at_stoppage())
    :agree(sketch) => :agree(sketch.at_stoppage())
    :add(sketch, before) => :add(sketch.at_stoppage(), before)
    :add_over(sketch, over, before) => :add_over(sketch.at_stoppage(), over, before)
    :correct(id, sketch, before) => :correct(id, sketch.at_stoppage(), before)
    else => self
  }
}

type Burst = List<(Seat, Sketch)> where it.size <= 4
type Rounds = List<(Burst, Step)> where it.size <= 8

test "after any entries and rulings at a stoppage, what's shown agrees with a plain model" (
  rounds: Rounds,
) {
  var steps = List<Step>()
  for (burst, step) in rounds {
    for (seat, sketch) in burst { steps.push(:enter(seat, sketch)) }
    steps.push(step)
  }

  expect_same_throughout(Twins {}, steps.map(it => it.at_stoppage()))
}

type Few = List<Step> where it.size <= 4

test "withdrawing a stray substitution agrees with a plain model, whatever came between" (
  seat: Seat,
  between: Few,
) {
  var twins = Twins {}
  for (leaving, entering) in [("3", "7"), ("4", "6"), ("5", "7")] {
    twins.enter([seat], samples.substitution(296, leaving, entering))
  }

  twins.enter(Seat.all.filter(it => it != seat), samples.lineup_change(296, [4, 5], [7, 6]))
  expect_same_throughout(
    twins,
    between.map(it => it.at_stoppage()) + [Step.withdraw(seat, :any_id(1))],
  )
}

// How a scorer tells one of a stoppage's swaps: which of the remaining players they pair, and
// whether it goes in the same entry as the next.
data Swap { leaver: Id, entrant: Id, has_more: Bool }

fn told(leavers: [Int], entrants: [Int], clock: Int, swaps: [Swap]) -> List<Play> {
  var off = copy leavers, on = copy entrants
  var sent = List<Play>(), leaving = List<Int>(), entering = List<Int>()
  for swap in swaps[..leavers.size] {
    leaving.push(off.remove(swap.leaver % off.size))
    entering.push(on.remove(swap.entrant % on.size))
    if swap.has_more and not off.is_empty() { continue }
    sent.push(
      if leaving.size == 1 and not swap.has_more {
        samples.substitution(clock, "{leaving[0]}", "{entering[0]}")
      } else {
        samples.lineup_change(clock, leaving, entering)
      }
    )

    leaving.clear()
    entering.clear()
  }

  sent
}

// The scorers send their plays in these turns, and then whatever they have left.
fn interleaved(
  setup: Setup,
  take by_lead: List<Play>,
  take by_second: List<Play>,
  turns: [Seat],
) -> Book {
  var book = Book()
  for seat in turns
      + List.filled(by_second.size, Seat.second)
      + List.filled(by_lead.size, Seat.lead) {
    edit unsent = if seat is :lead { by_lead } else { by_second }
    if not unsent.is_empty() { _ = book.enter(setup, seat, unsent.remove(0)) }
  }

  book
}

type Count = Int where 1 <= it <= 5
data Stoppage { count: Count, drift: Drift, by_lead: [Swap; 5], by_second: [Swap; 5] }
type Stoppages = List<Stoppage> where it.size <= 100

test "however the scorers pair, split and interleave their substitutions, each stoppage counts once" (
  stoppages: Stoppages,
  turns: List<Seat>,
) {
  var setup = small_game(), by_lead = List<Play>(), by_second = List<Play>()
  setup.home.bench = samples.jerseys([6, 7, 8, 9, 10])
  var lineup: List<Int> = [1, 2, 3, 4, 5, 6, 7, 8, 9, 10]  // The first five are on court.
  for n, stoppage in stoppages {
    (off, on, clock) = (lineup[..stoppage.count], lineup[5..5 + stoppage.count], 3000 - 20 * n)
    by_lead.append(told(off, on, clock, stoppage.by_lead))
    by_second.append(told(off, on, clock + stoppage.drift, stoppage.by_second))
    lineup.rotate_left(stoppage.count)
  }

  book = interleaved(setup, by_lead, by_second, turns)
  expect book.waiting.is_empty() and plays(setup, book).all(it => it.flags.is_empty())
  expect book.plays().sum(it => model.named(it).size) == stoppages.sum(it => 2 * it.count)
  expect Set.of(scoreboard(setup, book).home.on_court) == Set.of(samples.jerseys(lineup[..5]))
}

type Gap = Int where 1 <= it <= 6

// Two of the players 4 to 7 are on court, and one or both are swapped.
data Flurry { gap: Gap, drift: Drift, only: (Id, Id)?, by_lead: [Swap; 2], by_second: [Swap; 2] }
type Flurries = List<Flurry> where it.size <= 40

test "stoppages that are seconds apart each count once, however far a scorer is behind" (
  flurries: Flurries,
  turns: List<Seat>,
) {
  var by_lead = List<Play>(), by_second = List<Play>(), played = List<(Int, List<Jersey>)>()
  var playing: List<Int> = [4, 5], resting: List<Int> = [6, 7]
  var clock = 600, second_clock = 605
  for flurry in flurries {
    clock -= flurry.gap
    second_clock = min(clock + flurry.drift, second_clock - 1)
    var off = copy playing, on = copy resting
    if flurry.only is some((i, j)) {
      off = [playing[i % 2]]
      on = [resting[j % 2]]
    }

    by_lead.append(told(off, on, clock, flurry.by_lead))
    by_second.append(told(off, on, second_clock, flurry.by_second))
    played.push((clock, samples.jerseys(off + on).sorted()))
    playing = playing.filter(it => not off.has(it)) + on
    resting = resting.filter(it => not on.has(it)) + off
  }

  for order in [turns, List.filled(by_lead.size, Seat.lead), turns.flat_map(it => [it, it, it])] {
    book = interleaved(small_game(), by_lead, by_second, order)
    expect book.waiting.is_empty() and plays(small_game(), book).all(it => it.flags.is_empty())
    for (time, players) in played {
      expect book.plays().filter(it => it.clock == time).flat_map(it => model.named(it)).sorted()
        == players
    }

    expect Set.of(scoreboard(small_game(), book).home.on_court)
      == Set.of(samples.jerseys([1, 2, 3] + playing))
  }
}

test "an entry that's named in `over` belongs to that play, and its scorer has no other basket or foul there" (
  steps: List<Step>,
) {
  var twins = game_under_way(), owners = Map<Int, Int>()
  for step in steps {
    twins.take_step(step)
    match twins.last_ruling {
      some(:accept(accept)) => if accept.over is some(id) { owners[id] = accept.entry }
      some(:add(add)) => for id in add.over else [] { owners[id] = twins.book.last_id }
      some(:strike(strike)) => owners.retain((_, owner) => owner != strike.id)
      else => {}
    }

    shown = entries(twins.book)
    for id, owner in owners {
      seat = shown.first_where(it => it.id == id)?.seat
      own = shown.filter(it => it.play_id == owner and it.seat == seat)
      expect own.filter(it => it.id == id or model.moves(it.play) is none).map(it => it.id) == [id]
    }
  }
}

test "a withdrawn entry stays listed and behind no play, and no play rests on one scorer" (
  steps: List<Step>,
) {
  var twins = game_under_way(), gone = List<EntryView>()
  for step in steps {
    twins.take_step(step)
    shown = entries(twins.book)
    expect gone.all(it => shown.has(it))
    gone = shown.filter(it => it.status is :withdrawn)
    for play in plays(small_game(), twins.book) {
      expect not gone.any(it => play.entries.has(it.id))
      seats = Set.of(shown.filter(it => play.entries.has(it.id)).map(it => it.seat))
      expect seats.size == 2 or twins.log.any(it => it.play_id == play.id)
    }
  }
}

test "a withdrawal leaves every official play as it was" (steps: List<Step>) {
  var twins = game_under_way()
  for step in steps {
    twins.take_step(step)
    for entry in entries(twins.book) {
      var book = copy twins.book
      book.withdraw(entry.seat, entry.id) catch _ {}
      expect twins.book.record.all(it => book.record.has(it))
    }
  }
}

test "however they became official, no two unflagged baskets could be the same one" (
  steps: List<Step>,
) {
  var twins = Twins {}
  for step in steps {
    twins.take_step(step)
    trusted = plays(small_game(), twins.book)
      .filter(it => it.play.action is :basket(shot) and shot.points > 1)
      .filter(it => it.flags.all(flag => flag is :not_on_court | :fouled_out))
      .map(it => it.play)
    for shot in trusted {
      expect trusted.count(it => it.team == shot.team and it.is_within(5, shot)) == 1
    }
  }
}

fn fouls_shown(book: Book) -> List<PlayView> {
  plays(small_game(), book).filter(it => it.play.action is :foul(_))
}

// This goes only by what's shown, since that's what the players acted on.
test "a foul whose bonus has changed is flagged until the referee lets it stand" (
  steps: List<Step>,
) {
  expect_changes_flagged(steps)
}

// Each of the last two entries pairs with a different one, and the second pair puts the first in
// the bonus.
test "a bonus that changes between two scorers' like entries is flagged" {
  foul = Sketch { tick: 0, team: :away, player: 5, move: :fouls }
  expect_changes_flagged([
    :enter(:lead, foul),
    :enter(:second, Sketch { ..foul, tick: 2 }),
    :agree(Sketch { ..foul, tick: 1 }),
  ])
}

fn Step.requests(self) -> List<Step> {
  :agree(sketch) = self else return [self]
  Seat.all.map(seat => Step.enter(seat, sketch))
}

fn expect_changes_flagged(steps: [Step]) {
  var twins = game_under_way(), called = Map<Int, Bool>()
  for step in steps.flat_map(it => it.requests()) {
    earlier = fouls_shown(twins.book)
    called = Map.of(earlier, it => (it.id, called.get(it.id) else it.earns_free_throws))
    twins.take_step(step)

    // A new foul starts from its entry's call. The next tests check that.
    for foul in fouls_shown(twins.book) {
      if not called.has(foul.id) and not foul.entries.is_empty() {
        is_flagged = foul.flags.any(it => it is :bonus_gained | :bonus_lost)
        called[foul.id] = foul.earns_free_throws != is_flagged
      }
    }

    for foul in earlier {
      if twins.last_ruling == correcting(foul.id, foul.play) { _ = called.swap_remove(foul.id) }
    }

    for foul in fouls_shown(twins.book) {
      was_due = called.get(foul.id) else foul.earns_free_throws
      expect foul.flags.has(:bonus_gained) == (foul.earns_free_throws and not was_due)
      expect foul.flags.has(:bonus_lost) == (was_due and not foul.earns_free_throws)
    }
  }
}

type Rewrite = strike(Id) | correct(Id, Sketch)

// Strikes or corrects one of the official plays, if there are any and it's allowed.
fn rewrite(edit book: Book, change: Rewrite) {
  official = book.record.map(it => it.id)
  ruling = match change {
    :strike(n) => striking(Target.nth(n).among(official))
    :correct(n, sketch) => correcting(Target.nth(n).among(official), sketch.play())
  }

  decide(edit book, ruling) catch _ {}
}

type Route = agreed | accepted | outvoted | added | added_over

fn made_official(take book: Book, entry: Entry, route: Route) -> PlayView {
  other_seat = if entry.seat is :lead { Seat.second } else { Seat.lead }
  other_account = Play { ..entry.play, action: samples.foul(0, "1").action }
  setup = small_game()
  _ = match route {
    :agreed => some(book.enter(setup, other_seat, entry.play))
    :accepted => book.rule(setup, accepting(entry.id))
    :outvoted => {
      rival = book.enter(setup, other_seat, other_account)
      book.rule(setup, accepting(rival, over: entry.id))
    }
    :added => book.rule(setup, adding(entry.play))
    :added_over => book.rule(setup, adding(other_account, over: [entry.id]))
  }

  plays(setup, book).first_where(it => it.entries.has(entry.id)) else panic("it's now official")
}

test "a waiting foul is flagged just if its bonus isn't what it was called with, by any route" (
  played: List<Sketch>,
  seat: Seat,
  clock: Tick,
  changes: List<Rewrite>,
  route: Route,
) {
  var book = agreed_book(played.last_items(4).map(it => it.near_bonus().play()))
  send(edit book, seat, [samples.foul(300 - 2 * clock, "2")])
  entry = copy book.waiting[0]
  was_due = is_called_in_bonus(book.plays(), entry.play)
  for change in changes { rewrite(edit book, change) }

  foul = made_official(book, entry, route)
  expect foul.flags.has(:bonus_gained) == (foul.earns_free_throws and not was_due)
  expect foul.flags.has(:bonus_lost) == (was_due and not foul.earns_free_throws)
}

// The plays are too far apart to be mistaken for each other.
fn nth_play(n: Int, is_foul: Bool) -> Play {
  clock = 3600 - 10 * n
  if is_foul { samples.foul(clock, "4") } else { samples.basket(clock, "4") }
}

type Beat = play(Bool) | catch_up | strike(Id) | correct(Id, Bool)
type Beats = List<Beat> where it.size <= 300

fn Beat.ruling_on(self, recorded: Recorded) -> Ruling {
  :correct(_, is_foul) = self else return striking(recorded.id)
  play = Play { ..recorded.play, action: nth_play(0, is_foul).action }
  correcting(recorded.id, play)
}

test "a scorer who's behind changes no flag, whatever is struck or corrected meanwhile" (
  slow: Seat,
  beats: Beats,
) {
  (setup, quick) = (small_game(), if slow is :lead { Seat.second } else { Seat.lead })
  var in_step = Book(), behind = Book()
  opening: List<Beat> = [:play(true), :play(false), :catch_up, :catch_up]
  for n, beat in opening + beats {
    match beat {
      :play(is_foul) => {
        for seat in Seat.all { _ = in_step.enter(setup, seat, nth_play(n, is_foul)) }
        _ = behind.enter(setup, quick, nth_play(n, is_foul))
      }
      :catch_up => if behind.waiting.first() is some(next) {
        _ = behind.enter(setup, slow, next.play)
      }
      :strike(nth) | :correct(nth, _) => if not behind.record.is_empty() {
        at = nth % behind.record.size
        _ = in_step.rule(setup, beat.ruling_on(in_step.record[at]))
        _ = behind.rule(setup, beat.ruling_on(behind.record[at]))
      }
    }
  }

  for entry in copy behind.waiting { _ = behind.enter(setup, slow, entry.play) }
  expect plays(setup, behind).map(it => it.flags) == plays(setup, in_step).map(it => it.flags)
}

fn expect_consistent(book: Book) {
  shown = plays(small_game(), book)
  official = shown.map(it => it.play)
  board = scoreboard(small_game(), book)
  expect official == in_game_order(official)
  expect_like_model(board.home, official, :home, :away)
  expect_like_model(board.away, official, :away, :home)

  // Ids are never shared, and each waiting entry is in one dispute.
  expect Set.of(shown.map(it => it.id)).size == shown.size
  expect Set.of(entries(book).map(it => it.id)).size == entries(book).size
  groups = disputes.list(book).map(dispute => dispute.entries.map(it => it.id))
  expect groups.flat_map(ids => ids).sorted()
    == entries(book).filter(it => it.status is :waiting).map(it => it.id)

  // The oldest come first.
  expect groups.is_sorted() and groups.all(ids => ids.is_sorted())
}

fn drifted(play: Play, drift: Drift) -> Play { Play { ..play, clock: play.clock + drift } }

test "however two scorers' reports interleave, no play is lost or counts twice" (
  reports: List<(Sketch, Drift)>,
  turns: List<Seat>,
) {
  played = reports.map(it => it.0.play())
  by_second = reports.map(((sketch, drift)) => drifted(sketch.play(), drift))
  book = interleaved(small_game(), played, by_second, turns)
  expect book.plays().filter(it => model.moves(it) is none)
    == in_game_order(played).filter(it => model.moves(it) is none)

  // Substitutions that are sent out of order may be left for the referee.
  expect book.waiting.all(it => model.moves(it.play) is not none)
  for seat in Seat.all {
    held = book.waiting.filter(it => it.seat == seat).map(it => it.play)
    expect (book.plays() + held).flat_map(it => model.named(it)).sorted()
      == played.flat_map(it => model.named(it)).sorted()
  }
}

test "however two scorers' reports interleave, each play counts once if they're sent in order" (
  sketches: List<Sketch>,
  drift: Drift,
  turns: List<Seat>,
) {
  played = in_game_order(sketches.map(it => it.play()))
  book = interleaved(small_game(), played, played.map(it => drifted(it, drift)), turns)
  expect book.plays() == played and book.waiting.is_empty()
}

type Settling = agreed | lead_wins | second_wins | added
data Report { tick: Tick, drift: Drift, settling: Settling, settled_at: Id }

// Each play has a player of its own, as does each wrong account, so no entries pair by chance.
test "however disputes over who did it are settled, the plays stay in the lead scorer's order" (
  reports: List<Report>,
) {
  var setup = small_game(), book = Book(), played = List<Play>(), rulings = List<(Id, Ruling)>()
  setup.home.bench = List.filled_by(90, n => "{n + 10}")
  for n, report in reports.first_items(30) {
    clock = 300 - report.tick % 2 * 4
    (right, settling) = ("{n + 10}", report.settling)
    by_lead = if settling is :agreed | :lead_wins { right } else { "{n + 40}" }
    by_second = if settling is :agreed | :second_wins { right } else { "{n + 70}" }
    lead = book.enter(setup, :lead, samples.foul(clock, by_lead))
    second = book.enter(setup, :second, samples.foul(clock + report.drift, by_second))
    play = samples.foul(clock, right)
    played.push(play)
    rulings.push(
      (
        report.settled_at,
        match settling {
          :agreed => continue
          :lead_wins => accepting(lead, over: second)
          :second_wins => accepting(second, over: lead)
          :added => adding(play, over: [second, lead])
        },
      )
    )
  }

  for (_, ruling) in rulings.sorted_by(it => it.0) { _ = book.rule(setup, ruling) }
  expect book.plays() == in_game_order(played)
}

// A game of home fouls, each by a player of its own, and what was called on court for each.
data Floor {
  setup: Setup,
  drift: Drift,  // of the second scorer's clock
  book: Book = Book(),
  fouls: List<(Play, Settling)> = [],
  called_in_bonus: Set<Jersey> = Set(),
  annulled: Int = 0,                // how many of the fouls have been struck, or are now baskets
  sent: [List<Int>; 2] = [[], []],  // each scorer's entries
  disputes: List<Ruling> = [],      // the rulings that are still to be made
}

fn Floor.send_next(edit self, seat: Seat) {
  n = @sent[Int(seat)].size
  (play, settling) = copy (@fouls.get(n) else return)
  is_right = settling is :agreed
    or settling == if seat is :lead { :lead_wins } else { :second_wins }
  player = if is_right { n + 10 } else { n + 40 + 30 * Int(seat) }
  clock = if seat is :lead { play.clock } else { play.clock + @drift }
  id = @book.enter(@setup, seat, samples.foul(clock, "{player}"))
  @sent[Int(seat)].push(id)

  (lead, second) = (@sent[0].get(n) else return, @sent[1].get(n) else return)
  @disputes.push(match settling {
    :agreed => return
    :lead_wins => accepting(lead, over: second)
    :second_wins => accepting(second, over: lead)
    :added => adding(play, over: [lead, second])
  })
}

fn Floor.catch_up(edit self, seat: Seat) {
  while @sent[Int(seat)].size < @fouls.size { @send_next(seat) }
}

type Event =
  | foul(Seat, Tick, Settling)  // who reports it at once, and the seconds since the last one
  | late_report(Seat)
  | settle(Id)
  | strike(Id)
  | toggle(Id)  // The referee corrects a foul to a basket, or back.

fn Floor.play_out(edit self, event: Event) {
  match event {
    :foul(seat, gap, settling) => {
      player = "{@fouls.size + 10}"
      if @fouls.size - @annulled >= 2 { @called_in_bonus.add(player) }
      @fouls.push((samples.foul((@fouls.last()?.0.clock else 600) - gap, player), settling))
      @catch_up(seat)
    }
    :late_report(seat) => @send_next(seat)
    :settle(n) => if not @disputes.is_empty() {
      _ = @book.rule(@setup, @disputes.remove(n % @disputes.size))
    }
    :strike(n) | :toggle(n) => if not @book.record.is_empty() {
      Recorded { id, play, .. } = copy @book.record[n % @book.record.size]
      (clock, player) = (play.clock, model.named(play)[0])
      is_foul = play.action is :foul(_)
      toggled = if is_foul { samples.basket(clock, player) } else { samples.foul(clock, player) }
      if is_foul { @annulled += 1 } else if event is :toggle(_) { @annulled -= 1 }
      _ = @book.rule(@setup, match event {
        :strike(_) => striking(id)
        else => correcting(id, toggled)
      })
    }
  }
}

type Events = List<Event> where it.size <= 30

test "a foul is flagged just if its bonus isn't what was called on court, whoever is behind" (
  drift: Drift,
  events: Events,
) {
  var floor = Floor { setup: small_game(), drift }
  floor.setup.home.bench = List.filled_by(90, n => "{n + 10}")
  for event in events { floor.play_out(event) }
  for seat in Seat.all { floor.catch_up(seat) }
  while not floor.disputes.is_empty() { floor.play_out(:settle(1)) }

  expect floor.book.waiting.is_empty()
  for foul in plays(floor.setup, floor.book).filter(it => it.play.action is :foul(_)) {
    was_due = floor.called_in_bonus.has(model.named(foul.play)[0])
    expect foul.flags.has(:bonus_gained) == (foul.earns_free_throws and not was_due)
    expect foul.flags.has(:bonus_lost) == (was_due and not foul.earns_free_throws)
  }
}

test "a corrected game comes out as if it had been right all along" (
  earlier: List<Sketch>,
  mistake: Sketch,
  truth: Sketch,
  later: List<Sketch>,
) {
  expect_put_right(earlier, mistake, truth, later)
}

// A home foul or an away free throw in the first period, so that the bonus is soon at stake.
fn Sketch.near_bonus(self) -> Sketch {
  if @move is :scores(_) {
    Sketch { ..self, tick: @tick % 4, team: :away, move: :scores(1) }
  } else {
    Sketch { ..self, tick: @tick % 4, team: :home, move: :fouls }
  }
}

test "a correction flags just the fouls and free throws whose bonus it changes" (
  earlier: List<Sketch>,
  mistake: Sketch,
  truth: Sketch,
  later: List<Sketch>,
) {
  expect_put_right(
    earlier.map(it => it.near_bonus()),
    mistake.near_bonus(),
    truth.near_bonus(),
    later.map(it => it.near_bonus()),
  )
}

fn expect_put_right(earlier: [Sketch], mistake: Sketch, truth: Sketch, later: [Sketch]) {
  sent = (earlier + [mistake] + later).map(it => it.play())
  right = agreed_book((earlier + [truth] + later).map(it => it.play()))
  var book = agreed_book(sent)
  id = 2 * earlier.size + 1
  wanted = plays(small_game(), right)
  decide(edit book, correcting(id, truth.play())) catch refusal {
    expect refusal is :impossible_substitution
      and wanted.any(it => it.id == id and not it.is_applied)
    return
  }

  expect scoreboard(small_game(), book) == scoreboard(small_game(), right)
  is_mended_foul = mistake.move is :fouls and truth.move is :fouls and mistake != truth
  judged_afresh = if is_mended_foul { none } else { some(id) }
  expect plays(small_game(), book) == with_history(wanted, sent, judged_afresh)
}

// Whether this was a bonus foul, going by the plays that had been sent by then.
fn is_called_in_bonus(sent: [Play], play: Play) -> Bool {
  ahead = sent.filter(it => it.clock >= play.clock - 5)
  play.action is :foul(_) and model.team_fouls(ahead, play.team, play.period) >= 2
}

// Two flags say that a bonus has changed, so they rightly depend on how the record came about. This
// gives a clean game the ones that it should have if `sent` was played and one play was corrected.
fn with_history(clean: [PlayView], sent: [Play], judged_afresh: Int?) -> List<PlayView> {
  changed = clean.filter(
    it => it.id != judged_afresh
      and it.earns_free_throws != is_called_in_bonus(sent[..it.id / 2], sent[it.id / 2])
  )

  clean.map(view => {
    var flags = view.flags.filter(it => it is not (:bonus_gained | :bonus_lost))
    cause = model.foul_for(view.play, clean.map(it => it.play)).map(at => clean[at].id)
    for foul in changed {
      if foul.id == view.id {
        flags.push(if foul.earns_free_throws { :bonus_gained } else { :bonus_lost })
      } else if not foul.earns_free_throws and cause == foul.id {
        flags.push(:bonus_lost)
      }
    }

    PlayView { ..view, flags }
  })
}
