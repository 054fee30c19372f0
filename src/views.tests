// Generated games, checked against a plain model and against the same game played without mistakes.
import ./book { Accept, Add, Correct, Dismiss, Ruling, Strike }
import ./disputes
import ./samples { small_game }
import ./setup { Side }

// There are few players and few times, so that plays often collide and limits are reached.
type Player = Int where 4 <= it <= 7
type Tick = Int where 0 <= it <= 7
type Shot = Int where 1 <= it <= 3
type Move = scores(Shot) | fouls | leaves_for(Player)
data Sketch { tick: Tick, team: Side, player: Player, move: Move }

fn Sketch.play(self) -> Play {
  (clock, player) = (300 - @tick % 4 * 4, "{@player}")
  play = match @move {
    :scores(points) => samples.basket(clock, player, points)
    :fouls => samples.foul(clock, player)
    :leaves_for(other) =>
      samples.substitution(clock, player, if other == @player { "1" } else { "{other}" })
  }

  Play { ..play, period: 1 + @tick / 4, team: @team }
}

fn in_game_order(plays: [Play]) -> List<Play> {
  plays.sorted_by(play => (play.period, -play.clock))
}

fn agreed_book(plays: [Play]) -> Book {
  var book = Book()
  for play in plays {
    for seat in Seat.all { _ = book.enter(small_game(), seat, play) }
  }

  book
}

fn model_fouls(plays: [Play], side: Side, player: Str) -> Int {
  plays.count(
    play => play.team == side and play.action is :foul(foul) and foul.player[..] == player
  )
}

fn model_team_fouls(plays: [Play], side: Side, period: Int) -> Int {
  plays.count(play => play.team == side and play.period == period and play.action is :foul(_))
}

fn model_court(plays: [Play], side: Side) -> Set<Jersey> {
  var court = Set.of(small_game().team(side).starters)
  for at, play in plays {
    :substitution(change) = play.action else continue
    if play.team == side
        and court.has(change.leaving)
        and not court.has(change.entering)
        and model_fouls(plays[..at], side, change.entering) < 2 {
      _ = court.swap_remove(change.leaving)
      court.add(change.entering)
    }
  }

  court
}

fn expect_like_model(board: TeamBoard, plays: [Play], side: Side, other: Side) {
  expect board.players.map(it => it.number) == ["1", "2", "3", "4", "5", "6", "7"]
  for line in board.players {
    expect line.points == plays.sum(play => {
      if play.team == side and play.action is :basket(shot) and shot.player == line.number {
        Int(shot.points)
      } else {
        0
      }
    })

    expect line.fouls == model_fouls(plays, side, line.number)
    expect line.fouled_out == (line.fouls >= 2)
    expect board.must_leave.has(line.number)
      == (line.fouled_out and board.on_court.has(line.number))
  }

  expect Set.of(board.on_court) == model_court(plays, side)
  expect board.periods.size == (plays.map(it => Int(it.period)).max() else 1)
  expect board.periods.last()?.in_bonus == board.in_bonus
  for line in board.periods {
    expect line.fouls == model_team_fouls(plays, side, line.period)
    expect line.in_bonus == (model_team_fouls(plays, other, line.period) >= 2)
  }
}

type Id = Int where 1 <= it <= 8

type Step =
  | enter(Seat, Sketch)
  | agree(Sketch)
  | accept(Id, Id?, Id?)
  | dismiss(Id)
  | add(Sketch, Id?)
  | correct(Id, Sketch, Id?)
  | strike(Id)

fn take_step(edit book: Book, step: Step) {
  ruling: Ruling = match step {
    :enter(seat, sketch) => {
      _ = book.enter(small_game(), seat, sketch.play())
      return
    }
    :agree(sketch) => {
      for seat in Seat.all { _ = book.enter(small_game(), seat, sketch.play()) }
      return
    }
    :accept(entry, over, before) => :accept(Accept { entry, over, before })
    :dismiss(entry) => :dismiss(Dismiss { entry })
    :add(sketch, before) => :add(Add { play: sketch.play(), before })
    :correct(id, sketch, before) => :correct(Correct { id, play: sketch.play(), before })
    :strike(id) => :strike(Strike { id })
  }

  _ = book.rule(small_game(), ruling) catch _ {}  // A refused ruling is a step like any other.
}

test "after any entries and rulings, what's shown agrees with a plain model" (steps: List<Step>) {
  var book = Book()
  for step in steps { take_step(edit book, step) }

  shown = plays(small_game(), book)
  official = shown.map(it => it.play)
  board = scoreboard(small_game(), book)
  expect official == in_game_order(official)
  expect_like_model(board.home, official, :home, :away)
  expect_like_model(board.away, official, :away, :home)

  // Ids are never shared, and each waiting entry is in one dispute.
  expect Set.of(shown.map(it => it.id)).size == shown.size
  expect Set.of(entries(book).map(it => it.id)).size == entries(book).size
  disputed = disputes.list(book).flat_map(dispute => dispute.entries.map(it => it.id))
  expect disputed.sorted() == entries(book).filter(it => it.status is :waiting).map(it => it.id)
}

type Drift = Int where -5 <= it <= 5

test "however two scorers' reports interleave, each play counts once" (
  reports: List<(Sketch, Drift)>,
  turns: List<Seat>,
) {
  played = reports.map(it => it.0.play())
  var by_lead = played.reversed()
  var by_second = reports
    .map(((sketch, drift)) => Play { ..sketch.play(), clock: sketch.play().clock + drift })
    .reversed()
  var book = Book()
  for seat in turns + List.filled(played.size, Seat.second) + List.filled(played.size, Seat.lead) {
    next = if seat is :lead { by_lead.pop() } else { by_second.pop() }
    if next is some(play) { _ = book.enter(small_game(), seat, play) }
  }

  expect book.plays() == in_game_order(played) and book.waiting.is_empty()
}

test "a corrected game comes out as if it had been right all along" (
  earlier: List<Sketch>,
  mistake: Sketch,
  truth: Sketch,
  later: List<Sketch>,
) {
  right = agreed_book((earlier + [truth] + later).map(it => it.play()))
  var book = agreed_book((earlier + [mistake] + later).map(it => it.play()))
  id = 2 * earlier.size + 1
  wanted = plays(small_game(), right)
  _ = book.rule(
    small_game(),
    :correct(Correct { id, play: truth.play(), before: none }),
  ) catch refusal {
    expect refusal is :impossible_substitution
      and wanted.any(it => it.id == id and not it.is_applied)
    return
  }

  expect scoreboard(small_game(), book) == scoreboard(small_game(), right)
  expect without_history(plays(small_game(), book)) == without_history(wanted)
}

// Two flags say that a bonus has changed, so they rightly depend on how the record came about.
fn without_history(shown: [PlayView]) -> List<PlayView> {
  shown.map(view => PlayView {
    ..view,
    flags: view.flags.filter(it => it is not (:bonus_gained | :bonus_lost)),
  })
}
