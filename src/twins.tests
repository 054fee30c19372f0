// Plays generated games in the real book and in the plain one of model.tests, side by side.
// A step names any id, or else one of those that it could act on, which chance seldom hits.
import ./book { Book, LoggedRuling, Refusal, Ruling, Seat }
import ./disputes
import ./model { Model }
import ./play { Play }
import ./samples {
  accepting, adding, basket, by_away, correcting, dismissing, foul, small_game, striking,
}
import ./scorers
import ./setup { Side }
import ./sketches { Drift, Id, Sketch, in_game_order }
import ./views { PlayView, TeamBoard }

pub type Target = any_id(Id) | nth(Id)

pub fn Target.among(self, ids: [Int]) -> Int {
  match self {
    :any_id(id) => id
    :nth(n) => if ids.is_empty() { n } else { ids[n % ids.size] }
  }
}

pub type Targets = List<Target> where it.size <= 3

pub type Step =
  | enter(Seat, Sketch)
  | agree(Sketch)
  | echo(Seat, Id, Drift)  // A scorer reports what an earlier entry said.
  | withdraw(Seat, Target)
  | accept(Target, Target?, Target?)
  | dismiss(Target)
  | add(Sketch, Target?)
  | add_over(Sketch, Targets, Target?)
  | correct(Target, Sketch, Target?)
  | confirm(Target)  // The referee sends a play again, unchanged.
  | strike(Target)

// The real book and the model, which are given the same steps.
pub data Twins {
  book: Book = Book(),
  plain: Model = Model(),
  log: List<LoggedRuling> = [],
  last_ruling: Ruling? = none,
}

pub fn Twins.enter(edit self, seats: [Seat], play: Play) {
  for seat in seats {
    before = copy @book
    id = @book.enter(small_game(), seat, play)
    expect scorers.adds_own_entry(before, @book, seat)
    @plain.enter(seat, play)
    expect id == @plain.entries.last()?.id
  }
}

// A refused ruling is a step like any other, and both have to refuse it for the same reason.
fn Twins.rule(edit self, ruling: Ruling) {
  var refused: Refusal? = none, wanted: Refusal? = none
  {
    play_id = @book.rule(small_game(), ruling)
    @log.push(LoggedRuling { at: Moment.epoch(), ruling, play_id })
  } catch refusal {
    refused = refusal
  }

  { @plain = @plain.ruled(ruling) } catch refusal { wanted = refusal }
  expect refused == wanted
  if refused is none { @last_ruling = ruling }
}

fn Twins.withdraw(edit self, seat: Seat, id: Int) {
  before = copy @book
  var refused: Refusal? = none, wanted: Refusal? = none
  @book.withdraw(seat, id) catch refusal { refused = refusal }
  @plain.withdraw(seat, id) catch refusal { wanted = refusal }
  expect refused == wanted
  if refused is none { expect scorers.withdraws_own_entry(before, @book, seat) }
}

pub fn Twins.take_step(edit self, step: Step) {
  @last_ruling = none
  (waiting, official) = (@book.waiting.map(it => it.id), @book.record.map(it => it.id))
  match step {
    :enter(seat, sketch) => @enter([seat], sketch.play())
    :agree(sketch) => @enter(Seat.all, sketch.play())
    :echo(seat, n, drift) => if @plain.entries.last_items(n).first() is some(earlier) {
      @enter([seat], Play { ..earlier.play, clock: (earlier.play.clock + drift).clamp(0, 3600) })
    }
    :withdraw(seat, entry) => {
      recent = @plain.entries.filter(it => it.seat == seat).last_items(4).map(it => it.id)
      @withdraw(seat, entry.among(recent))
    }
    :accept(entry, over, before) => @rule(
      accepting(
        entry.among(waiting),
        over: over.map(it => it.among(waiting)),
        before: before.map(it => it.among(official)),
      )
    )
    :dismiss(entry) => @rule(dismissing(entry.among(waiting)))
    :add(sketch, before) =>
      @rule(adding(sketch.play(), before: before.map(it => it.among(official))))
    :add_over(sketch, over, before) => @rule(
      adding(
        sketch.play(),
        over: over.map(it => it.among(waiting)),
        before: before.map(it => it.among(official)),
      )
    )
    :correct(id, sketch, before) => @rule(
      correcting(id.among(official), sketch.play(), before: before.map(it => it.among(official)))
    )
    :confirm(target) => if @book.record.first_where(it => it.id == target.among(official))
        is some(it) {
      @rule(correcting(it.id, it.play))
    }
    :strike(id) => @rule(striking(id.among(official)))
  }
}

// Generated steps seldom reach the bonus by themselves. Here one team is in it, the other is a foul
// short, and a foul by each is waiting.
pub fn game_under_way() -> Twins {
  var twins = Twins {}
  for play in [
    foul(300, "4"),
    foul(296, "5"),
    by_away(foul(296, "5")),
    foul(292, "4"),
    by_away(basket(292, "4", 1)),
    by_away(foul(288, "4")),
  ] {
    twins.enter(Seat.all, play)
  }

  twins.enter([:lead], foul(288, "5"))
  twins.enter([:second], by_away(foul(300, "4")))
  twins
}

pub fn expect_same_throughout(take twins: Twins, steps: [Step]) {
  for step in steps {
    twins.take_step(step)
    expect views.entries(twins.book) == twins.plain.entries
    expect views.plays(small_game(), twins.book)
        .map(it => PlayView { ..it, entries: it.entries.sorted() })
      == twins.plain.plays()
  }

  expect_consistent(twins.book)
}

fn expect_consistent(book: Book) {
  shown = views.plays(small_game(), book)
  official = shown.map(it => it.play)
  board = views.scoreboard(small_game(), book)
  expect official == in_game_order(official)
  expect_like_model(board.home, official, :home, :away)
  expect_like_model(board.away, official, :away, :home)

  // Ids are never shared, and each waiting entry is in one dispute.
  expect Set.of(shown.map(it => it.id)).size == shown.size
  expect Set.of(views.entries(book).map(it => it.id)).size == views.entries(book).size
  groups = disputes.list(book).map(dispute => dispute.entries.map(it => it.id))
  expect groups.flat_map(ids => ids).sorted()
    == views.entries(book).filter(it => it.status is :waiting).map(it => it.id)

  // The oldest come first.
  expect groups.is_sorted() and groups.all(ids => ids.is_sorted())
}

fn expect_like_model(board: TeamBoard, plays: [Play], side: Side, other: Side) {
  expect board.players.map(it => it.number) == ["1", "2", "3", "4", "5", "6", "7"]
  for line in board.players {
    expect line.points == plays.sum(play => {
      if play.team == side and play.action is :basket(shot) and shot.player == line.number {
        Int(shot.points)
      } else {
        0
      }
    })

    expect line.fouls == model.fouls(plays, side, line.number)
    expect line.fouled_out == (line.fouls >= 2)
    expect board.must_leave.has(line.number)
      == (line.fouled_out and board.on_court.has(line.number))
  }

  expect Set.of(board.on_court) == model.court(plays, side)
  expect board.periods.size == (plays.map(it => Int(it.period)).max() else 1)
  expect board.periods.last()?.in_bonus == board.in_bonus
  for line in board.periods {
    expect line.fouls == model.team_fouls(plays, side, line.period)
    expect line.in_bonus == (model.team_fouls(plays, other, line.period) >= 2)
  }
}

test "after any entries and rulings, what's shown agrees with a plain model" (steps: List<Step>) {
  for start in [Twins {}, game_under_way()] { expect_same_throughout(start, steps) }
}
