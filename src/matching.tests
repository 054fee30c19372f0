// A scorer's entry joins an official play, pairs off with the other scorer's, or waits.
import tasks
import server/scenarios { Reply }
import ./gym { Gym, enroll, league, open_gym, with_key }
import ./main { with_server }
import ./model
import ./samples {
  accepting, adding, basket, book_of, by_away, correcting, decide, dismissing, foul, in_period,
  lineup_change, send, small_game, substitution,
}
import ./sketches { Drift, Sketch, in_game_order, interleaved }

// ## In the book

test "entries that agree become one play, at the lead scorer's time" {
  var book = Book()
  reports = [(Seat.lead, basket(500, "1")), (Seat.second, basket(each(495, 500, 505), "1"))]
  for (seat, play) in each(reports, [reports[1], reports[0]]) { send(edit book, seat, [play]) }
  expect book.plays() == [basket(500, "1")] and book.waiting.is_empty()
}

test "entries that differ in anything else both wait" {
  other = each(
    basket(494, "1"),
    basket(506, "1"),
    basket(500, "2"),
    basket(500, "1", 3),
    by_away(basket(500, "1")),
    in_period(2, basket(500, "1")),
    foul(500, "1"),
  )

  book = book_of([basket(500, "1")], [other])
  expect book.record.is_empty() and book.waiting.size == 2
}

test "a scorer can't agree with themselves, or confirm a play twice" {
  shot = basket(500, "1", 1)
  expect book_of([shot, shot], []).record.is_empty()
  expect book_of([shot, shot], [shot, shot]).plays() == [shot, shot]

  book = book_of([shot], [shot, shot])
  expect book.plays() == [shot] and book.waiting.size == 1
}

test "two like plays close together pair off in order" {
  book = book_of([basket(300, "1"), basket(296, "1")], [basket(297, "1"), basket(293, "1")])
  expect book.record.size == 2 and book.waiting.is_empty()
}

test "a late report of an accepted play doesn't count again" {
  var book = book_of([basket(500, "1")], [])
  decide(edit book, accepting(1))
  send(edit book, :second, [basket(497, "1")])
  expect book.plays() == [basket(500, "1")] and book.waiting.is_empty()
}

test "a late report neither repeats a corrected play nor undoes the correction" {
  var book = book_of([basket(500, "1")], [])
  decide(edit book, accepting(1))
  decide(edit book, correcting(1, basket(500, "2")))
  send(edit book, :second, [basket(500, each("1", "2"))])
  expect book.plays() == [basket(500, "2")] and book.waiting.is_empty()
}

test "a dismissed entry no longer matches" {
  var book = book_of([basket(500, "1")], [])
  decide(edit book, dismissing(1))
  send(edit book, :second, [basket(500, "1")])
  expect book.record.is_empty() and book.waiting.size == 1
}

test "an entry has to name players on the roster" {
  var book = Book()
  play = each(basket(9, "8"), foul(9, "01"), substitution(9, "1", "8"), substitution(9, "8", "6"))
  expect book.enter(small_game(), :lead, play) fails :not_on_roster
}

test "one scorer can't use up the other's entries" {
  var book = book_of(List.filled(max_entries_per_scorer, foul(9, "1")), [foul(9, "1")])
  expect book.enter(small_game(), :lead, foul(9, "1")) fails :too_many_entries
  send(edit book, :second, [foul(9, "1")])
  expect book.record.size == 2
}

test "a dismissed entry still counts toward its scorer's limit" {
  var book = book_of(List.filled(1_000, foul(9, "1")), [])
  decide(edit book, dismissing(1))
  expect book.enter(small_game(), :lead, foul(9, "1")) fails :too_many_entries
}

test "each part counts toward its scorer's limit" {
  var book = book_of(List.filled(998, foul(9, "1")), [])
  decide(edit book, adding(lineup_change(300, [4, 5], [6, 7])))
  send(edit book, :lead, [substitution(300, "4", "6"), substitution(300, "5", "7")])
  expect book.record[0].entries.size == 2
  expect book.enter(small_game(), :lead, foul(9, "1")) fails :too_many_entries
}

// ## Through the server

test "a basket counts once both scorers have sent it" with scenarios {
  with_server(() => {
    gym = open_gym()
    sent =
      `{"period":1,"clock":540,"team":"home","action":{"type":"basket","player":"4","points":3}}`
    expect gym.lee.post("{gym.path}/entries", sent).text_at("status") == "waiting"
    expect gym.read("scoreboard").int_at("home.points") == 0
    expect gym.send(gym.sam, basket(538, "4", 3)).text_at("status") == "recorded"

    board = gym.read("scoreboard")
    expect (board.int_at("home.points"), board.int_at("home.players.3.points")) == (3, 3)
    expect (board.int_at("away.points"), board.int_at("waiting_entries")) == (0, 0)
    expect gym.read("plays").json_at("plays.0.play") == sent
    expect gym.read("entries").int_at("entries.1.play_id") == 1
  })
}

test "only the game's own scorers send entries, and only ones that make sense" with scenarios {
  with_server(() => {
    gym = open_gym()
    for outsider in [gym.coach, gym.rita, league(), enroll("otto", "scorer")] {
      expect gym.send(outsider, foul(9, "1")).status() == 403
    }

    expect gym.send(gym.lee, by_away(foul(9, "1"))).text_at("error") == "not_on_roster"
    for (play, right, wrong) in [
      (basket(9, "1"), `"points":2`, `"points":4`),
      (foul(9, "1"), `"clock":9`, `"clock":-1`),
      (foul(9, "1"), `"period":1`, `"period":0`),
      (substitution(9, "1", "6"), `"6"`, `"1"`),
    ] {
      body = json.encode(play).replace(right, wrong)
      expect gym.lee.post("{gym.path}/entries", body).status() == 400
    }

    expect gym.read("entries").int_at("entries.size") == 0
  })
}

// Each scorer sends two free throws, all at the same time.
fn Gym.send_free_throws(self) -> List<Reply> {
  tasks.map_index(4, i => {
    scorer = if i % 2 == 0 { @lee } else { @sam }
    @send(with_key(scorer, "shot-{i}"), basket(300, "1", 1))
  })
}

test "whatever fails, an acknowledged entry is kept, and a retry doesn't count twice"
    with scenarios {
  set_time_limit(5m)
  with_server(() => {
    gym = open_gym()
    replies = simulate(() => gym.send_free_throws())
    expect gym.read("entries").int_at("entries.size") >= replies.count(it => it.end is :status(201))
    expect gym.send_free_throws().all(reply => reply.status() == 201)
    board = gym.read("scoreboard")
    expect (board.int_at("home.points"), board.int_at("waiting_entries")) == (2, 0)
  })
}

// ## In generated games

fn drifted(play: Play, drift: Drift) -> Play { Play { ..play, clock: play.clock + drift } }

test "however two scorers' reports interleave, no play is lost or counts twice" (
  reports: List<(Sketch, Drift)>,
  turns: List<Seat>,
) {
  played = reports.map(it => it.0.play())
  by_second = reports.map(((sketch, drift)) => drifted(sketch.play(), drift))
  book = interleaved(small_game(), played, by_second, turns)
  expect book.plays().filter(it => model.moves(it) is none)
    == in_game_order(played).filter(it => model.moves(it) is none)

  // Substitutions that are sent out of order may be left for the referee.
  expect book.waiting.all(it => model.moves(it.play) is not none)
  for seat in Seat.all {
    held = book.waiting.filter(it => it.seat == seat).map(it => it.play)
    expect (book.plays() + held).flat_map(it => model.named(it)).sorted()
      == played.flat_map(it => model.named(it)).sorted()
  }
}

test "however two scorers' reports interleave, each play counts once if they're sent in order" (
  sketches: List<Sketch>,
  drift: Drift,
  turns: List<Seat>,
) {
  played = in_game_order(sketches.map(it => it.play()))
  book = interleaved(small_game(), played, played.map(it => drifted(it, drift)), turns)
  expect book.plays() == played and book.waiting.is_empty()
}
