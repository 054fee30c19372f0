// Where a play goes in the record, and above all among the plays at the same time.
import server/scenarios
import ./gym { league_game, open_gym }
import ./main { with_server }
import ./samples {
  accepting, adding, basket, book_of, correcting, decide, foul, in_period, send, small_game,
  substitution,
}
import ./sketches { Drift, Id, Settling, Tick, in_game_order }

// ## In the book

test "the record is in game order, and then in the lead scorer's" {
  (early, late) = (basket(590, "1"), in_period(2, basket(599, "1")))
  (whistle, change) = (foul(300, "2"), substitution(300, "2", "6"))
  book = book_of([late, whistle, change, early], [change, early, late, whistle])
  expect book.plays() == [early, whistle, change, late]
}

test "the referee can order plays at the same time" {
  var book = book_of([substitution(300, "2", "6")], [substitution(300, "2", "6"), foul(300, "2")])
  decide(edit book, accepting(3, before: 1))
  expect book.plays() == [foul(300, "2"), substitution(300, "2", "6")]
}

test "a play that the referee slips in doesn't upset the order of two substitutions" {
  (off, back_on) = (substitution(300, "1", "6"), substitution(300, "2", "1"))
  var book = book_of([off, back_on], [off])
  decide(edit book, adding(foul(300, "1"), before: 1))
  if each(true, false) {
    send(edit book, :second, [back_on])
  } else {
    decide(edit book, accepting(2))
  }

  expect book.plays() == [foul(300, "1"), off, back_on]
}

test "a play that the referee moves later doesn't take another along" {
  sent = [foul(300, "1"), foul(300, "2"), foul(300, "3"), foul(300, "4")]
  var book = book_of(sent, [sent[0], sent[2], sent[3]])
  decide(edit book, correcting(1, sent[0], before: 4))
  send(edit book, :second, [sent[1]])
  expect book.record.map(it => it.id) == [2, 3, 1, 4]
}

test "a play that's added over the lead's entry takes its turn, at the referee's time" {
  change = substitution(300, "5", "6")
  var book = book_of([foul(200, "4"), change], [change, foul(200, "3")])
  (over, ids) =
    each(([1, 4][..], [5, 2]), ([4, 1][..], [5, 2]), ([1][..], [5, 2]), ([4][..], [2, 5]))
  decide(edit book, adding(foul(300, "5"), over: copy over))
  expect book.record.map(it => it.id) == ids and book.record.all(it => it.play.clock == 300)
}

test "a play keeps the lead's turn when others come later, and when its time is corrected" {
  change = substitution(300, "5", "6")
  var book = book_of([foul(300, "4"), change], [foul(298, "5")])
  decide(edit book, accepting(3, over: 1))
  send(edit book, :second, [change])
  expect book.record.map(it => it.id) == [3, 2]
  for clock in [200, 300] { decide(edit book, correcting(3, foul(clock, "5"))) }
  expect book.record.map(it => it.id) == [3, 2]
}

test "`before` overrides the lead's turn, at the lead's time" {
  var book = book_of([foul(300, "1"), foul(300, "2")], [foul(300, "1"), foul(298, "3")])
  decide(edit book, accepting(4, over: 2, before: 1))
  expect book.plays() == [foul(300, "3"), foul(300, "1")]
}

test "an entry that's accepted over the lead's in another period keeps its own time and turn" {
  change = substitution(300, "5", "6")
  var book = book_of([in_period(2, foul(300, "5")), change], [change, foul(300, "5")])
  decide(edit book, accepting(4, over: 1))
  expect book.plays() == [change, foul(300, "5")]
}

test "a corrected play only moves if its time changes" {
  var book = book_of([foul(300, "1")], [foul(300, "1"), foul(300, "2")])
  decide(edit book, accepting(3, before: 1))
  decide(edit book, correcting(3, foul(300, "3")))
  expect book.plays() == [foul(300, "3"), foul(300, "1")]
  decide(edit book, correcting(3, foul(299, "3")))
  expect book.plays() == [foul(300, "1"), foul(299, "3")]
}

// ## Through the server

test "a foul that's accepted over the lead's takes its time and turn, if the clocks agree"
    with scenarios {
  with_server(() => {
    gym = open_gym(league_game)
    clock = each(298, 295, 305, 294)
    for play in [foul(300, "4"), substitution(300, "5", "6")] { _ = gym.send(gym.lee, play) }
    for play in [foul(clock, "5"), substitution(298, "5", "6")] { _ = gym.send(gym.sam, play) }
    flagged = gym.rule(accepting(3, over: 1)).json_at("flagged")

    shown = gym.read("plays")
    ids = [shown.int_at("plays.0.id"), shown.int_at("plays.1.id")]
    if clock == 294 {
      expect ids == [2, 3] and shown.json_at("plays.1.play") == json.encode(foul(294, "5"))
      expect flagged == "[3]" and shown.json_at("plays.1.flags") == `["not_on_court"]`
    } else {
      expect ids == [3, 2] and shown.json_at("plays.0.play") == json.encode(foul(300, "5"))
      expect flagged == "[]"
    }
  })
}

test "an entry that the lead sends again loses its turn, until the referee moves it"
    with scenarios {
  with_server(() => {
    gym = open_gym(league_game)
    (whistle, change) = (foul(300, "4"), substitution(300, "4", "6"))
    gym.send_all(gym.lee, [foul(300, "3"), change])
    gym.send_all(gym.sam, [whistle, change])
    _ = gym.withdraw(gym.lee, 1)
    _ = gym.send(gym.lee, whistle)
    expect gym.plays().map(it => it.id) == [2, 5] and gym.flags() == [(5, `["not_on_court"]`)]

    expect gym.rule(correcting(5, whistle, before: 2)).json_at("flagged") == "[]"
    expect gym.plays().map(it => it.id) == [5, 2]
  })
}

// ## In generated games

data Report { tick: Tick, drift: Drift, settling: Settling, settled_at: Id }

// Each play has a player of its own, as does each wrong report, so no entries pair by chance.
test "however disputes over who did it are settled, the plays stay in the lead scorer's order" (
  reports: List<Report>,
) {
  var setup = small_game(), book = Book(), played = List<Play>(), rulings = List<(Id, Ruling)>()
  setup.home.bench = List.filled_by(90, n => "{n + 10}")
  for n, report in reports.first_items(30) {
    clock = 300 - report.tick % 2 * 4
    (right, settling) = ("{n + 10}", report.settling)
    by_lead = if settling is :agreed | :lead_wins { right } else { "{n + 40}" }
    by_second = if settling is :agreed | :second_wins { right } else { "{n + 70}" }
    lead = book.enter(setup, :lead, foul(clock, by_lead))
    second = book.enter(setup, :second, foul(clock + report.drift, by_second))
    play = foul(clock, right)
    played.push(play)
    rulings.push(
      (
        report.settled_at,
        match settling {
          :agreed => continue
          :lead_wins => accepting(lead, over: second)
          :second_wins => accepting(second, over: lead)
          :added => adding(play, over: [second, lead])
        },
      )
    )
  }

  for (_, ruling) in rulings.sorted_by(it => it.0) { _ = book.rule(setup, ruling) }
  expect book.plays() == in_game_order(played)
}
