// The referee settles disputes. corrections.tests has what a ruling does to the plays after it.
import tasks
import server/scenarios
import ./gym { enroll, expect_refused, league, league_game, open_gym, with_key }
import ./main { with_server }
import ./model
import ./samples {
  accepting, adding, basket, book_of, by_away, correcting, decide, dismissing, foul, send, striking,
  substitution,
}
import ./twins { Step, game_under_way }
import ./views

// ## In the book

test "accepting one side of a conflict settles both" {
  var book = book_of([basket(500, "1")], [basket(500, "2")])
  decide(edit book, accepting(2, over: 1))
  expect book.plays() == [basket(500, "2")] and book.waiting.is_empty()
  expect decide(edit book, accepting(each(1, 2))) fails :not_waiting
}

test "a play that the referee adds counts once, whenever the scorers report it" {
  shot = basket(500, "1")
  var book = book_of(each(List<Play>(), [shot]), [])
  is_lead_late = book.waiting.is_empty()
  decide(edit book, adding(shot))
  if is_lead_late { send(edit book, :lead, [shot]) }
  send(edit book, :second, [shot])
  expect book.plays() == [shot] and book.waiting.is_empty()
}

test "a struck play's entries are dismissed" {
  var book = book_of([foul(300, "1")], [foul(300, "1")])
  decide(edit book, striking(1))
  expect book.record.is_empty() and book.waiting.is_empty() and book.dismissed.size == 2
}

test "a refused ruling changes nothing" {
  (ruling, refusal) = each(
    (accepting(9), Refusal.not_waiting),
    (accepting(2, over: 2), Refusal.not_waiting),
    (accepting(2, over: 3), Refusal.same_scorer),
    (accepting(2, before: 1), Refusal.not_simultaneous),
    (accepting(3), Refusal.impossible_substitution),
    (adding(foul(9, "99")), Refusal.not_on_roster),
    (correcting(1, foul(9, "99")), Refusal.not_on_roster),
    (correcting(1, substitution(9, "1", "2")), Refusal.impossible_substitution),
    (correcting(2, foul(9, "1")), Refusal.no_such_play),
    (striking(2), Refusal.no_such_play),
  )

  before = book_of([foul(500, "1"), foul(400, "2"), substitution(300, "6", "7")], [foul(500, "1")])
  var book = copy before
  expect decide(edit book, ruling) fails e and e == refusal
  expect book == before
}

// ## Through the server

test "only the game's referee settles disputes, and each ruling is logged" with scenarios {
  with_server(() => {
    gym = open_gym()
    _ = gym.send(gym.lee, basket(500, "1", 2))
    _ = gym.send(gym.sam, basket(500, "1", 3))
    _ = gym.send(gym.sam, foul(450, "2"))
    accept = `{"type":"accept","entry":2,"over":1}`
    for outsider in [gym.coach, gym.lee, league(), enroll("otto", "referee")] {
      expect outsider.post("{gym.path}/rulings", accept).status() == 403
    }

    expect_refused(gym.rule(accepting(2, over: 3)), :same_scorer)
    expect gym.rule_by_json(accept).int_at("play_id") == 2
    expect gym.rule(dismissing(3)).status() == 201
    expect gym.read("scoreboard").int_at("home.points") == 3
    expect gym.read("disputes").int_at("disputes.size") == 0
    expect gym.read("entries").text_at("entries.2.status") == "dismissed"
    expect gym.read("rulings").json_at("rulings.0.ruling") == accept
  })
}

// The other tests encode a Ruling, so they wouldn't notice if its JSON changed.
test "each ruling is read and logged in the form that README.md gives" with scenarios {
  play = json.encode(foul(300, "3"))
  (body, ruling) = each(
    (`{"type":"accept","entry":3}`, accepting(3)),
    (`{"type":"accept","entry":3,"over":4,"before":1}`, accepting(3, over: 4, before: 1)),
    (`{"type":"dismiss","entry":3}`, dismissing(3)),
    (`{"type":"add","play":PLAY}`, adding(foul(300, "3"))),
    (`{"type":"add","play":PLAY,"over":[3,4],"before":1}`, adding(foul(300, "3"), [3, 4], 1)),
    (`{"type":"correct","id":1,"play":PLAY}`, correcting(1, foul(300, "3"))),
    (`{"type":"strike","id":1}`, striking(1)),
  )

  sent = body.replace("PLAY", play)
  expect json.decode<Ruling>(sent) == ruling
  with_server(() => {
    gym = open_gym()
    _ = gym.agree(basket(300, "1"))
    _ = gym.send(gym.lee, foul(300, "1"))
    _ = gym.send(gym.sam, foul(300, "2"))
    expect gym.rule_by_json(sent).status() == 201
    expect gym.read("rulings").json_at("rulings.0.ruling") == sent
  })
}

test "a ruling's reply lists a play with several flags, and the log has the ruling's time"
    with scenarios {
  with_server(() => {
    gym = open_gym()
    id = gym.agree(basket(500, "6", 1))
    sent_at = Clock.now()
    expect gym.rule(correcting(id, basket(400, "6", 1))).json_at("flagged") == "[{id}]"
    expect gym.read("plays").json_at("plays.0.flags") == `["not_on_court","no_foul"]`
    logged = json.decode<LoggedRuling>(gym.read("rulings").json_at("rulings.0"))
    expect sent_at.ms() <= logged.at.ms() <= Clock.now().ms()
    expect gym.coach.get("/games/unknown/rulings").status() == 404
  })
}

test "a second free throw counts after the first was added over two wrong entries" with scenarios {
  with_server(() => {
    gym = open_gym(league_game)
    _ = gym.send(gym.lee, basket(300, "2", 1))
    _ = gym.send(gym.sam, basket(300, "3", 1))
    expect gym.rule(adding(basket(300, "4", 1), over: [1, 2])).int_at("play_id") == 3
    expect gym.read("plays").json_at("plays.0.entries") == "[1,2]"
    expect gym.read("scoreboard").int_at("waiting_entries") == 0

    expect gym.agree(basket(300, "4", 1)) == 4
    board = gym.read("scoreboard")
    expect (board.int_at("home.points"), board.int_at("home.players.3.points")) == (2, 2)
    expect board.int_at("waiting_entries") == 0
  })
}

test "adding a missed second free throw takes in a first that's waiting" with scenarios {
  with_server(() => {
    gym = open_gym(league_game)
    shot = basket(300, "4", 1)
    _ = gym.agree(by_away(foul(300, "1")))
    _ = gym.send(gym.lee, shot)
    first = gym.rule(adding(shot))
    expect first.int_at("play_id") == 4 and first.json_at("may_repeat") == "[]"
    expect gym.plays().map(it => (it.id, it.entries)) == [(1, [1, 2]), (4, [3])]
    expect gym.read("scoreboard").int_at("home.points") == 1 and gym.waiting() == 0

    second = gym.rule(adding(shot))
    expect second.int_at("play_id") == 5 and second.json_at("may_repeat") == "[4]"
    expect gym.read("scoreboard").int_at("home.points") == 2
  })
}

test "a play is only added over waiting entries, and one from each scorer" with scenarios {
  with_server(() => {
    gym = open_gym(league_game)
    for player in ["2", "3"] { _ = gym.send(gym.lee, basket(300, player, 1)) }
    shot = basket(300, "4", 1)
    expect_refused(gym.rule(adding(shot, over: [1, 2])), :same_scorer)
    expect_refused(gym.rule(adding(shot, over: [1, 9])), :not_waiting)
    expect_refused(gym.rule(adding(shot, over: [1, 1])), :not_waiting)
    expect_refused(gym.rule(adding(shot, over: [1, 2, 9])), :not_waiting)

    board = gym.read("scoreboard")
    expect (board.int_at("home.points"), board.int_at("waiting_entries")) == (0, 2)
    expect gym.read("rulings").int_at("rulings.size") == 0
  })
}

test "a play counts once when the referee accepts it just as the second scorer reports it"
    with scenarios {
  with_server(() => {
    gym = open_gym()
    _ = gym.send(gym.lee, basket(500, "1"))
    _ = simulate(only: [], () => tasks.map_index(3, i => {
      if i == 0 { gym.send(gym.sam, basket(500, "1")) } else { gym.rule(accepting(1)) }
    }))

    board = gym.read("scoreboard")
    expect (board.int_at("home.points"), board.int_at("waiting_entries")) == (2, 0)
  })
}

test "whatever fails, an acknowledged correction is kept, and is logged once" with scenarios {
  set_time_limit(5m)
  with_server(() => {
    var gym = open_gym()
    gym.rita = with_key(gym.rita, "three")
    id = gym.agree(basket(500, "1", 2))
    reply = simulate(() => gym.rule(correcting(id, basket(500, "1", 3))))
    points = gym.read("scoreboard").int_at("home.points")
    expect points == 2 + gym.read("rulings").int_at("rulings.size")
    if reply.end is :status(201) { expect points == 3 }

    expect gym.rule(correcting(id, basket(500, "1", 3))).status() == 201
    expect gym.read("rulings").int_at("rulings.size") == 1
  })
}

// ## In generated games

test "an entry that's named in `over` belongs to that play, and its scorer has no other basket or foul there" (
  steps: List<Step>,
) {
  var twins = game_under_way(), owners = Map<Int, Int>()
  for step in steps {
    twins.take_step(step)
    match twins.last_ruling {
      some(:accept(accept)) => if accept.over is some(id) { owners[id] = accept.entry }
      some(:add(add)) => for id in add.over else [] { owners[id] = twins.book.last_id }
      some(:strike(strike)) => owners.retain((_, owner) => owner != strike.id)
      else => {}
    }

    shown = views.entries(twins.book)
    for id, owner in owners {
      seat = shown.first_where(it => it.id == id)?.seat
      own = shown.filter(it => it.play_id == owner and it.seat == seat)
      expect own.filter(it => it.id == id or model.moves(it.play) is none).map(it => it.id) == [id]
    }
  }
}
