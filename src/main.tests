// Tests of the server as a whole. A scene runs it on a simulated network, disk and clock.
import server/access_test { Customer }
import server/request_search
import server/scenarios
import ./gym { Gym, enroll, league, new_game }
import ./samples { accepting, basket, by_away, correcting, foul, lineup_change, substitution }

with scenarios

pub const league_secret = "the-league-token-for-tests"

pub fn with_server(scene: fn()) {
  scenarios.run(main, settings: ["LEAGUE_TOKEN={league_secret}"], scene)
}

// A game under way, with a crew and a coach of its own.
fn set_up_game(name: Str) -> Customer {
  // The tests copy these requests, and would otherwise revoke a token that they go on to use.
  _ = enroll("{name}-spare", "coach")
  _ = league().post("/people/{name}-spare/token", "")
  _ = league().delete("/people/{name}-spare/token")

  (lee, sam) = (enroll("{name}-lee", "scorer"), enroll("{name}-sam", "scorer"))
  (rita, coach) = (enroll("{name}-rita", "referee"), enroll("{name}-cal", "coach"))
  var game = new_game.replace("Hawks", "{name} Hawks")
  for person in ["lee", "sam", "rita"] {
    game = game.replace(`"` + person, `"` + "{name}-{person}")
  }

  gym = Gym { path: "/games/{league().post("/games", game).text_at("id")}", lee, sam, rita, coach }

  // The access test varies the first entry, and can't make up a substitution's two players. So
  // it only tries one of the two forms as an entry.
  first = gym.agree(substitution(550, "1", "6"))
  _ = gym.agree(foul(500, "2"))
  _ = gym.agree(by_away(foul(300, "11")))
  for scorer in [lee, lee] { _ = gym.send(scorer, basket(400, "6")) }
  _ = gym.send(sam, basket(400, "2"))
  change = lineup_change(550, [2, 3], [0, 6])
  expect gym.send(lee, change).status() == 201
  expect gym.withdraw(lee, gym.send(lee, foul(100, "3")).int_at("id")).status() == 201
  expect gym.rule(accepting(7, over: 9)).status() == 201
  for play in [foul(500, "2"), by_away(basket(500, "12")), change, substitution(550, "2", "0")] {
    expect gym.rule(correcting(first, play)).status() == 201
  }

  Customer {
    people: [rita, lee, sam, coach],
    staff: [league()],
    staff_only: ["/people/*", "POST /games"],
    refused: [
      (coach, "POST PUT PATCH DELETE /*"),
      (lee, "POST /games/:id/rulings"),
      (sam, "POST /games/:id/rulings"),
      (rita, "POST /games/:id/entries"),
      (rita, "POST /games/:id/withdrawals"),
    ],
  }
}

// Everyone in the league may read every game.
test "no route lets a coach write, or a crew write in another's game" {
  set_time_limit(5m)
  access_test.run(with_server, set_up_game, [:shared("GET /games/*")])
}

test "no sequence of requests breaks a rule" (seed: request_search.Seed) {
  set_time_limit(5m)
  request_search.run(with_server, seed, set_up_game)
}
