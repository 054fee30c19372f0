// Tests of the server as a whole. A scene runs it on a simulated network, disk and clock.
import server/access_test { Customer }
import server/request_search
import server/scenarios { anonymous, main_host, run_command, start }
import ./gym { Gym, add_person, enroll, league, league_game, new_game, open_gym, with_key }
import ./samples { accepting, basket, by_away, correcting, foul, lineup_change, substitution }

with scenarios

pub const league_secret = "the-league-token-for-tests"

pub fn with_server(scene: fn()) {
  scenarios.run(main, settings: ["LEAGUE_TOKEN={league_secret}"], scene)
}

test "the server only starts with a league token of 16 bytes or more" {
  scenarios.run(main, autostart: false, settings: ["DATA=new_folder"], () => {
    refused = run_command(each("", "LEAGUE_TOKEN=123456789012345"))
    expect refused.exit_code == 2 and refused.stderr.contains("LEAGUE_TOKEN")
    expect not has_data_folder()

    start(["LEAGUE_TOKEN=1234567890123456"])
    expect anonymous().get("/healthz").status() == 200 and has_data_folder()
  })
}

fn has_data_folder() -> Bool {
  main_host().edit_disk(disk => disk.folders.has("new_folder"))
}

test "an idempotency key is its sender's in every game, and never shows a token again" {
  with_server(() => {
    gym = open_gym(league_game)
    other = gym.with_another_game(league_game)
    (lee, sam) = (with_key(gym.lee, "k"), with_key(gym.sam, "k"))
    expect gym.send(lee, basket(300, "4")).status() == 201
    reused = other.send(lee, basket(300, "4"))
    expect reused.status() == 409 and reused.text_at("error") == "key_reused"
    expect other.statuses().is_empty()

    agreed = gym.send(sam, basket(300, "4"))
    expect (agreed.status(), agreed.int_at("id"), agreed.int_at("play_id")) == (201, 2, 1)

    added = add_person(with_key(league(), "k"), "otto", "coach")
    again = add_person(with_key(league(), "k"), "otto", "coach")
    expect added.status() == 201 and again.status() == 409
    expect not again.contains(added.text_at("token")) and not again.body.contains(`"token":`)
  })
}

// A game under way, with a crew and a coach of its own.
fn set_up_game(name: Str) -> Customer {
  // The tests copy these requests, and would otherwise revoke a token that they go on to use.
  _ = enroll("{name}-spare", "coach")
  _ = league().post("/people/{name}-spare/token", "")
  _ = league().delete("/people/{name}-spare/token")

  (lee, sam) = (enroll("{name}-lee", "scorer"), enroll("{name}-sam", "scorer"))
  (rita, coach) = (enroll("{name}-rita", "referee"), enroll("{name}-cal", "coach"))
  var game = new_game.replace("Hawks", "{name} Hawks")
  for person in ["lee", "sam", "rita"] {
    game = game.replace(`"` + person, `"` + "{name}-{person}")
  }

  gym = Gym { path: "/games/{league().post("/games", game).text_at("id")}", lee, sam, rita, coach }

  // The access test varies the first entry, and can't make up a substitution's two players. So
  // it only tries one of the two forms as an entry.
  first = gym.agree(substitution(550, "1", "6"))
  _ = gym.agree(foul(500, "2"))
  _ = gym.agree(by_away(foul(300, "11")))
  for scorer in [lee, lee] { _ = gym.send(scorer, basket(400, "6")) }
  _ = gym.send(sam, basket(400, "2"))
  change = lineup_change(550, [2, 3], [0, 6])
  expect gym.send(lee, change).status() == 201
  expect gym.withdraw(lee, gym.send(lee, foul(100, "3")).int_at("id")).status() == 201
  expect gym.rule(accepting(7, over: 9)).status() == 201
  for play in [foul(500, "2"), by_away(basket(500, "12")), change, substitution(550, "2", "0")] {
    expect gym.rule(correcting(first, play)).status() == 201
  }

  Customer {
    people: [rita, lee, sam, coach],
    staff: [league()],
    staff_only: ["/people/*", "POST /games"],
    refused: [
      (coach, "POST PUT PATCH DELETE /*"),
      (lee, "POST /games/:id/rulings"),
      (sam, "POST /games/:id/rulings"),
      (rita, "POST /games/:id/entries"),
      (rita, "POST /games/:id/withdrawals"),
    ],
  }
}

// Everyone in the league may read every game.
test "no route lets a coach write, or a crew write in another's game" {
  set_time_limit(5m)
  access_test.run(with_server, set_up_game, [:shared("GET /games/*")])
}

test "no sequence of requests breaks a rule" (seed: request_search.Seed) {
  set_time_limit(5m)
  request_search.run(with_server, seed, set_up_game)
}
