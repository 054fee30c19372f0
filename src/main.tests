// These tests run the real server on a simulated network, disk and clock.
import json
import server/scenarios { Reply, TestClient, anonymous, as_user, kill, start }

with scenarios

const league_secret = "the-league-token-for-tests"

fn with_server(scene: fn()) {
  scenarios.run(main, settings: ["LEAGUE_TOKEN={league_secret}"], scene)
}

fn bearing(name: Str, token: Str) -> TestClient {
  as_user(name).with_header("authorization", "Bearer {token}")
}

fn league() -> TestClient { bearing("league", league_secret) }

fn add_person(by: TestClient, name: Str, role: Str) -> Reply {
  by.post("/people", json.object().put("name", name).put("role", role).finish())
}

fn enroll(name: Str, role: Str) -> TestClient {
  bearing(name, add_person(league(), name, role).text_at("token"))
}

test "only the league adds people, and each name only once" {
  with_server(() => {
    referee = enroll("rita", "referee")
    kill()
    start([])
    expect add_person(referee, "sam", "scorer").status() == 403
    expect add_person(anonymous(), "sam", "scorer").status() == 401
    expect add_person(bearing("stranger", "0123456789abcdef"), "sam", "scorer").status() == 401
    expect add_person(league(), "rita", "coach").status() == 409
    expect add_person(league(), "LEAGUE_TOKEN", "coach").status() == 400
    expect add_person(league(), "sam", "league").status() == 400
  })
}

// Only the league may look a person up, so a working token gets 403 and any other gets 401.
fn is_signed_in(client: TestClient) -> Bool { client.get("/people/rita").status() == 403 }

test "a token stops working once it's replaced or revoked" {
  with_server(() => {
    first = enroll("rita", "referee")
    expect is_signed_in(first)
    second = bearing("rita", league().post("/people/rita/token", "").text_at("token"))
    expect is_signed_in(second) and not is_signed_in(first)
    expect league().delete("/people/rita/token").status() == 204
    expect not is_signed_in(second)
    expect league().get("/people/rita").json_at("has_token") == "false"
    expect league().delete("/people/nobody/token").status() == 404
  })
}

const new_game = """
  \{"home": \{"name": "Hawks", "starters": ["1","2","3","4","5"], "bench": ["6","0","00"]},
   "away": \{"name": "Owls", "starters": ["11","12","13","14","15"], "bench": ["16"]},
   "limits": \{"player_fouls": 2, "team_fouls": 2},
   "crew": \{"lead_scorer": "lee", "second_scorer": "sam", "referee": "rita"}}
  """

// A game that has been set up, and the people at it. `path` is the game's.
data Gym { path: Text, lee: TestClient, sam: TestClient, rita: TestClient, coach: TestClient }

fn open_gym() -> Gym {
  (lee, sam) = (enroll("lee", "scorer"), enroll("sam", "scorer"))
  (rita, coach) = (enroll("rita", "referee"), enroll("cal", "coach"))
  id = league().post("/games", new_game).text_at("id")
  Gym { path: "/games/{id}", lee, sam, rita, coach }
}

test "the league sets up games, which anyone who's signed in can read" {
  with_server(() => {
    gym = open_gym()
    expect gym.coach.get(gym.path).int_at("limits.player_fouls") == 2
    expect gym.coach.get("/games/unknown").status() == 404
    expect anonymous().get(gym.path).status() == 401
    expect gym.rita.post("/games", new_game).status() == 403

    newest = league().post("/games", new_game).text_at("id")
    page = gym.coach.get("/games?limit=1")
    expect page.text_at("games.0.id") == newest
    older = gym.coach.get("/games?from={page.text_at("next")}").text_at("games.0.id")
    expect "/games/{older}" == gym.path
  })
}

test "a game needs five starters, different numbers, limits and a proper crew" {
  with_server(() => {
    _ = open_gym()
    for (right, wrong, status) in [
      (`,"5"]`, `]`, 400),
      (`"5"]`, `"5","9"]`, 400),
      (`"5"]`, `"4"]`, 400),
      (`"6"`, `"1"`, 400),
      (`"00"`, `"0"`, 400),
      (`"00"`, `"100"`, 400),
      (`"team_fouls": 2`, `"team_fouls": 0`, 400),
      (`"sam"`, `"lee"`, 400),
      (`"sam"`, `"cal"`, 422),
      (`"rita"`, `"sam"`, 422),
      (`"lee"`, `"nobody"`, 422),
    ] {
      expect league().post("/games", new_game.replace(right, wrong)).status() == status
    }
  })
}
