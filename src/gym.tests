// The people and the game that scenes use, and the requests that they send to the server.
import json
import server/scenarios { Reply, TestClient, as_user }
import ./book { Refusal, Ruling }
import ./main { league_secret }
import ./play { Play }
import ./samples { by_away, foul }
import ./views { EntryStatus, EntryView, PlayView }

pub fn bearing(name: Str, token: Str) -> TestClient {
  as_user(name).with_header("authorization", "Bearer {token}")
}

pub fn league() -> TestClient { bearing("league", league_secret) }

pub fn with_key(client: TestClient, key: Str) -> TestClient {
  client.with_header("idempotency-key", key)
}

pub fn add_person(by: TestClient, name: Str, role: Str) -> Reply {
  by.post("/people", json.object().put("name", name).put("role", role).finish())
}

pub fn enroll(name: Str, role: Str) -> TestClient {
  bearing(name, add_person(league(), name, role).text_at("token"))
}

// The limits are low, so that a few plays reach them.
pub const new_game = """
  \{"home": \{"name": "Hawks", "starters": ["1","2","3","4","5"], "bench": ["6","0","00"]},
   "away": \{"name": "Owls", "starters": ["11","12","13","14","15"], "bench": ["16"]},
   "limits": \{"player_fouls": 2, "team_fouls": 2},
   "crew": \{"lead_scorer": "lee", "second_scorer": "sam", "referee": "rita"}}
  """

// This has a real league's limits, and a full bench.
pub const league_game = """
  \{"home": \{"name": "Hawks", "starters": ["1","2","3","4","5"], "bench": ["6","7","8","9","10"]},
   "away": \{"name": "Owls", "starters": ["1","2","3","4","5"], "bench": ["6","7","8","9","10"]},
   "limits": \{"player_fouls": 5, "team_fouls": 4},
   "crew": \{"lead_scorer": "lee", "second_scorer": "sam", "referee": "rita"}}
  """

// A game that has been set up, and the people at it. `path` is the game's.
pub data Gym { path: Text, lee: TestClient, sam: TestClient, rita: TestClient, coach: TestClient }

pub fn open_gym(game: Str = new_game) -> Gym {
  (lee, sam) = (enroll("lee", "scorer"), enroll("sam", "scorer"))
  (rita, coach) = (enroll("rita", "referee"), enroll("cal", "coach"))
  id = league().post("/games", game).text_at("id")
  Gym { path: "/games/{id}", lee, sam, rita, coach }
}

// The same people, at a second game.
pub fn Gym.with_another_game(self, game: Str) -> Gym {
  Gym { ..self, path: "/games/{league().post("/games", game).text_at("id")}" }
}

pub fn Gym.send(self, scorer: TestClient, play: Play) -> Reply {
  scorer.post("{@path}/entries", json.encode(play))
}

pub fn Gym.send_all(self, scorer: TestClient, plays: [Play]) {
  for play in plays { expect @send(scorer, play).status() == 201 }
}

// Has both scorers report a play, and returns its id in the record.
pub fn Gym.agree(self, play: Play) -> Int {
  expect @send(@lee, play).status() == 201
  @send(@sam, play).int_at("play_id")
}

// These become plays 1, 3 and 5.
pub fn Gym.agree_three_fouls(self) {
  for at, player in ["1", "2", "3"] { _ = @agree(by_away(foul(500 - 50 * at, player))) }
}

// The fourth is play 7, and puts the home team in the bonus.
pub fn Gym.agree_four_fouls(self) {
  @agree_three_fouls()
  _ = @agree(by_away(foul(350, "4")))
}

pub fn Gym.withdraw(self, scorer: TestClient, entry: Int) -> Reply {
  scorer.post("{@path}/withdrawals", json.object().put("entry", entry).finish())
}

pub fn Gym.rule(self, ruling: Ruling) -> Reply { @rule_by_json(json.encode(ruling)) }
pub fn Gym.rule_by_json(self, body: Str) -> Reply { @rita.post("{@path}/rulings", body) }

pub fn Gym.read(self, part: Str) -> Reply { @coach.get("{@path}/{part}") }

pub fn Gym.plays(self) -> List<PlayView> {
  json.decode<List<PlayView>>(@read("plays").json_at("plays"))
}

// Each flagged play's id, with its flags as they're sent.
pub fn Gym.flags(self) -> List<(Int, Text)> {
  @plays().filter(it => not it.flags.is_empty()).map(it => (it.id, json.encode(it.flags)))
}

pub fn Gym.statuses(self) -> List<EntryStatus> {
  json.decode<List<EntryView>>(@read("entries").json_at("entries")).map(it => it.status)
}

pub fn Gym.waiting(self) -> Int { @read("scoreboard").int_at("waiting_entries") }

pub fn Gym.has_on_court(self, numbers: [Int]) -> Bool {
  @read("scoreboard").json_at("home.on_court") == json.encode(samples.jerseys(numbers))
}

pub fn expect_refused(reply: Reply, refusal: Refusal) {
  expect reply.text_at("error") == "{refusal}"
  expect reply.status() == match refusal {
    :not_on_roster | :same_scorer => 422
    :not_own_entry => 403
    else => 409
  }
}
