// These tests run the real server on a simulated network, disk and clock.
import json
import tasks
import server/access_test { Customer }
import server/request_search
import server/scenarios { TestClient, anonymous, kill, power_loss, start }
import server/two_worlds
import ./book { Book, LoggedRuling, Ruling, Seat }
import ./disputes
import ./gym { Gym, add_person, bearing, enroll, expect_refused, league, new_game, open_gym }
import ./play { Period, Play, Points, SecondsLeft }
import ./samples {
  accepting, adding, basket, by_away, correcting, dismissing, foul, in_period, lineup_change,
  striking, substitution,
}
import ./setup { Setup }
import ./views { EntryView }

with scenarios

pub const league_secret = "the-league-token-for-tests"

pub fn with_server(scene: fn()) {
  scenarios.run(main, settings: ["LEAGUE_TOKEN={league_secret}"], scene)
}

test "only the league adds people, and each name only once" {
  with_server(() => {
    referee = enroll("rita", "referee")
    kill()
    start([])
    expect add_person(referee, "sam", "scorer").status() == 403
    expect add_person(anonymous(), "sam", "scorer").status() == 401
    expect add_person(bearing("stranger", "0123456789abcdef"), "sam", "scorer").status() == 401
    expect add_person(league(), "rita", "coach").status() == 409
    expect add_person(league(), "LEAGUE_TOKEN", "coach").status() == 400
    expect add_person(league(), "sam", "league").status() == 400
  })
}

// Only the league may look a person up, so a working token gets 403 and any other gets 401.
fn is_signed_in(client: TestClient) -> Bool { client.get("/people/rita").status() == 403 }

test "a token stops working once it's replaced or revoked" {
  with_server(() => {
    first = enroll("rita", "referee")
    expect is_signed_in(first)
    second = bearing("rita", league().post("/people/rita/token", "").text_at("token"))
    expect is_signed_in(second) and not is_signed_in(first)
    expect league().delete("/people/rita/token").status() == 204
    expect not is_signed_in(second)
    expect league().get("/people/rita").json_at("has_token") == "false"
    expect league().delete("/people/nobody/token").status() == 404
  })
}

test "the league sets up games, which anyone who's signed in can read" {
  with_server(() => {
    gym = open_gym()
    expect gym.coach.get(gym.path).int_at("limits.player_fouls") == 2
    expect json.decode<Setup>(gym.coach.get(gym.path).body) == json.decode<Setup>(new_game)
    expect gym.coach.get("/games/unknown").status() == 404
    expect anonymous().get(gym.path).status() == 401
    expect gym.rita.post("/games", new_game).status() == 403

    newest = league().post("/games", new_game).text_at("id")
    page = gym.coach.get("/games?limit=1")
    expect page.text_at("games.0.id") == newest
    older = gym.coach.get("/games?from={page.text_at("next")}").text_at("games.0.id")
    expect "/games/{older}" == gym.path
  })
}

test "a game needs five starters, different numbers, limits and a proper crew" {
  with_server(() => {
    _ = open_gym()
    for (right, wrong, status) in [
      (`,"5"]`, `]`, 400),
      (`"5"]`, `"5","9"]`, 400),
      (`"5"]`, `"4"]`, 400),
      (`"6"`, `"1"`, 400),
      (`"00"`, `"0"`, 400),
      (`"00"`, `"100"`, 400),
      (`"team_fouls": 2`, `"team_fouls": 0`, 400),
      (`"sam"`, `"lee"`, 400),
      (`"sam"`, `"cal"`, 422),
      (`"rita"`, `"sam"`, 422),
      (`"lee"`, `"nobody"`, 422),
    ] {
      expect league().post("/games", new_game.replace(right, wrong)).status() == status
    }
  })
}

// A play at any time in a game. Player 6 is on the home bench, and 7 isn't on a roster.
type Number = Int where 5 <= it <= 7
type Move = scores(Points) | fouls | comes_on
data Sketch { period: Period, clock: SecondsLeft, is_away: Bool, number: Number, move: Move }

fn Sketch.play(self) -> Play {
  prefix = if @is_away { "1" } else { "" }
  player = "{prefix}{@number}"
  play = in_period(@period, match @move {
    :scores(points) => basket(@clock, player, points)
    :fouls => foul(@clock, player)
    :comes_on => substitution(@clock, "{prefix}1", player)
  })

  if @is_away { by_away(play) } else { play }
}

type Id = Int where 1 <= it <= 4
type Drift = Int where 0 <= it <= 6
type Ids = List<Id> where it.size <= 3

type Step =
  | enter(Seat, Sketch)
  | agree(Sketch)
  | withdraw(Seat, Id)
  | accept(Id, Id?)
  | dismiss(Id)
  | add(Sketch, Ids?)
  | add_again(Id, Drift)
  | correct(Id, Sketch)
  | strike(Id)
  | lose_power

type Steps = List<Step> where it.size <= 12

// What the server should have, going by the requests that it was sent.
data Shadow { setup: Setup, book: Book = Book(), log: List<LoggedRuling> = [] }

fn Shadow.enter(edit self, gym: Gym, seat: Seat, play: Play) {
  reply = gym.send(if seat is :lead { gym.lee } else { gym.sam }, play)
  id = @book.enter(@setup, seat, play) catch refusal { return expect_refused(reply, refusal) }
  expect views.entries(@book).first_where(it => it.id == id) == json.decode<EntryView>(reply.body)
}

fn Shadow.withdraw(edit self, gym: Gym, seat: Seat, id: Int) {
  reply = gym.withdraw(if seat is :lead { gym.lee } else { gym.sam }, id)
  @book.withdraw(seat, id) catch refusal { return expect_refused(reply, refusal) }
  expect views.entries(@book).first_where(it => it.id == id) == json.decode<EntryView>(reply.body)
}

fn Shadow.rule(edit self, gym: Gym, ruling: Ruling) {
  reply = gym.rule(ruling)
  earlier = views.plays(@setup, @book)
  play_id = @book.rule(@setup, ruling) catch refusal { return expect_refused(reply, refusal) }
  flagged = views.plays(@setup, @book).filter(it => it.flags.size > 0).map(it => it.id)
  expect reply.status() == 201 and reply.json_at("flagged") == json.encode(flagged)
  if play_id is some(id) { expect reply.int_at("play_id") == id }
  if ruling is :add(add) {
    alike = earlier.filter(it => it.play.agrees_with(add.play)).map(it => it.id)
    expect json.decode<List<Int>>(reply.json_at("may_repeat")) == alike.first_items(5)
  } else {
    expect not reply.body.contains("may_repeat")
  }

  @log.push(LoggedRuling { at: Moment.epoch(), ruling, play_id })
}

fn Shadow.expect_shown(self, gym: Gym) {
  expect gym.read("scoreboard").body == json.encode(views.scoreboard(@setup, @book))
  expect gym.read("plays").json_at("plays") == json.encode(views.plays(@setup, @book))
  expect gym.read("entries").json_at("entries") == json.encode(views.entries(@book))
  expect gym.read("disputes").json_at("disputes") == json.encode(disputes.list(@book))
  logged = json.decode<List<LoggedRuling>>(gym.read("rulings").json_at("rulings"))
  expect logged.map(it => LoggedRuling { ..it, at: Moment.epoch() }) == @log
}

// The claims stop at the book. This covers the routes that feed it and that send what it shows.
test "the server keeps just what it was sent, in the game that it was sent for" (steps: Steps) {
  set_time_limit(5m)
  with_server(() => {
    gym = open_gym()
    other = Gym { ..gym, path: "/games/{league().post("/games", new_game).text_at("id")}" }
    blank = Shadow { setup: json.decode<Setup>(new_game) }
    var shadow = copy blank
    for step in steps {
      match step {
        :enter(seat, sketch) => shadow.enter(gym, seat, sketch.play())
        :agree(sketch) => for seat in Seat.all { shadow.enter(gym, seat, sketch.play()) }
        :withdraw(seat, id) => shadow.withdraw(gym, seat, id)
        :accept(entry, over) => shadow.rule(gym, accepting(entry, over: over))
        :dismiss(entry) => shadow.rule(gym, dismissing(entry))
        :add(sketch, named) => {
          over = named.map(ids => ids.map(id => Int(id)))
          shadow.rule(gym, adding(sketch.play(), over: over))
        }
        :add_again(nth, drift) => if shadow.book.plays().first_items(nth).last() is some(last) {
          play = Play { ..last, clock: (last.clock - drift).abs() }
          shadow.rule(gym, adding(play))
        }
        :correct(id, sketch) => shadow.rule(gym, correcting(id, sketch.play()))
        :strike(id) => shadow.rule(gym, striking(id))
        :lose_power => {
          power_loss()
          start([])
        }
      }
    }

    shadow.expect_shown(gym)
    blank.expect_shown(other)
  })
}

test "an entry that's under way can't be saved once its token has been revoked" {
  with_server(() => {
    gym = open_gym()
    counts = simulate(only: [], () => tasks.map_index(4, i => {
      if i == 0 {
        expect league().delete("/people/lee/token").status() == 204
        gym.read("entries").int_at("entries.size")
      } else {
        status = gym.send(gym.lee, foul(9, "1")).status()
        expect status is 201 | 401
        Int(status == 201)
      }
    }))

    expect counts[0] == counts[1..].sum()
  })
}

test "only the league can tell who else it has added, or whose token it has changed" {
  two_worlds.run(with_server, worlds => {
    gym = open_gym()
    _ = gym.agree(foul(500, "1"))
    outsiders = [gym.lee, gym.rita, gym.coach, anonymous()]
    _ = worlds.secretly(owner: league(), outsiders, () => add_person(league(), "otto", "referee"))
    _ = worlds.secretly(owner: league(), outsiders, () => league().delete("/people/sam/token"))
    worlds.also_get(["/people/otto", "/people/sam"])
  })
}

// A game under way, with a crew and a coach of its own.
fn set_up_game(name: Str) -> Customer {
  // The tests copy these requests, and would otherwise revoke a token that they go on to use.
  _ = enroll("{name}-spare", "coach")
  _ = league().post("/people/{name}-spare/token", "")
  _ = league().delete("/people/{name}-spare/token")

  (lee, sam) = (enroll("{name}-lee", "scorer"), enroll("{name}-sam", "scorer"))
  (rita, coach) = (enroll("{name}-rita", "referee"), enroll("{name}-cal", "coach"))
  var game = new_game.replace("Hawks", "{name} Hawks")
  for person in ["lee", "sam", "rita"] {
    game = game.replace(`"` + person, `"` + "{name}-{person}")
  }

  gym = Gym { path: "/games/{league().post("/games", game).text_at("id")}", lee, sam, rita, coach }

  // The access test varies the first entry, and can't make up a substitution's two players. So
  // it only tries one of the two forms as an entry.
  first = gym.agree(substitution(550, "1", "6"))
  _ = gym.agree(foul(500, "2"))
  _ = gym.agree(by_away(foul(300, "11")))
  for scorer in [lee, lee] { _ = gym.send(scorer, basket(400, "6")) }
  _ = gym.send(sam, basket(400, "2"))
  change = lineup_change(550, [2, 3], [0, 6])
  expect gym.send(lee, change).status() == 201
  expect gym.withdraw(lee, gym.send(lee, foul(100, "3")).int_at("id")).status() == 201
  expect gym.rule(accepting(7, over: 9)).status() == 201
  for play in [foul(500, "2"), by_away(basket(500, "12")), change, substitution(550, "2", "0")] {
    expect gym.rule(correcting(first, play)).status() == 201
  }

  Customer {
    people: [rita, lee, sam, coach],
    staff: [league()],
    staff_only: ["/people/*", "POST /games"],
    refused: [
      (coach, "POST PUT PATCH DELETE /*"),
      (lee, "POST /games/:id/rulings"),
      (sam, "POST /games/:id/rulings"),
      (rita, "POST /games/:id/entries"),
      (rita, "POST /games/:id/withdrawals"),
    ],
  }
}

// Everyone in the league may read every game.
test "no route lets a coach write, or a crew write in another's game" {
  set_time_limit(5m)
  access_test.run(with_server, set_up_game, [:shared("GET /games/*")])
}

test "no sequence of requests breaks a rule" (seed: request_search.Seed) {
  set_time_limit(5m)
  request_search.run(with_server, seed, set_up_game)
}
