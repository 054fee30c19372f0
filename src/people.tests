// The league adds people, who sign in by token.
import tasks
import server/scenarios { TestClient, anonymous, kill, start }
import server/two_worlds
import ./gym { add_person, bearing, enroll, league, open_gym }
import ./main { with_server }
import ./samples { foul }

test "only the league adds people, and each name only once" with scenarios {
  with_server(() => {
    referee = enroll("rita", "referee")
    kill()
    start([])
    expect add_person(referee, "sam", "scorer").status() == 403
    expect add_person(anonymous(), "sam", "scorer").status() == 401
    expect add_person(bearing("stranger", "0123456789abcdef"), "sam", "scorer").status() == 401
    expect add_person(league(), "rita", "coach").status() == 409
    expect add_person(league(), "LEAGUE_TOKEN", "coach").status() == 400
    expect add_person(league(), "sam", "league").status() == 400
  })
}

// Only the league may look a person up, so a working token gets 403 and any other gets 401.
fn is_signed_in(client: TestClient) -> Bool { client.get("/people/rita").status() == 403 }

test "a token stops working once it's replaced or revoked" with scenarios {
  with_server(() => {
    first = enroll("rita", "referee")
    expect is_signed_in(first)
    second = bearing("rita", league().post("/people/rita/token", "").text_at("token"))
    expect is_signed_in(second) and not is_signed_in(first)
    expect league().delete("/people/rita/token").status() == 204
    expect not is_signed_in(second)
    expect league().get("/people/rita").json_at("has_token") == "false"
    expect league().delete("/people/nobody/token").status() == 404
  })
}

test "an entry that's under way can't be saved once its token has been revoked" with scenarios {
  with_server(() => {
    gym = open_gym()
    counts = simulate(only: [], () => tasks.map_index(4, i => {
      if i == 0 {
        expect league().delete("/people/lee/token").status() == 204
        gym.read("entries").int_at("entries.size")
      } else {
        status = gym.send(gym.lee, foul(9, "1")).status()
        expect status is 201 | 401
        Int(status == 201)
      }
    }))

    expect counts[0] == counts[1..].sum()
  })
}

test "only the league can tell who else it has added, or whose token it has changed"
    with scenarios {
  two_worlds.run(with_server, worlds => {
    gym = open_gym()
    _ = gym.agree(foul(500, "1"))
    outsiders = [gym.lee, gym.rita, gym.coach, anonymous()]
    _ = worlds.secretly(owner: league(), outsiders, () => add_person(league(), "otto", "referee"))
    _ = worlds.secretly(owner: league(), outsiders, () => league().delete("/people/sam/token"))
    worlds.also_get(["/people/otto", "/people/sam"])
  })
}
