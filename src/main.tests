// These tests run the real server on a simulated network, disk and clock.
import json
import server/scenarios { Reply, TestClient, anonymous, as_user, kill, start }

with scenarios

const league_secret = "the-league-token-for-tests"

fn with_server(scene: fn()) {
  scenarios.run(main, settings: ["LEAGUE_TOKEN={league_secret}"], scene)
}

fn bearing(name: Str, token: Str) -> TestClient {
  as_user(name).with_header("authorization", "Bearer {token}")
}

fn league() -> TestClient { bearing("league", league_secret) }

fn add_person(by: TestClient, name: Str, role: Str) -> Reply {
  by.post("/people", json.object().put("name", name).put("role", role).finish())
}

fn enroll(name: Str, role: Str) -> TestClient {
  bearing(name, add_person(league(), name, role).text_at("token"))
}

test "only the league adds people, and each name only once" {
  with_server(() => {
    referee = enroll("rita", "referee")
    kill()
    start([])
    expect add_person(referee, "sam", "scorer").status() == 403
    expect add_person(anonymous(), "sam", "scorer").status() == 401
    expect add_person(bearing("stranger", "0123456789abcdef"), "sam", "scorer").status() == 401
    expect add_person(league(), "rita", "coach").status() == 409
    expect add_person(league(), "LEAGUE_TOKEN", "coach").status() == 400
    expect add_person(league(), "sam", "league").status() == 400
  })
}

// Only the league may look a person up, so a working token gets 403 and any other gets 401.
fn is_signed_in(client: TestClient) -> Bool { client.get("/people/rita").status() == 403 }

test "a token stops working once it's replaced or revoked" {
  with_server(() => {
    first = enroll("rita", "referee")
    expect is_signed_in(first)
    second = bearing("rita", league().post("/people/rita/token", "").text_at("token"))
    expect is_signed_in(second) and not is_signed_in(first)
    expect league().delete("/people/rita/token").status() == 204
    expect not is_signed_in(second)
    expect league().get("/people/rita").json_at("has_token") == "false"
    expect league().delete("/people/nobody/token").status() == 404
  })
}
