// The league sets up games.
import server/scenarios { anonymous }
import ./gym { league, new_game, open_gym }
import ./main { with_server }

test "the league sets up games, which anyone who's signed in can read" with scenarios {
  with_server(() => {
    gym = open_gym()
    expect gym.coach.get(gym.path).int_at("limits.player_fouls") == 2
    expect json.decode<Setup>(gym.coach.get(gym.path).body) == json.decode<Setup>(new_game)
    expect gym.coach.get("/games/unknown").status() == 404
    expect anonymous().get(gym.path).status() == 401
    expect gym.rita.post("/games", new_game).status() == 403

    newest = league().post("/games", new_game).text_at("id")
    page = gym.coach.get("/games?limit=1")
    expect page.text_at("games.0.id") == newest
    older = gym.coach.get("/games?from={page.text_at("next")}").text_at("games.0.id")
    expect "/games/{older}" == gym.path
  })
}

test "a game needs five starters, different numbers, limits and a proper crew" with scenarios {
  with_server(() => {
    _ = open_gym()
    for (right, wrong, status) in [
      (`,"5"]`, `]`, 400),
      (`"5"]`, `"5","9"]`, 400),
      (`"5"]`, `"4"]`, 400),
      (`"6"`, `"1"`, 400),
      (`"00"`, `"0"`, 400),
      (`"00"`, `"100"`, 400),
      (`"team_fouls": 2`, `"team_fouls": 0`, 400),
      (`"sam"`, `"lee"`, 400),
      (`"sam"`, `"cal"`, 422),
      (`"rita"`, `"sam"`, 422),
      (`"lee"`, `"nobody"`, 422),
    ] {
      expect league().post("/games", new_game.replace(right, wrong)).status() == status
    }
  })
}
