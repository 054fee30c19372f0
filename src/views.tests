// What the scoreboard and the record show. twins.tests also compares them with a plain model.
import server/scenarios
import ./gym { league_game, open_gym }
import ./main { with_server }
import ./samples { foul, in_period, lineup_change, substitution }

test "the scoreboard shows who is in the bonus and who has to leave" with scenarios {
  with_server(() => {
    gym = open_gym()
    for clock in [500, 400] { _ = gym.agree(foul(clock, "1")) }
    board = gym.read("scoreboard")
    expect (board.json_at("home.in_bonus"), board.json_at("away.in_bonus")) == ("false", "true")
    expect board.json_at("home.must_leave") == `["1"]`

    _ = gym.agree(in_period(2, substitution(600, "1", "00")))
    later = gym.read("scoreboard")
    expect later.json_at("home.on_court") == `["00","2","3","4","5"]`
    expect later.json_at("home.must_leave") == "[]" and later.json_at("away.in_bonus") == "false"
    expect later.json_at("home.periods.0") == `{"period":1,"fouls":2,"in_bonus":false}`
    expect later.json_at("away.periods.0") == `{"period":1,"fouls":0,"in_bonus":true}`
  })
}

test "an impossible lineup change that both scorers report is recorded with all its flags"
    with scenarios {
  with_server(() => {
    gym = open_gym(league_game)
    for clock in [550, 500, 450, 400, 350] { _ = gym.agree(foul(clock, "1")) }
    expect gym.agree(substitution(350, "1", "6")) == 11
    expect gym.agree(lineup_change(300, [2, 7, 8], [1, 3, 9])) == 13
    expect gym.plays().last() is some(change)
      and change.flags == [:not_on_court, :already_on_court, :fouled_out]
      and not change.is_applied
    expect gym.has_on_court([6, 2, 3, 4, 5])
  })
}
