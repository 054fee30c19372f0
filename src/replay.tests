import ./samples { basket, by_away, foul, in_period, lineup_change, small_game, substitution }

test "points go to the player and to their own team" {
  game = replay(small_game(), [basket(590, "1"), by_away(basket(570, "1", 3)), basket(550, "2", 1)])
  expect (game.home.points, game.away.points) == (3, 3)
  expect (game.home.points_of("1"), game.home.points_of("2"), game.home.points_of("3")) == (2, 1, 0)
  expect game.outcomes.all(outcome => outcome == Outcome {})
}

test "the foul that reaches the limit starts the bonus, and later ones in the period earn free throws" {
  plays = [
    foul(590, "1"),
    foul(580, "2"),
    by_away(foul(575, "1")),
    foul(570, "3"),
    in_period(2, foul(590, "4")),
  ]
  game = replay(small_game(), plays)
  expect game.outcomes.map(it => it.earns_free_throws) == [false, false, false, true, false]
  expect replay(small_game(), plays[..2]).home.puts_opponent_in_bonus(1)
  expect not game.home.puts_opponent_in_bonus(2) and not game.away.puts_opponent_in_bonus(1)
}

test "a player's fouls add up over the periods, and their plays after the last are flagged" {
  plays = [foul(590, "1"), in_period(2, foul(590, "1")), in_period(2, basket(500, "1"))]
  game = replay(small_game(), plays)
  expect game.outcomes
    == [Outcome {}, Outcome { disqualifies: true }, Outcome { flags: [:fouled_out] }]
  expect game.home.has_fouled_out("1") and game.home.points == 2
}

test "a substitution swaps one player, whose later plays are flagged" {
  game = replay(small_game(), [substitution(500, "2", "6"), basket(490, "6"), foul(480, "2")])
  expect game.home.on_court == ["1", "6", "3", "4", "5"]
  expect game.outcomes == [Outcome {}, Outcome {}, Outcome { flags: [:not_on_court] }]
}

test "an impossible substitution is flagged and isn't made" {
  (leaving, entering, flag) = each(
    ("2", "7", Flag.not_on_court),
    ("1", "3", Flag.already_on_court),
    ("1", "2", Flag.fouled_out),
  )

  plays = [
    foul(590, "2"),
    foul(580, "2"),
    substitution(580, "2", "6"),
    substitution(400, leaving, entering),
  ]
  game = replay(small_game(), plays)
  expect game.home.on_court == ["1", "6", "3", "4", "5"]
  expect game.outcomes[3] == Outcome { flags: [flag], is_applied: false }
}

test "each entering player takes the place of the leaving one at the same position" {
  game = replay(small_game(), [lineup_change(500, [5, 2], [6, 7])])
  expect game.home.on_court == ["1", "7", "3", "4", "6"] and game.outcomes == [Outcome {}]
}

test "a lineup change has each flag once, however many of its players call for it" {
  game = replay(small_game(), [lineup_change(500, [6, 7], [1, 2])])
  expect game.outcomes == [Outcome { flags: [:not_on_court, :already_on_court], is_applied: false }]
}
