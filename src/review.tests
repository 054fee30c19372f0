// The flags on free throws and on baskets. bonuses.tests has those on fouls.
import server/scenarios
import ./gym { league_game, open_gym }
import ./main { with_server }
import ./samples {
  accepting, adding, agreed_book, basket, by_away, correcting, decide, flags_in, foul, in_period,
  small_game, striking,
}
import ./twins { Step, Twins }
import ./views

// ## In the book

test "a free throw needs a foul by the other team at about the same time" {
  shot = by_away(basket(300, "1", 1))
  expect flags_in(agreed_book([foul(each(295, 300, 305), "1"), shot])) == [[], []]

  other =
    each(foul(306, "1"), foul(294, "1"), by_away(foul(300, "2")), in_period(2, foul(300, "1")))
  expect flags_in(agreed_book([other, shot])).has([:no_foul])
}

test "a free throw belongs to the nearest foul, or on a tie the earliest" {
  (later_foul, shot, is_flagged) =
    each((296, 299, true), (296, 298, true), (296, 297, false), (300, 300, true), (300, 295, true))

  var book = agreed_book([
    foul(500, "1"),
    foul(400, "2"),
    foul(300, "3"),
    foul(later_foul, "4"),
    by_away(basket(shot, "1", 1)),
  ])

  decide(edit book, striking(1))
  at = book.record.find_where(it => it.id == 9) else panic("the free throw is official")
  expect flags_in(book)[at] == if is_flagged { [:bonus_lost] } else { [] }
}

// ## Through the server

test "of two quick fouls, the one that loses its bonus flags only its own free throw"
    with scenarios {
  with_server(() => {
    gym = open_gym(league_game)
    gym.agree_four_fouls()
    for play in [
      by_away(foul(20, "5")),
      basket(20, "4", 1),
      by_away(foul(17, "1")),
      basket(17, "3", 1),
    ] {
      _ = gym.agree(play)
    }

    expect gym.rule(striking(1)).json_at("flagged") == "[9,11]"
  })
}

test "a basket that's mended by both the referee and the scorers is flagged until it's struck"
    with scenarios {
  with_server(() => {
    gym = open_gym(league_game)
    shot = basket(300, "5")
    _ = gym.rule(correcting(gym.agree(basket(300, "4")), shot))
    expect gym.agree(shot) == 3 and gym.read("scoreboard").int_at("home.points") == 4
    expect gym.flags() == [(3, `["double_basket"]`)]

    expect gym.rule(correcting(3, shot)).json_at("flagged") == "[3]"
    expect gym.rule(striking(3)).json_at("flagged") == "[]"
    expect gym.read("scoreboard").int_at("home.points") == 2
  })
}

test "accepting both sides of a conflict flags the later basket, but no foul or free throw"
    with scenarios {
  with_server(() => {
    gym = open_gym(league_game)
    _ = gym.send(gym.lee, basket(300, "1"))
    _ = gym.send(gym.sam, basket(295, "1", 3))
    _ = gym.rule(accepting(1))
    expect gym.rule(accepting(2)).json_at("flagged") == "[2]"
    expect gym.rule(correcting(2, basket(294, "1", 3))).json_at("flagged") == "[]"

    shot = basket(300, "1", 1)
    _ = gym.rule(adding(by_away(basket(300, "1"))))
    for play in [by_away(foul(300, "1")), shot, shot] {
      expect gym.rule(adding(play)).json_at("flagged") == "[]"
    }

    expect gym.rule(adding(basket(300, "6"))).json_at("flagged") == "[7]"
    expect gym.flags() == [(7, `["not_on_court","double_basket"]`)]
  })
}

// ## In generated games

test "however they became official, no two unflagged baskets could be the same one" (
  steps: List<Step>,
) {
  var twins = Twins {}
  for step in steps {
    twins.take_step(step)
    trusted = views.plays(small_game(), twins.book)
      .filter(it => it.play.action is :basket(shot) and shot.points > 1)
      .filter(it => it.flags.all(flag => flag is :not_on_court | :fouled_out))
      .map(it => it.play)
    for shot in trusted {
      expect trusted.count(it => it.team == shot.team and it.is_within(5, shot)) == 1
    }
  }
}
