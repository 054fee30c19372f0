// After a correction, the game comes out as if the play had been right all along.
import server/scenarios
import ./gym { expect_refused, league_game, open_gym }
import ./main { with_server }
import ./model
import ./play { Play }
import ./samples {
  adding, agreed_book, basket, by_away, correcting, decide, foul, lineup_change, small_game,
  substitution,
}
import ./sketches { Sketch }
import ./views { PlayView }

// ## Through the server

test "moving a foul to another player moves the disqualification and the flags" with scenarios {
  with_server(() => {
    gym = open_gym()
    first = gym.agree(foul(550, "1"))
    _ = gym.agree(foul(500, "2"))
    later = gym.agree(basket(400, "2"))

    expect gym.rule(correcting(first, foul(550, "2"))).json_at("flagged") == "[{later}]"
    expect gym.read("plays").json_at("plays.1.disqualifies") == "true"
    expect gym.read("plays").json_at("plays.2.flags") == `["fouled_out"]`
    expect gym.read("scoreboard").json_at("home.must_leave") == `["2"]`

    expect gym.rule(correcting(first, foul(550, "1"))).json_at("flagged") == "[]"
    expect gym.read("scoreboard").json_at("home.must_leave") == "[]"
  })
}

test "five stay on court when a correction undercuts a later substitution" with scenarios {
  with_server(() => {
    gym = open_gym()
    first = gym.agree(substitution(500, "1", "6"))
    second = gym.agree(substitution(400, "6", "1"))
    expect gym.rule(correcting(first, substitution(500, "1", "2"))).status() == 409

    expect gym.rule(correcting(first, substitution(500, "1", "0"))).json_at("flagged")
      == "[{second}]"
    expect gym.read("plays").json_at("plays.1.is_applied") == "false"
    expect gym.read("scoreboard").json_at("home.on_court") == `["0","2","3","4","5"]`

    expect gym.rule(correcting(second, substitution(400, "0", "1"))).json_at("flagged") == "[]"
    expect gym.read("scoreboard").json_at("home.on_court") == `["1","2","3","4","5"]`
  })
}

test "a lineup change that a correction undercuts isn't made, even in part" with scenarios {
  with_server(() => {
    gym = open_gym(league_game)
    expect gym.agree(substitution(400, "1", "6")) == 1
    expect gym.agree(lineup_change(300, [4, 5], [7, 8])) == 3
    expect gym.rule(correcting(1, substitution(400, "1", "8"))).json_at("flagged") == "[3]"
    expect gym.plays() is [_, change]
      and change.flags == [:already_on_court]
      and not change.is_applied
    expect gym.has_on_court([8, 2, 3, 4, 5])
    expect_refused(gym.rule(adding(lineup_change(200, [1, 2], [9, 10]))), :impossible_substitution)

    expect gym.rule(correcting(1, substitution(400, "1", "6"))).json_at("flagged") == "[]"
    expect gym.has_on_court([6, 2, 3, 7, 8])
  })
}

test "a basket that's corrected to a bonus foul isn't flagged" with scenarios {
  with_server(() => {
    gym = open_gym(league_game)
    gym.agree_four_fouls()
    expect gym.agree(by_away(basket(300, "5"))) == 9
    expect gym.rule(correcting(9, by_away(foul(300, "5")))).json_at("flagged") == "[]"
    expect gym.plays().last() is some(last) and last.id == 9 and last.earns_free_throws
  })
}

test "a correction that puts a player out flags nothing if they only left later" with scenarios {
  with_server(() => {
    gym = open_gym(league_game)
    for clock in [550, 500, 450, 400] { _ = gym.agree(foul(clock, "1")) }
    expect gym.agree(foul(350, "2")) == 9
    _ = gym.agree(substitution(100, "1", "6"))
    expect gym.rule(correcting(9, foul(350, "1"))).json_at("flagged") == "[]"
    expect gym.plays().filter(it => it.disqualifies).map(it => it.id) == [9]
    expect gym.read("scoreboard").json_at("home.must_leave") == "[]"
  })
}

// ## In generated games

fn expect_put_right(earlier: [Sketch], mistake: Sketch, truth: Sketch, later: [Sketch]) {
  sent = (earlier + [mistake] + later).map(it => it.play())
  right = agreed_book((earlier + [truth] + later).map(it => it.play()))
  var book = agreed_book(sent)
  id = 2 * earlier.size + 1
  wanted = views.plays(small_game(), right)
  decide(edit book, correcting(id, truth.play())) catch refusal {
    expect refusal is :impossible_substitution
      and wanted.any(it => it.id == id and not it.is_applied)
    return
  }

  expect views.scoreboard(small_game(), book) == views.scoreboard(small_game(), right)
  is_mended_foul = mistake.move is :fouls and truth.move is :fouls and mistake != truth
  judged_afresh = if is_mended_foul { none } else { some(id) }
  expect views.plays(small_game(), book) == with_history(wanted, sent, judged_afresh)
}

// Two flags say that a bonus has changed, so they rightly depend on how the record came about. This
// gives a clean game the ones that it should have if `sent` was played and one play was corrected.
fn with_history(clean: [PlayView], sent: [Play], judged_afresh: Int?) -> List<PlayView> {
  changed = clean.filter(
    it => it.id != judged_afresh
      and it.earns_free_throws != model.is_called_in_bonus(sent[..it.id / 2], sent[it.id / 2])
  )

  clean.map(view => {
    var flags = view.flags.filter(it => it is not (:bonus_gained | :bonus_lost))
    cause = model.foul_for(view.play, clean.map(it => it.play)).map(at => clean[at].id)
    for whistle in changed {
      if whistle.id == view.id {
        flags.push(if whistle.earns_free_throws { :bonus_gained } else { :bonus_lost })
      } else if not whistle.earns_free_throws and cause == whistle.id {
        flags.push(:bonus_lost)
      }
    }

    PlayView { ..view, flags }
  })
}

test "a corrected game comes out as if it had been right all along" (
  earlier: List<Sketch>,
  mistake: Sketch,
  truth: Sketch,
  later: List<Sketch>,
) {
  expect_put_right(earlier, mistake, truth, later)
}

test "a correction flags just the fouls and free throws whose bonus it changes" (
  earlier: List<Sketch>,
  mistake: Sketch,
  truth: Sketch,
  later: List<Sketch>,
) {
  expect_put_right(
    earlier.map(it => it.near_bonus()),
    mistake.near_bonus(),
    truth.near_bonus(),
    later.map(it => it.near_bonus()),
  )
}
