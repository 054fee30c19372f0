// A scorer takes back a waiting entry. stoppages.tests has what that does to an account.
import tasks
import server/scenarios { anonymous, kill, start }
import ./gym { enroll, expect_refused, league, league_game, open_gym, with_key }
import ./main { with_server }
import ./samples {
  accepting, adding, basket, by_away, correcting, dismissing, foul, lineup_change, small_game,
  striking, substitution,
}
import ./twins { Step, game_under_way }
import ./views { EntryView }

// ## Through the server

test "a scorer withdraws a slip and sends the right play, with no ruling" with scenarios {
  with_server(() => {
    gym = open_gym(league_game)
    slip = basket(300, "4")
    _ = gym.send(gym.lee, slip)
    _ = gym.send(gym.sam, basket(299, "5"))
    reply = gym.withdraw(gym.lee, 1)
    expect reply.status() == 201 and reply.body == gym.read("entries").json_at("entries.0")
    expect json.decode<EntryView>(reply.body)
      == EntryView { id: 1, seat: :lead, play: slip, status: :withdrawn, play_id: none }

    listed = gym.read("disputes")
    expect listed.int_at("disputes.size") == 1 and listed.int_at("disputes.0.entries.0.id") == 2
    expect listed.text_at("disputes.0.kind") == "unmatched"

    expect gym.send(gym.lee, basket(300, "5")).int_at("id") == 3
    expect gym.plays() is [agreed] and agreed.id == 3 and agreed.entries == [2, 3]
    expect gym.read("scoreboard").int_at("home.points") == 2 and gym.waiting() == 0
    expect gym.read("rulings").int_at("rulings.size") == 0
  })
}

test "a withdrawn entry never matches again, and can't be named in a ruling" with scenarios {
  with_server(() => {
    gym = open_gym(league_game)
    _ = gym.send(gym.lee, foul(400, "1"))
    expect gym.withdraw(gym.lee, 1).status() == 201
    expect gym.send(gym.sam, foul(400, "1")).text_at("status") == "waiting"
    expect_refused(gym.rule(accepting(1)), :not_waiting)
    expect_refused(gym.rule(dismissing(1)), :not_waiting)
    expect_refused(gym.rule(accepting(2, over: 1)), :not_waiting)
    expect_refused(gym.rule(adding(foul(400, "1"), over: [1])), :not_waiting)

    expect gym.rule(accepting(2)).int_at("play_id") == 2
    expect gym.plays().map(it => it.entries) == [[2]] and gym.statuses() == [:withdrawn, :recorded]
  })
}

test "only its own scorer withdraws an entry, and not once it's dismissed" with scenarios {
  with_server(() => {
    gym = open_gym(league_game)
    _ = gym.send(gym.lee, basket(300, "4"))
    for other in [gym.sam, gym.rita, gym.coach, enroll("otto", "scorer"), league()] {
      expect gym.withdraw(other, 1).status() == 403
    }

    expect gym.withdraw(anonymous(), 1).status() == 401
    expect gym.lee.post("{gym.path}/withdrawals", `{}`).status() == 400
    expect_refused(gym.withdraw(gym.lee, 99), :not_waiting)
    expect gym.statuses() == [:waiting]

    expect gym.rule(dismissing(1)).status() == 201
    expect_refused(gym.withdraw(gym.lee, 1), :not_waiting)
    expect_refused(gym.withdraw(gym.sam, 1), :not_own_entry)
    expect gym.statuses() == [:dismissed]
  })
}

test "an entry that a play was agreed on stays, even once the referee has corrected that play"
    with scenarios {
  with_server(() => {
    gym = open_gym(league_game)
    _ = gym.agree(basket(400, "4"))
    gym.send_all(gym.lee, [substitution(300, "4", "6"), substitution(300, "5", "7")])
    _ = gym.send(gym.sam, lineup_change(300, [4, 5], [6, 7]))
    agreed = gym.plays()
    for id in [1, 3, 4] { expect_refused(gym.withdraw(gym.lee, id), :play_needs_entry) }
    for id in [2, 5] { expect_refused(gym.withdraw(gym.sam, id), :play_needs_entry) }
    expect_refused(gym.withdraw(gym.sam, 1), :not_own_entry)
    expect gym.plays() == agreed

    _ = gym.rule(correcting(1, basket(400, "4", 3)))
    for id in [1, 3] { expect_refused(gym.withdraw(gym.lee, id), :play_needs_entry) }
    expect gym.plays().map(it => it.entries) == [[1, 2], [3, 4, 5]]
    expect gym.read("scoreboard").int_at("home.points") == 3
  })
}

test "a play that the referee accepted or added keeps its entries" with scenarios {
  with_server(() => {
    gym = open_gym(league_game)
    shot = basket(300, "4")
    _ = gym.send(gym.lee, shot)
    id = gym.rule(each(accepting(1), adding(shot))).int_at("play_id")
    late = gym.send(gym.sam, shot).int_at("id")
    expect_refused(gym.withdraw(gym.lee, 1), :play_needs_entry)
    expect_refused(gym.withdraw(gym.sam, late), :play_needs_entry)
    expect gym.plays() is [kept]
      and kept.id == id
      and kept.play == shot
      and kept.entries == [1, late]
    if id != 1 { expect_refused(gym.withdraw(gym.lee, id), :not_waiting) }

    _ = gym.rule(striking(id))
    expect_refused(gym.withdraw(gym.lee, 1), :not_waiting)
    expect gym.statuses() == [:dismissed, :dismissed]
  })
}

test "withdrawing the entries of a corrected free throw can't lose the second one" with scenarios {
  with_server(() => {
    gym = open_gym(league_game)
    shot = basket(300, "4", 1)
    _ = gym.agree(by_away(foul(300, "1")))
    _ = gym.rule(correcting(gym.agree(basket(300, "5", 1)), shot))
    replies = [gym.withdraw(gym.lee, 3), gym.withdraw(gym.sam, 4)]
    second = gym.agree(shot)
    expect gym.read("scoreboard").int_at("home.points") == 2 and second == 5
    for reply in replies { expect_refused(reply, :play_needs_entry) }

    _ = gym.send(gym.lee, basket(200, "4"))
    expect gym.rule(accepting(7)).status() == 201
    expect_refused(gym.withdraw(gym.lee, 7), :play_needs_entry)
    expect_refused(gym.withdraw(gym.sam, 7), :not_own_entry)
  })
}

test "an entry that was named in `over` stays, so a second free throw still counts" with scenarios {
  with_server(() => {
    gym = open_gym(league_game)
    shot = basket(300, "4", 1)
    _ = gym.send(gym.lee, basket(300, "2", 1))
    _ = gym.send(gym.sam, shot)
    _ = gym.rule(each(accepting(2, over: 1), adding(shot, over: [1])))
    expect_refused(gym.withdraw(gym.lee, 1), :play_needs_entry)

    _ = gym.agree(shot)
    expect gym.read("scoreboard").int_at("home.points") == 2
  })
}

test "a scorer at the limit can withdraw an entry, which still counts toward it" with scenarios {
  set_time_limit(5m)
  with_server(() => {
    gym = open_gym(league_game)
    gym.send_all(gym.lee, List.filled(1_000, basket(300, "4")))
    expect gym.withdraw(gym.lee, 1_000).status() == 201 and gym.waiting() == 999
    expect_refused(gym.send(gym.lee, basket(300, "4")), :too_many_entries)
  })
}

test "an entry that's withdrawn just as the other scorer agrees with it goes one way or the other"
    with scenarios {
  with_server(() => {
    gym = open_gym()
    _ = gym.send(gym.lee, basket(500, "1"))
    replies = simulate(only: [], () => tasks.map_index(3, i => {
      if i == 0 { gym.send(gym.sam, basket(500, "1")) } else { gym.withdraw(gym.lee, 1) }
    }))

    answers = replies[1..].map(it => it.status()).sorted()
    if gym.plays().is_empty() {
      expect answers == [201, 409] and gym.statuses() == [:withdrawn, :waiting]
    } else {
      expect answers == [409, 409] and gym.statuses() == [:recorded, :recorded]
    }
  })
}

test "a withdrawal and its idempotency key outlast a restart" with scenarios {
  with_server(() => {
    gym = open_gym(league_game)
    gym.send_all(gym.sam, [basket(500, "4"), basket(400, "4"), basket(300, "4")])
    keyed = with_key(gym.sam, "slip")
    first = gym.withdraw(keyed, 1)

    kill()
    start([])
    expect gym.statuses() == [:withdrawn, :waiting, :waiting] and gym.waiting() == 2
    again = gym.withdraw(keyed, 1)
    expect again.status() == 201 and again.body == first.body
    expect_refused(gym.withdraw(gym.sam, 1), :not_waiting)
  })
}

test "whatever fails, an acknowledged withdrawal is kept, and its retry succeeds" with scenarios {
  set_time_limit(5m)
  with_server(() => {
    gym = open_gym()
    _ = gym.send(gym.lee, basket(300, "4"))
    keyed = with_key(gym.lee, "slip")
    reply = simulate(() => gym.withdraw(keyed, 1))
    if reply.end is :status(201) { expect gym.statuses() == [:withdrawn] }
    expect gym.withdraw(keyed, 1).status() == 201 and gym.statuses() == [:withdrawn]
  })
}

// ## In generated games

test "a withdrawn entry stays listed and behind no play, and no play rests on one scorer" (
  steps: List<Step>,
) {
  var twins = game_under_way(), gone = List<EntryView>()
  for step in steps {
    twins.take_step(step)
    shown = views.entries(twins.book)
    expect gone.all(it => shown.has(it))
    gone = shown.filter(it => it.status is :withdrawn)
    for play in views.plays(small_game(), twins.book) {
      expect not gone.any(it => play.entries.has(it.id))
      seats = Set.of(shown.filter(it => play.entries.has(it.id)).map(it => it.seat))
      expect seats.size == 2 or twins.log.any(it => it.play_id == play.id)
    }
  }
}

test "a withdrawal leaves every official play as it was" (steps: List<Step>) {
  var twins = game_under_way()
  for step in steps {
    twins.take_step(step)
    for entry in views.entries(twins.book) {
      var book = copy twins.book
      book.withdraw(entry.seat, entry.id) catch _ {}
      expect twins.book.record.all(it => book.record.has(it))
    }
  }
}
