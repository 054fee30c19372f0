// Each test breaks a rule in `State.rules` on purpose, so that it's noticed if one is weakened.

fn allows(before: State, user: Str, rank: Int, change: fn(edit State)) -> Bool {
  var after = copy before, tx = saved_state.fake_tx(user, Moment.epoch(), rank)
  change(edit after)
  saved_state.run_rules(before, after, edit tx)
  tx.broken_rule is none
}

test "only the league manages people, who keep their roles" {
  coach = Person { role: :coach, token_hash: none }
  var before = State {}
  before.people.insert("cal", coach)
  expect allows(before, "league", league_rank, state => state.people.put("cy", coach))
  expect not allows(before, "cal", 0, state => state.people.put("cy", coach))
  expect not allows(before, "league", league_rank, state => state.people.remove("cal"))
  expect not allows(before, "league", league_rank, state => {
    state.people.put("cal", Person { ..coach, role: :referee })
  })
}
