// Each test breaks a rule in `State.rules` on purpose, so that it's noticed if one is weakened.
import ./book { Dismiss }
import ./samples

fn allows(before: State, user: Str, rank: Int, change: fn(edit State)) -> Bool {
  var after = copy before, tx = saved_state.fake_tx(user, Moment.epoch(), rank)
  change(edit after)
  saved_state.run_rules(before, after, edit tx)
  tx.broken_rule is none
}

test "only the league manages people, who keep their roles" {
  coach = Person { role: :coach, token_hash: none }
  var before = State {}
  before.people.insert("cal", coach)
  expect allows(before, "league", league_rank, state => state.people.put("cy", coach))
  expect not allows(before, "cal", 0, state => state.people.put("cy", coach))
  expect not allows(before, "league", league_rank, state => state.people.remove("cal"))
  expect not allows(before, "league", league_rank, state => {
    state.people.put("cal", Person { ..coach, role: :referee })
  })
}

fn sample_game() -> Game {
  crew = Crew { lead_scorer: "lee", second_scorer: "sam", referee: "rita" }
  Game { setup: samples.small_game(), crew }
}

fn state_with_game() -> State {
  var state = State {}
  state.people.insert("lee", Person { role: :scorer, token_hash: none })
  state.people.insert("sam", Person { role: :scorer, token_hash: none })
  state.people.insert("rita", Person { role: :referee, token_hash: none })
  state.people.insert("cal", Person { role: :coach, token_hash: none })
  state.games.insert("g", sample_game())
  state
}

test "the league sets a game up once, with a qualified crew" {
  (before, game) = (state_with_game(), sample_game())
  expect allows(before, "league", league_rank, state => state.games.put("new", game))
  expect not allows(before, "rita", 0, state => state.games.put("new", game))
  expect not allows(before, "league", league_rank, state => state.games.remove("g"))
  expect not allows(before, "league", league_rank, state => {
    state.games.put("new", Game { ..game, crew: Crew { ..game.crew, referee: "cal" } })
  })

  expect not allows(before, "rita", 0, state => {
    _ = state.games.update("g", stored => { stored.setup.limits.team_fouls = 9 })
  })
}

fn may_write_book(user: Str, rank: Int = 0) -> Bool {
  var game = sample_game()
  _ = game.book.enter(game.setup, :lead, samples.foul(9, "1"))
  allows(state_with_game(), user, rank, state => state.games.put("g", game))
}

test "only a game's crew writes in its book" {
  expect may_write_book("lee") and may_write_book("sam") and may_write_book("rita")
  expect not may_write_book("cal") and not may_write_book("")
  expect not may_write_book("league", league_rank)
}

test "only a game's referee adds rulings, and none is ever changed" {
  logged = LoggedRuling {
    at: Moment.epoch(),
    ruling: :dismiss(Dismiss { entry: 1 }),
    play_id: none,
  }

  var before = state_with_game()
  before.rulings.insert(("g", 0), logged)
  expect allows(before, "rita", 0, state => state.rulings.put(("g", 1), logged))
  expect not allows(before, "lee", 0, state => state.rulings.put(("g", 1), logged))
  expect not allows(before, "rita", 0, state => state.rulings.remove(("g", 0)))
}
