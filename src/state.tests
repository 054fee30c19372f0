// Each test breaks a rule in `State.rules` on purpose, so that it's noticed if one is weakened.
import ./book { Ruling }
import ./play { Play }
import ./samples {
  accepting, adding, basket, correcting, dismissing, foul, ruled, send, small_game, striking,
}

fn allows(before: State, user: Str, rank: Int, change: fn(edit State)) -> Bool {
  var after = copy before, tx = saved_state.fake_tx(user, Moment.epoch(), rank)
  change(edit after)
  saved_state.run_rules(before, after, edit tx)
  tx.broken_rule is none
}

test "only the league manages people, who keep their roles" {
  coach = Person { role: :coach, token_hash: none }
  var before = State {}
  before.people.insert("cal", coach)
  expect allows(before, "league", league_rank, state => state.people.put("cy", coach))
  expect not allows(before, "cal", 0, state => state.people.put("cy", coach))
  expect not allows(before, "league", league_rank, state => state.people.remove("cal"))
  expect not allows(before, "league", league_rank, state => {
    state.people.put("cal", Person { ..coach, role: :referee })
  })
}

fn sample_game() -> Game {
  crew = Crew { lead_scorer: "lee", second_scorer: "sam", referee: "rita" }
  Game { setup: small_game(), crew }
}

fn state_with_game() -> State {
  var state = State {}
  state.people.insert("lee", Person { role: :scorer, token_hash: none })
  state.people.insert("sam", Person { role: :scorer, token_hash: none })
  state.people.insert("rita", Person { role: :referee, token_hash: none })
  state.people.insert("cal", Person { role: :coach, token_hash: none })
  state.games.insert("g", sample_game())
  state
}

test "the league sets a game up once, with a qualified crew" {
  (before, game) = (state_with_game(), sample_game())
  expect allows(before, "league", league_rank, state => state.games.put("new", game))
  expect not allows(before, "rita", 0, state => state.games.put("new", game))
  expect not allows(before, "league", league_rank, state => state.games.remove("g"))
  expect not allows(before, "league", league_rank, state => {
    state.games.put("new", Game { ..game, crew: Crew { ..game.crew, referee: "cal" } })
  })

  expect not allows(before, "league", league_rank, state => {
    state.games.put("new", Game { ..game, book: book_under_way() })
  })

  expect not allows(before, "rita", 0, state => {
    _ = state.games.update("g", stored => { stored.setup.limits.team_fouls = 9 })
  })

  // An entry that's in order doesn't excuse another change to the game.
  var changed = Game { ..game, book: entered(Book(), :lead, foul(9, "1")) }
  expect allows(before, "lee", 0, state => state.games.put("g", changed))
  if each(true, false) { changed.crew.referee = "lee" } else { changed.setup.limits.team_fouls = 9 }
  expect not allows(before, "lee", 0, state => state.games.put("g", changed))
}

fn entered(book: Book, seat: Seat, play: Play) -> Book {
  var next = copy book
  send(edit next, seat, [play])
  next
}

// Play 1 is official on the lead scorer's entry alone, and their entry 2 is waiting.
fn book_under_way() -> Book {
  book = entered(Book(), :lead, basket(500, "1"))
  entered(ruled(book, accepting(1)), :lead, basket(400, "2"))
}

// Returns whether this user may replace `book_under_way()` with this book.
fn may_write(user: Str, book: Book, logging: Ruling? = none, rank: Int = 0) -> Bool {
  var before = state_with_game()
  before.games.put("g", Game { ..sample_game(), book: book_under_way() })
  allows(before, user, rank, state => {
    state.games.put("g", Game { ..sample_game(), book })
    if logging is some(ruling) {
      state.rulings.put(("g", 0), LoggedRuling { at: Moment.epoch(), ruling, play_id: none })
    }
  })
}

test "a scorer's entry is written by that scorer, and by nobody else" {
  (scorer, other, seat) = each(("lee", "sam", Seat.lead), ("sam", "lee", Seat.second))
  book = entered(book_under_way(), seat, each(basket(500, "1"), basket(400, "2"), foul(9, "1")))
  expect may_write(scorer, book)
  for user in [other, "rita", "cal", ""] { expect not may_write(user, book) }
  expect not may_write("league", book, rank: league_rank)
}

test "a ruling is written by the referee, and only if it's logged" {
  ruling = each(
    accepting(2),
    dismissing(2),
    adding(foul(9, "1")),
    correcting(1, foul(9, "1")),
    striking(1),
  )

  book = ruled(book_under_way(), ruling)
  expect may_write("rita", book, logging: ruling) and not may_write("rita", book)
  for user in ["lee", "sam", "cal"] {
    expect not may_write(user, book) and not may_write(user, book, logging: ruling)

    // Nor can it be slipped in along with an entry.
    for seat in Seat.all {
      for play in [basket(500, "1"), basket(400, "2"), foul(9, "1"), foul(100, "3")] {
        // Accepting entry 2 adds nothing if the other scorer then agrees with it.
        is_agreed = ruling is :accept(_) and seat is :second and play == basket(400, "2")
        expect may_write(user, entered(book, seat, play)) == (is_agreed and user == "sam")
      }
    }
  }
}

test "an entry is withdrawn by its scorer, and by nobody else" {
  var book = book_under_way()
  book.withdraw(:lead, 2)
  expect may_write("lee", book)
  for user in ["sam", "rita", "cal", ""] { expect not may_write(user, book) }
  expect not may_write("league", book, rank: league_rank)

  // Nor can it be slipped in along with a ruling or an entry.
  expect not may_write("rita", book, logging: dismissing(2))
  expect not may_write("sam", entered(book, :second, foul(9, "1")))
}

test "a scorer can't make a play official alone, or empty the book" {
  alone = entered(book_under_way(), :second, foul(9, "1"))
  book = each(ruled(alone, accepting(3)), entered(alone, :lead, foul(9, "1")), Book())
  expect not may_write("lee", book) and not may_write("sam", book)
}

test "only a game's referee adds rulings, and none is ever changed" {
  logged = LoggedRuling { at: Moment.epoch(), ruling: dismissing(1), play_id: none }

  var before = state_with_game()
  before.rulings.insert(("g", 0), logged)
  expect allows(before, "rita", 0, state => state.rulings.put(("g", 1), logged))
  expect not allows(before, "lee", 0, state => state.rulings.put(("g", 1), logged))
  expect not allows(before, "rita", 0, state => state.rulings.remove(("g", 0)))
}
