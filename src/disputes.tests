// How waiting entries are shown to the referee, and the plays that they may repeat.
import server/scenarios
import ./gym { league_game, open_gym }
import ./main { with_server }
import ./samples {
  accepting, adding, basket, book_of, by_away, decide, foul, in_period, lineup_change, send,
  substitution,
}

// ## In the book

fn groups(book: Book) -> List<List<Int>> { list(book).map(it => it.entries.map(entry => entry.id)) }

test "a conflict says where the two entries differ" {
  (other, difference) = each(
    (basket(500, "2"), Difference.action),
    (by_away(basket(500, "1")), Difference.team),
    (basket(440, "1"), Difference.clock),
    (in_period(2, basket(500, "1")), Difference.period),
  )

  disputes = list(book_of([basket(500, "1")], [other]))
  expect disputes is [only] and only.kind is :conflict and only.differences == [difference]
}

test "entries of different kinds, far apart or from one scorer are unmatched" {
  expect groups(book_of([basket(500, "1")], [foul(500, "1"), basket(484, "2")])) == [[1], [2], [3]]
  expect groups(book_of([basket(500, "1"), basket(500, "2")], [])) == [[1], [2]]
}

test "different reports are a conflict up to 15 seconds apart, and no further" {
  expect groups(book_of([basket(500, "1")], [basket(each(485, 515), "2")])) == [[1, 2]]
  expect groups(book_of([basket(500, "1")], [basket(each(484, 516), "2")])) == [[1], [2]]
}

test "an entry is set against the likeliest rival" {
  book = book_of([foul(500, "1")], [foul(100, "1"), by_away(foul(500, "2")), foul(498, "3")])
  expect groups(book) == [[1, 4], [2], [3]]

  // One that's close in time comes first, and of those the closest.
  second = each(foul(100, "1"), by_away(foul(490, "3")))
  expect groups(book_of([foul(500, "1")], [second, by_away(foul(498, "2"))])) == [[1, 3], [2]]
}

test "an old unmatched entry doesn't split two reports of a later play" {
  stale =
    each(basket(500, "1"), in_period(3, basket(212, "4")), in_period(3, by_away(basket(200, "4"))))
  book = book_of([stale, in_period(3, basket(200, "2"))], [in_period(3, basket(200, "1"))])
  expect groups(book) == [[1], [2, 3]]
}

test "of equally likely rivals, the oldest pair off first" {
  shots = book_of(
    [basket(510, "1"), basket(500, "1"), basket(500, "1")],
    [basket(500, "2"), basket(500, "2")],
  )
  expect groups(shots) == [[1], [2, 4], [3, 5]]
}

// Each entry is nearer to the next than to the last, so only the final two choose each other.
test "an entry that loses its likeliest rival gets the next" {
  book = book_of([basket(500, "1"), basket(484, "1")], [basket(490, "2"), basket(482, "2")])
  expect groups(book) == [[1, 3], [2, 4]]
}

test "a full book pairs off when all its entries are rivals, and the oldest are the least alike" {
  book = book_of(
    List.filled_by(1_000, n => basket(n, "1")),
    List.filled_by(1_000, n => in_period(2, basket(3600 - n, "1"))),
  )

  pairs = groups(book)
  expect pairs.size == 1_000 and pairs.all(ids => ids is [lead, second] and second == lead + 1_000)
}

test "a late and different report of an accepted play points to that play" {
  var book = book_of([basket(500, "1")], [])
  decide(edit book, accepting(1))
  send(edit book, :second, [basket(500, "2")])
  send(edit book, :lead, [basket(100, "1")])
  expect list(book).map(it => it.may_repeat) == [[1], []]
}

test "a dispute lists the first five official plays that it may repeat" {
  count = each(4, 5, 6)
  var book = book_of(List.filled(count, basket(500, "1")), [])
  for entry in 1..=count { decide(edit book, accepting(entry)) }

  send(edit book, :second, [basket(100, "1")])
  expect list(book).map(it => it.may_repeat)
    == [if count == 4 { [1, 2, 3, 4] } else { [1, 2, 3, 4, 5] }]
}

test "plays within 15 seconds of either entry in a conflict come first, in game order" {
  var book = Book()
  for play in [
    basket(416, "1"),
    basket(415, "1"),
    basket(300, "1"),
    basket(110, "1"),
    in_period(2, basket(100, "1")),
  ] {
    decide(edit book, adding(play))
  }

  send(edit book, :lead, [basket(400, "1")])
  send(edit book, :second, [basket(100, "1")])
  expect list(book).map(it => it.may_repeat) == [[2, 4, 1, 3, 5]]
}

test "an entry that was too far from an added play keeps waiting, and points to that play" {
  var book = book_of([], [basket(492, "1")])
  decide(edit book, adding(basket(500, "1")))
  send(edit book, :lead, [basket(496, "1")])
  expect book.plays() == [basket(500, "1")] and list(book).map(it => it.may_repeat) == [[2]]
}

test "a substitution's two forms are one kind, and their order is no difference" {
  (lead, second, difference) = each(
    (substitution(500, "4", "6"), lineup_change(100, [4], [6]), Difference.clock),
    (lineup_change(500, [4, 5], [6, 7]), lineup_change(100, [5, 4], [6, 7]), Difference.clock),
    (substitution(500, "4", "6"), by_away(lineup_change(500, [4], [6])), Difference.team),
    (substitution(500, "4", "6"), lineup_change(500, [6], [4]), Difference.action),
    (lineup_change(500, [4, 5], [6, 7]), substitution(500, "4", "6"), Difference.action),
  )

  expect list(book_of([lead], [second])) is [only] and only.differences == [difference]
}

test "a substitution may repeat one in another order" {
  var book = book_of([], [lineup_change(100, [4, 5], [7, 6])])
  decide(edit book, adding(lineup_change(500, [4, 5], [6, 7])))
  expect list(book).map(it => it.may_repeat) == [[2]]
  expect repeated_by(book, 3, lineup_change(495, [5, 4], [6, 7])) == [2]
  expect repeated_by(book, 3, substitution(495, "4", "6")).is_empty()
}

// ## Through the server

test "conflicting and unmatched entries are listed as disputes, and don't count" with scenarios {
  with_server(() => {
    gym = open_gym()
    _ = gym.send(gym.lee, basket(500, "1", 2))
    _ = gym.send(gym.sam, foul(450, "2"))
    _ = gym.send(gym.sam, basket(500, "1", 3))
    listed = gym.read("disputes")
    expect listed.text_at("disputes.0.kind") == "conflict"
    expect listed.int_at("disputes.0.entries.1.id") == 3
    expect listed.text_at("disputes.1.kind") == "unmatched"
    expect listed.json_at("disputes.1.entries.0")
      == json.object().put("id", 2).put("seat", "second").put("play", foul(450, "2")).finish()
    expect gym.read("plays").int_at("plays.size") == 0
  })
}

test "a dispute lists the play that's seconds away before five earlier ones" with scenarios {
  with_server(() => {
    gym = open_gym(league_game)
    for clock in [550, 500, 450, 400, 350, 300] { _ = gym.rule(adding(basket(clock, "4"))) }
    _ = gym.send(gym.sam, basket(292, "4"))
    expect gym.read("disputes").json_at("disputes.0.may_repeat") == "[6,1,2,3,4]"
  })
}

test "an entry that's sent again after losing a dispute looks new" with scenarios {
  with_server(() => {
    gym = open_gym(league_game)
    _ = gym.send(gym.lee, basket(300, "4"))
    _ = gym.send(gym.sam, basket(300, "5"))
    _ = gym.rule(accepting(1, over: 2))
    expect gym.send(gym.sam, basket(300, "4")).int_at("id") == 3
    listed = gym.read("disputes")
    expect listed.text_at("disputes.0.kind") == "unmatched"
    expect listed.json_at("disputes.0.may_repeat") == "[]"

    expect gym.rule(accepting(3)).json_at("flagged") == "[3]"
    expect gym.read("scoreboard").int_at("home.points") == 4
  })
}

test "adding a play that's official already counts, with a warning" with scenarios {
  with_server(() => {
    gym = open_gym(league_game)
    _ = gym.agree(basket(300, "4"))
    expect gym.rule(adding(basket(302, "4"))).json_at("may_repeat") == "[1]"
    expect gym.read("scoreboard").int_at("home.points") == 4
    expect gym.rule(adding(basket(200, "4"))).json_at("may_repeat") == "[]"
  })
}

test "the warning lists the first five like plays within 5 seconds, in game order" with scenarios {
  with_server(() => {
    gym = open_gym(league_game)
    shot = basket(305, "4")
    for other in [basket(306, "4"), basket(305, "3"), by_away(shot), in_period(2, shot)] {
      _ = gym.rule(adding(other))
    }

    for clock in [295, 296, 297, 298, 299, 305] { _ = gym.rule(adding(basket(clock, "4"))) }
    expect gym.rule(adding(basket(300, "4"))).json_at("may_repeat") == "[10,9,8,7,6]"
  })
}
