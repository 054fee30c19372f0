import ./book { Accept, Add, Correct, Ruling, Seat, Strike }
import ./samples { basket, by_away, foul, in_period, small_game }

// The plays get the ids 1, 3, 5 and so on.
fn agreed_book(plays: [Play]) -> Book {
  var book = Book()
  for play in plays {
    for seat in Seat.all { _ = book.enter(small_game(), seat, play) }
  }

  book
}

fn flags(book: Book) -> List<List<Flag>> { outcomes(small_game(), book).map(it => it.flags) }

test "striking an early foul flags the later one that's out of the bonus, and its free throw" {
  var book =
    agreed_book([foul(500, "1"), foul(400, "2"), foul(300, "3"), by_away(basket(300, "1", 1))])
  expect flags(book) == [[], [], [], []]
  _ = book.rule(small_game(), :strike(Strike { id: 1 }))
  expect flags(book) == [[], [:bonus_lost], [:bonus_lost]]

  // The referee lets it stand, as they would a foul on a shooter.
  _ = book.rule(small_game(), :correct(Correct { id: 5, play: foul(300, "3"), before: none }))
  expect flags(book) == [[], [], []]
}

test "adding an early foul flags the later one that should have earned free throws" {
  var book = agreed_book([foul(400, "2"), foul(300, "3"), foul(200, "4")])
  _ = book.rule(small_game(), :add(Add { play: foul(500, "1"), before: none }))
  expect flags(book) == [[], [], [:bonus_gained], []]
  _ = book.rule(small_game(), :strike(Strike { id: 7 }))
  expect flags(book) == [[], [], []]
}

fn corrected(take book: Book, id: Int, play: Play) -> Book {
  _ = book.rule(small_game(), :correct(Correct { id, play, before: none }))
  book
}

test "giving a foul to another player doesn't hide that its free throw wasn't due" {
  book = agreed_book([foul(500, "1"), foul(400, "2"), foul(300, "3"), by_away(basket(300, "1", 1))])
  early_first = corrected(corrected(book, 1, basket(500, "1")), 5, foul(300, "4"))
  late_first = corrected(corrected(book, 5, foul(300, "4")), 1, basket(500, "1"))
  expect flags(each(late_first, early_first)) == [[], [], [:bonus_lost], [:bonus_lost]]
}

test "a foul that's corrected out of the bonus is flagged, and so is its free throw" {
  book = agreed_book([foul(500, "1"), foul(302, "2"), foul(300, "3"), by_away(basket(300, "1", 1))])
  expect flags(corrected(book, 5, foul(304, "3")))
    == [[], [:bonus_lost], [:bonus_gained], [:bonus_lost]]
}

test "a foul that's corrected into the bonus is flagged" {
  book = agreed_book([foul(500, "1"), foul(400, "2"), by_away(foul(300, "3"))])
  expect flags(corrected(book, 5, foul(300, "3"))) == [[], [], [:bonus_gained]]
}

test "a new foul that the referee writes isn't flagged, whether or not it's in the bonus" {
  var book = agreed_book([foul(500, "1"), foul(400, "2"), basket(100, "4")])
  (clock, is_in_bonus) = each((450, false), (300, true))
  play = foul(clock, "3")
  entry = book.enter(small_game(), :lead, play)
  ruling = each(
    Ruling.accept(Accept { entry, over: none, before: none }),
    Ruling.add(Add { play, before: none }),
    Ruling.correct(Correct { id: 5, play, before: none }),
  )

  _ = book.rule(small_game(), ruling)
  expect outcomes(small_game(), book)[if is_in_bonus { 2 } else { 1 }]
    == Outcome { earns_free_throws: is_in_bonus }
}

test "a foul that's agreed late is judged by the plays before it, and flags the later one" {
  book = agreed_book([foul(400, "2"), foul(300, "3"), foul(500, "1")])
  expect flags(book) == [[], [], [:bonus_gained]]
}

test "a free throw needs a foul by the other team at about the same time" {
  shot = by_away(basket(300, "1", 1))
  expect flags(agreed_book([foul(each(295, 300, 305), "1"), shot])) == [[], []]

  other =
    each(foul(306, "1"), foul(294, "1"), by_away(foul(300, "2")), in_period(2, foul(300, "1")))
  expect flags(agreed_book([other, shot])).has([:no_foul])
}
