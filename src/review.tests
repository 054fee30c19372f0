import ./book { Seat }
import ./samples {
  accepting, adding, agreed_book, basket, by_away, correcting, decide, dismissing, foul, in_period,
  ruled, send, small_game, striking,
}

fn flags(book: Book) -> List<List<Flag>> { outcomes(small_game(), book).map(it => it.flags) }

test "striking an early foul flags the later one that's out of the bonus, and its free throw" {
  var book =
    agreed_book([foul(500, "1"), foul(400, "2"), foul(300, "3"), by_away(basket(300, "1", 1))])
  expect flags(book) == [[], [], [], []]
  decide(edit book, striking(1))
  expect flags(book) == [[], [:bonus_lost], [:bonus_lost]]

  // The referee lets it stand, as they would a foul on a shooter.
  decide(edit book, correcting(5, foul(300, "3")))
  expect flags(book) == [[], [], []]
}

test "adding an early foul flags the later one that should have earned free throws" {
  var book = agreed_book([foul(400, "2"), foul(300, "3"), foul(200, "4")])
  decide(edit book, adding(foul(500, "1")))
  expect flags(book) == [[], [], [:bonus_gained], []]
  decide(edit book, striking(7))
  expect flags(book) == [[], [], []]
}

test "giving a foul to another player doesn't hide that its free throw wasn't due" {
  book = agreed_book([foul(500, "1"), foul(400, "2"), foul(300, "3"), by_away(basket(300, "1", 1))])
  early_first = ruled(ruled(book, correcting(1, basket(500, "1"))), correcting(5, foul(300, "4")))
  late_first = ruled(ruled(book, correcting(5, foul(300, "4"))), correcting(1, basket(500, "1")))
  expect flags(each(late_first, early_first)) == [[], [], [:bonus_lost], [:bonus_lost]]
}

test "a foul that's corrected out of the bonus is flagged, and so is its own free throw" {
  shot = by_away(basket(300, "1", 1))
  book = agreed_book([foul(500, "1"), foul(302, "2"), foul(300, "3"), shot])
  moved = ruled(book, correcting(5, foul(304, "3")))
  expect flags(moved) == [[], [:bonus_lost], [:bonus_gained], []]
  expect flags(ruled(moved, correcting(7, Play { ..shot, clock: 304 })))
    == [[], [:bonus_lost], [:bonus_lost], [:bonus_gained]]
}

test "a foul that's corrected into the bonus is flagged" {
  book = agreed_book([foul(500, "1"), foul(400, "2"), by_away(foul(300, "3"))])
  expect flags(ruled(book, correcting(5, foul(300, "3")))) == [[], [], [:bonus_gained]]
}

test "a new foul that the referee writes isn't flagged, whether or not it's in the bonus" {
  var book = agreed_book([foul(500, "1"), foul(400, "2"), basket(100, "4")])
  (clock, is_in_bonus) = each((450, false), (300, true))
  play = foul(clock, "3")
  entry = book.enter(small_game(), :lead, play)
  ruling = each(accepting(entry), adding(play), correcting(5, play))

  decide(edit book, ruling)
  expect outcomes(small_game(), book)[if is_in_bonus { 2 } else { 1 }]
    == Outcome { earns_free_throws: is_in_bonus }
}

test "a foul that's agreed late is judged by the plays before it, and flags the later one" {
  book = agreed_book([foul(400, "2"), foul(300, "3"), foul(500, "1")])
  expect flags(book) == [[], [], [:bonus_gained]]
}

// The third foul, which is the lead's entry 5, lost its bonus while it waited.
fn lost_while_waiting() -> Book {
  var book = agreed_book([foul(500, "1"), foul(400, "2")])
  send(edit book, :lead, [foul(300, "3")])
  decide(edit book, each(striking(1), correcting(1, by_away(foul(500, "1")))))
  book
}

test "a foul that lost its bonus while it waited is flagged, however it becomes official" {
  var book = lost_while_waiting()
  (right, other) = (foul(300, "3"), foul(299, "4"))
  match each(0..7) {
    0 => send(edit book, :second, [right])
    1 => decide(edit book, accepting(5))
    2 => {
      send(edit book, :second, [other])
      decide(edit book, accepting(6, over: 5))
    }
    3 => decide(edit book, adding(right))
    4 => decide(edit book, adding(other, over: [5]))
    5 => {
      decide(edit book, adding(basket(300, "3")))
      decide(edit book, correcting(6, right))
    }
    else => {
      decide(edit book, adding(basket(300, "3"), over: [5]))
      expect flags(book).last() == some([])
      decide(edit book, correcting(6, other))
    }
  }

  expect flags(book).last() == some([:bonus_lost]) and book.waiting.is_empty()
}

test "correcting a foul keeps its bonus, even if that makes an older entry its own" {
  var book = lost_while_waiting()
  wrong = each(foul(299, "4"), by_away(foul(299, "4")))
  decide(
    edit book,
    if wrong.team is :away { each(adding(wrong), adding(wrong, over: [5])) } else { adding(wrong) },
  )
  decide(edit book, correcting(6, foul(300, "3")))
  expect flags(book).last() == some([]) and book.waiting.is_empty()
}

test "a foul that's corrected to a basket and back goes by its entry again" {
  var book = lost_while_waiting()
  decide(edit book, accepting(5))
  for play in [basket(300, "3"), foul(300, "3")] { decide(edit book, correcting(5, play)) }
  expect flags(book).last() == some([:bonus_lost])
}

test "a foul only goes by an entry that's its team's foul, in its period and within 5 seconds" {
  (play, is_flagged) = each(
    (foul(305, "4"), true),
    (foul(295, "4"), true),
    (foul(306, "4"), false),
    (foul(294, "4"), false),
    (by_away(foul(300, "3")), false),
    (in_period(2, foul(300, "3")), false),
  )

  var book = lost_while_waiting()
  decide(edit book, adding(play, over: [5]))
  expect flags(book).last() == some(if is_flagged { [:bonus_lost] } else { [] })
}

test "an entry counts the official fouls and its scorer's, up to 5 seconds later in the game" {
  (other, counts) = each(
    (foul(295, "2"), true),
    (foul(294, "2"), false),
    (by_away(foul(400, "2")), false),
    (in_period(2, foul(400, "2")), false),
    (basket(400, "2"), false),
  )

  var book = agreed_book([foul(500, "1")])
  seats = each([Seat.lead][..], [Seat.second][..], Seat.all[..])
  for seat in seats { send(edit book, seat, [other]) }
  send(edit book, :lead, [foul(300, "3")])
  expect book.waiting.last()?.fouls_before == 1 + Int(counts and seats.has(:lead))
}

test "once the referee lets a waiting foul's lost bonus stand, it stays unflagged" {
  var book = lost_while_waiting()
  decide(edit book, adding(foul(300, "3")))
  for play in [foul(300, "3"), foul(300, "4"), by_away(foul(300, "4")), foul(300, "4")] {
    decide(edit book, correcting(6, play))
    expect flags(book).last() == some([])
  }
}

test "a waiting foul is compared with how it was called, whatever is ruled meanwhile" {
  var book = agreed_book([basket(500, "1"), foul(400, "2")])
  send(edit book, :lead, [foul(300, "3")])
  decide(edit book, correcting(1, foul(500, "1")))
  send(edit book, :second, [foul(300, "4")])
  is_undone = each(false, true)
  if is_undone { decide(edit book, striking(1)) }
  decide(edit book, each(accepting(5, over: 6), accepting(6, over: 5)))
  expect flags(book).last() == some(if is_undone { [] } else { [:bonus_gained] })
}

test "of two accounts of a foul in different periods, the accepted one's bonus counts" {
  later = in_period(2, foul(500, "4"))
  var book = agreed_book([foul(500, "1"), foul(400, "2"), later])
  send(edit book, :lead, [foul(300, "3")])
  send(edit book, :second, [in_period(2, foul(300, "3"))])
  decide(edit book, correcting(1, in_period(2, foul(550, "1"))))
  (winner, loser, flag) = each((7, 8, Flag.bonus_lost), (8, 7, Flag.bonus_gained))
  decide(edit book, accepting(winner, over: loser))
  expect flags(book).flat_map(it => it) == [flag]
}

test "a second account of a foul that was official already doesn't change its bonus" {
  var book = agreed_book([foul(500, "1")])
  decide(edit book, adding(foul(300, "2")))
  send(edit book, :second, [foul(300, "3")])
  decide(edit book, striking(1))
  decide(edit book, correcting(3, foul(300, "3")))
  expect flags(book) == [[]] and book.waiting.is_empty()
}

test "a foul that was waiting ahead of another counts toward its bonus, even if it's dismissed" {
  var book = agreed_book([foul(500, "1")])
  for play in [foul(400, "2"), foul(300, "3")] { send(edit book, :lead, [play]) }
  decide(edit book, striking(1))
  is_real = each(true, false)
  decide(edit book, if is_real { accepting(3) } else { dismissing(3) })
  decide(edit book, accepting(4))
  expect flags(book) == if is_real { [[], [:bonus_lost]] } else { [[:bonus_lost]] }
}

test "a waiting foul is flagged if added fouls put it in the bonus, and not for a strike alone" {
  var book = agreed_book([foul(500, "1")])
  send(edit book, :lead, [foul(300, "3")])
  decide(edit book, striking(1))
  are_missed = each(false, true)
  if are_missed {
    for play in [foul(450, "1"), foul(400, "2")] { decide(edit book, adding(play)) }
  }

  decide(edit book, accepting(3))
  expect flags(book) == if are_missed { [[], [], [:bonus_gained]] } else { [[]] }
}

test "a free throw belongs to the nearest foul, or on a tie the earliest" {
  (later_foul, shot, is_flagged) =
    each((296, 299, true), (296, 298, true), (296, 297, false), (300, 300, true), (300, 295, true))

  var book = agreed_book([
    foul(500, "1"),
    foul(400, "2"),
    foul(300, "3"),
    foul(later_foul, "4"),
    by_away(basket(shot, "1", 1)),
  ])

  decide(edit book, striking(1))
  at = book.record.find_where(it => it.id == 9) else panic("the free throw is official")
  expect flags(book)[at] == if is_flagged { [:bonus_lost] } else { [] }
}

test "a free throw needs a foul by the other team at about the same time" {
  shot = by_away(basket(300, "1", 1))
  expect flags(agreed_book([foul(each(295, 300, 305), "1"), shot])) == [[], []]

  other =
    each(foul(306, "1"), foul(294, "1"), by_away(foul(300, "2")), in_period(2, foul(300, "1")))
  expect flags(agreed_book([other, shot])).has([:no_foul])
}
