import ./samples { agreed_book, basket, by_away, decide, flags_in, foul, in_period, striking }

test "a free throw belongs to the nearest foul, or on a tie the earliest" {
  (later_foul, shot, is_flagged) =
    each((296, 299, true), (296, 298, true), (296, 297, false), (300, 300, true), (300, 295, true))

  var book = agreed_book([
    foul(500, "1"),
    foul(400, "2"),
    foul(300, "3"),
    foul(later_foul, "4"),
    by_away(basket(shot, "1", 1)),
  ])

  decide(edit book, striking(1))
  at = book.record.find_where(it => it.id == 9) else panic("the free throw is official")
  expect flags_in(book)[at] == if is_flagged { [:bonus_lost] } else { [] }
}

test "a free throw needs a foul by the other team at about the same time" {
  shot = by_away(basket(300, "1", 1))
  expect flags_in(agreed_book([foul(each(295, 300, 305), "1"), shot])) == [[], []]

  other =
    each(foul(306, "1"), foul(294, "1"), by_away(foul(300, "2")), in_period(2, foul(300, "1")))
  expect flags_in(agreed_book([other, shot])).has([:no_foul])
}
