import ./samples {
  accepting, adding, basket, book_of, by_away, correcting, crossed, decide, dismissing, foul,
  in_period, lineup_change, send, small_game, straight, striking, substitution,
}

test "entries that agree become one play, at the lead scorer's time" {
  var book = Book()
  reports = [(Seat.lead, basket(500, "1")), (Seat.second, basket(each(495, 500, 505), "1"))]
  for (seat, play) in each(reports, [reports[1], reports[0]]) { send(edit book, seat, [play]) }
  expect book.plays() == [basket(500, "1")] and book.waiting.is_empty()
}

test "entries that differ in anything else both wait" {
  other = each(
    basket(494, "1"),
    basket(506, "1"),
    basket(500, "2"),
    basket(500, "1", 3),
    by_away(basket(500, "1")),
    in_period(2, basket(500, "1")),
    foul(500, "1"),
  )

  book = book_of([basket(500, "1")], [other])
  expect book.record.is_empty() and book.waiting.size == 2
}

test "a scorer can't agree with themselves, or confirm a play twice" {
  shot = basket(500, "1", 1)
  expect book_of([shot, shot], []).record.is_empty()
  expect book_of([shot, shot], [shot, shot]).plays() == [shot, shot]

  book = book_of([shot], [shot, shot])
  expect book.plays() == [shot] and book.waiting.size == 1
}

test "two like plays close together pair off in order" {
  book = book_of([basket(300, "1"), basket(296, "1")], [basket(297, "1"), basket(293, "1")])
  expect book.record.size == 2 and book.waiting.is_empty()
}

test "the record is in game order, and then in the lead scorer's" {
  (early, late) = (basket(590, "1"), in_period(2, basket(599, "1")))
  (whistle, change) = (foul(300, "2"), substitution(300, "2", "6"))
  book = book_of([late, whistle, change, early], [change, early, late, whistle])
  expect book.plays() == [early, whistle, change, late]
}

test "an entry has to name players on the roster" {
  var book = Book()
  play = each(basket(9, "8"), foul(9, "01"), substitution(9, "1", "8"), substitution(9, "8", "6"))
  expect book.enter(small_game(), :lead, play) fails :not_on_roster
}

test "one scorer can't use up the other's entries" {
  var book = book_of(List.filled(max_entries_per_scorer, foul(9, "1")), [foul(9, "1")])
  expect book.enter(small_game(), :lead, foul(9, "1")) fails :too_many_entries
  send(edit book, :second, [foul(9, "1")])
  expect book.record.size == 2
}

test "accepting one side of a conflict settles both" {
  var book = book_of([basket(500, "1")], [basket(500, "2")])
  decide(edit book, accepting(2, over: 1))
  expect book.plays() == [basket(500, "2")] and book.waiting.is_empty()
  expect decide(edit book, accepting(each(1, 2))) fails :not_waiting
}

test "a late report of an accepted play doesn't count again" {
  var book = book_of([basket(500, "1")], [])
  decide(edit book, accepting(1))
  send(edit book, :second, [basket(497, "1")])
  expect book.plays() == [basket(500, "1")] and book.waiting.is_empty()
}

test "a dismissed entry no longer matches" {
  var book = book_of([basket(500, "1")], [])
  decide(edit book, dismissing(1))
  send(edit book, :second, [basket(500, "1")])
  expect book.record.is_empty() and book.waiting.size == 1
}

test "the referee can order plays at the same time" {
  var book = book_of([substitution(300, "2", "6")], [substitution(300, "2", "6"), foul(300, "2")])
  decide(edit book, accepting(3, before: 1))
  expect book.plays() == [foul(300, "2"), substitution(300, "2", "6")]
}

test "a play that the referee slips in doesn't upset the order of two substitutions" {
  (off, back_on) = (substitution(300, "1", "6"), substitution(300, "2", "1"))
  var book = book_of([off, back_on], [off])
  decide(edit book, adding(foul(300, "1"), before: 1))
  if each(true, false) {
    send(edit book, :second, [back_on])
  } else {
    decide(edit book, accepting(2))
  }

  expect book.plays() == [foul(300, "1"), off, back_on]
}

test "a play that the referee moves later doesn't take another along" {
  sent = [foul(300, "1"), foul(300, "2"), foul(300, "3"), foul(300, "4")]
  var book = book_of(sent, [sent[0], sent[2], sent[3]])
  decide(edit book, correcting(1, sent[0], before: 4))
  send(edit book, :second, [sent[1]])
  expect book.record.map(it => it.id) == [2, 3, 1, 4]
}

test "a play that's added over the lead's entry takes its turn, at the referee's time" {
  change = substitution(300, "5", "6")
  var book = book_of([foul(200, "4"), change], [change, foul(200, "3")])
  (over, ids) =
    each(([1, 4][..], [5, 2]), ([4, 1][..], [5, 2]), ([1][..], [5, 2]), ([4][..], [2, 5]))
  decide(edit book, adding(foul(300, "5"), over: copy over))
  expect book.record.map(it => it.id) == ids and book.record.all(it => it.play.clock == 300)
}

test "a play keeps the lead's turn when others come later, and when its time is corrected" {
  change = substitution(300, "5", "6")
  var book = book_of([foul(300, "4"), change], [foul(298, "5")])
  decide(edit book, accepting(3, over: 1))
  send(edit book, :second, [change])
  expect book.record.map(it => it.id) == [3, 2]
  for clock in [200, 300] { decide(edit book, correcting(3, foul(clock, "5"))) }
  expect book.record.map(it => it.id) == [3, 2]
}

test "`before` overrides the lead's turn, at the lead's time" {
  var book = book_of([foul(300, "1"), foul(300, "2")], [foul(300, "1"), foul(298, "3")])
  decide(edit book, accepting(4, over: 2, before: 1))
  expect book.plays() == [foul(300, "3"), foul(300, "1")]
}

test "an entry that's accepted over the lead's in another period keeps its own time and turn" {
  change = substitution(300, "5", "6")
  var book = book_of([in_period(2, foul(300, "5")), change], [change, foul(300, "5")])
  decide(edit book, accepting(4, over: 1))
  expect book.plays() == [change, foul(300, "5")]
}

test "a refused ruling changes nothing" {
  (ruling, refusal) = each(
    (accepting(9), Refusal.not_waiting),
    (accepting(2, over: 2), Refusal.not_waiting),
    (accepting(2, over: 3), Refusal.same_scorer),
    (accepting(2, before: 1), Refusal.not_simultaneous),
    (accepting(3), Refusal.impossible_substitution),
    (adding(foul(9, "99")), Refusal.not_on_roster),
    (correcting(1, foul(9, "99")), Refusal.not_on_roster),
    (correcting(1, substitution(9, "1", "2")), Refusal.impossible_substitution),
    (correcting(2, foul(9, "1")), Refusal.no_such_play),
    (striking(2), Refusal.no_such_play),
  )

  before = book_of([foul(500, "1"), foul(400, "2"), substitution(300, "6", "7")], [foul(500, "1")])
  var book = copy before
  expect decide(edit book, ruling) fails e and e == refusal
  expect book == before
}

test "a play that the referee adds counts once, whenever the scorers report it" {
  shot = basket(500, "1")
  var book = book_of(each(List<Play>(), [shot]), [])
  is_lead_late = book.waiting.is_empty()
  decide(edit book, adding(shot))
  if is_lead_late { send(edit book, :lead, [shot]) }
  send(edit book, :second, [shot])
  expect book.plays() == [shot] and book.waiting.is_empty()
}

test "a late report neither repeats a corrected play nor undoes the correction" {
  var book = book_of([basket(500, "1")], [])
  decide(edit book, accepting(1))
  decide(edit book, correcting(1, basket(500, "2")))
  send(edit book, :second, [basket(500, each("1", "2"))])
  expect book.plays() == [basket(500, "2")] and book.waiting.is_empty()
}

test "a corrected play only moves if its time changes" {
  var book = book_of([foul(300, "1")], [foul(300, "1"), foul(300, "2")])
  decide(edit book, accepting(3, before: 1))
  decide(edit book, correcting(3, foul(300, "3")))
  expect book.plays() == [foul(300, "3"), foul(300, "1")]
  decide(edit book, correcting(3, foul(299, "3")))
  expect book.plays() == [foul(300, "1"), foul(299, "3")]
}

test "a struck play's entries are dismissed" {
  var book = book_of([foul(300, "1")], [foul(300, "1")])
  decide(edit book, striking(1))
  expect book.record.is_empty() and book.waiting.is_empty() and book.dismissed.size == 2
}

test "a dismissed entry still counts toward its scorer's limit" {
  var book = book_of(List.filled(1_000, foul(9, "1")), [])
  decide(edit book, dismissing(1))
  expect book.enter(small_game(), :lead, foul(9, "1")) fails :too_many_entries
}

test "each part counts toward its scorer's limit" {
  var book = book_of(List.filled(998, foul(9, "1")), [])
  decide(edit book, adding(lineup_change(300, [4, 5], [6, 7])))
  send(edit book, :lead, [substitution(300, "4", "6"), substitution(300, "5", "7")])
  expect book.record[0].entries.size == 2
  expect book.enter(small_game(), :lead, foul(9, "1")) fails :too_many_entries
}

test "the rule for scorers lets a stoppage be just what both of them said" {
  before = book_of(straight(300) + [foul(200, "1")], crossed(300)[..1])
  var after = copy before
  send(edit after, :second, crossed(300)[1..])
  expect scorers.adds_own_entry(before, after, :second)
  expect not scorers.adds_own_entry(before, after, :lead)

  match each(0..7) {
    0 => after.waiting.clear()
    1 => after.waiting = before.waiting
    2 => after.record[0].play = lineup_change(300, [3, 4, 5], [2, 6, 7])
    3 => after.record[0].play = lineup_change(300, [4], [6])
    4 => after.record[0].play.clock = 299
    5 => after.record[0].entries[3].play = substitution(300, "4", "6")
    else => after.record[0].is_placed = true
  }

  expect not scorers.adds_own_entry(before, after, :second)
}

// No method does any of this, so it takes a test that can reach the book's fields.
test "the rule for scorers refuses an entry that comes with any other change" {
  var before = book_of([foul(500, "1"), foul(400, "2"), foul(300, "3"), foul(200, "4")], [])
  decide(edit before, accepting(1))
  decide(edit before, dismissing(2))
  var after = copy before
  send(edit after, :second, [each(foul(500, "1"), foul(300, "3"), foul(100, "5"))])
  expect scorers.adds_own_entry(before, after, :second)

  match each(0..9) {
    0 => after.dismissed.clear()
    1 => after.waiting.retain(entry => entry.id != 4)
    2 => after.waiting.push(Entry { id: 2, seat: :lead, play: foul(9, "1") })
    3 => after.record[0].was_in_bonus = true
    4 => after.record[0].entries.remove(0)
    5 => after.record[0].is_placed = true
    6 => after.record[after.record.size - 1].lead_turn = 9
    7 => after.waiting[0].fouls_before = 9
    else => after.record[after.record.size - 1].play = foul(9, "1")
  }

  expect not scorers.adds_own_entry(before, after, :second)
}

test "the rule for scorers makes a play official only on the other scorer's matching entry" {
  (seat, play, is_allowed) = each(
    (Seat.second, foul(295, "1"), true),
    (Seat.lead, foul(300, "1"), false),
    (Seat.second, foul(294, "1"), false),
    (Seat.second, foul(300, "2"), false),
    (Seat.second, by_away(foul(300, "1")), false),
    (Seat.second, in_period(2, foul(300, "1")), false),
  )

  var before = book_of([foul(300, "1")], [])
  entries: List<Entry> = [before.waiting[0], Entry { id: 2, seat, play }]
  after = Book { record: [Recorded { id: 1, play: foul(300, "1"), entries }], last_id: 2 }
  expect scorers.adds_own_entry(before, after, seat) == is_allowed

  // The same goes for joining a play that's official already.
  decide(edit before, accepting(1))
  if seat is :second {
    expect scorers.adds_own_entry(before, after, seat) == is_allowed
  }
}

test "the rule for scorers refuses a withdrawal that comes with any other change" {
  slips: List<Play> = [substitution(300, "1", "2"), foul(100, "1")]
  others = [foul(500, "2"), foul(450, "3"), foul(400, "4"), foul(200, "5")]
  var before = book_of(slips + others + straight(300), crossed(300))
  decide(edit before, accepting(3))
  decide(edit before, dismissing(4))
  before.withdraw(:lead, 5)
  var after = copy before
  after.withdraw(:lead, each(1, 2))
  expect scorers.withdraws_own_entry(before, after, :lead)
  expect not scorers.withdraws_own_entry(before, after, :second)

  match each(0..9) {
    0 => after.dismissed.clear()
    1 => after.withdrawn.remove(0)
    2 => after.withdrawn[1].play = foul(9, "1")
    3 => after.waiting.push(after.withdrawn[1])
    4 => after.waiting.retain(entry => entry.id != 6)
    5 => after.record.remove(0)
    6 => after.record[after.record.size - 1].play.clock += 1
    7 => after.waiting[0].fouls_before = 9
    else => after.last_id += 1
  }

  expect not scorers.withdraws_own_entry(before, after, :lead)
}

test "the rule for scorers refuses a withdrawal from behind a play" {
  var before = book_of([foul(500, "1")], each(List<Play>(), [foul(500, "1")]))
  decide(
    edit before,
    if before.record.is_empty() { accepting(1) } else { correcting(1, foul(500, "2")) },
  )
  var after = copy before
  after.withdrawn.push(after.record[0].entries.remove(0))
  expect not scorers.withdraws_own_entry(before, after, :lead)
}

// A book as an earlier build had it.
fn saved(book: Book, recalls: List<Recall>) -> BookV1 {
  BookV1 {
    record: book.record.map(it => Recorded { ..it, entries: without_counts(it.entries) }),
    waiting: without_counts(book.waiting),
    dismissed: book.dismissed,
    last_id: book.last_id,
    recalls,
    withdrawn: book.withdrawn,
  }
}

fn without_counts(entries: [Entry]) -> List<Entry> {
  entries.map(it => Entry { ..it, fouls_before: none })
}

test "a saved book opens with its plays and entries, and the bonuses that it had noted" {
  fouls = [foul(500, "1"), foul(400, "2"), foul(300, "3")]
  var book = book_of(fouls + [basket(200, "1"), basket(100, "1")], fouls)
  decide(edit book, striking(1))
  book.withdraw(:lead, 4)
  opened = Book.upgrade(saved(book, []))
  expect saved(opened, []) == saved(book, [])
  expect opened.record.map(it => it.was_in_bonus) == [false, true]
}

test "a saved foul keeps its remembered bonus, counting those that its scorer had waiting" {
  var book = book_of([foul(500, "1"), foul(400, "2"), foul(300, "3")], [foul(500, "1")])
  decide(edit book, striking(1))
  send(edit book, :lead, [foul(450, "4")])
  is_basket = each(false, true)
  if is_basket { decide(edit book, adding(basket(300, "3"), over: [3])) }

  book = Book.upgrade(saved(book, [Recall { entry: 3, fouls_ahead: 1, last_id: 4 }]))
  decide(edit book, if is_basket { correcting(6, foul(300, "3")) } else { accepting(3) })
  expect book.record is [only] and only.was_in_bonus and only.entries[0].fouls_before == 2
}

test "a saved waiting foul with no remembered bonus goes by the official fouls before it" {
  fouls = [foul(500, "1"), foul(400, "2"), foul(300, "3")]
  var book = Book.upgrade(saved(book_of(fouls, []), []))
  is_in_order = each(true, false)
  if is_in_order {
    send(edit book, :second, fouls)
  } else {
    // These entries wait, so they count toward the second scorer's later one.
    send(edit book, :second, [foul(500, "4"), foul(400, "5"), fouls[2]])
  }

  expect book.record.last()?.was_in_bonus == is_in_order
}
