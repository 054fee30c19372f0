// These test the rule in scorers.stet. They're here because they make changes that no method does,
// which takes the book's own fields.
import ./samples {
  accepting, book_of, by_away, correcting, crossed, decide, dismissing, foul, in_period,
  lineup_change, send, straight, substitution,
}

test "the rule for scorers lets a stoppage be just what both of them said" {
  before = book_of(straight(300) + [foul(200, "1")], crossed(300)[..1])
  var after = copy before
  send(edit after, :second, crossed(300)[1..])
  expect scorers.adds_own_entry(before, after, :second)
  expect not scorers.adds_own_entry(before, after, :lead)

  match each(0..7) {
    0 => after.waiting.clear()
    1 => after.waiting = before.waiting
    2 => after.record[0].play = lineup_change(300, [3, 4, 5], [2, 6, 7])
    3 => after.record[0].play = lineup_change(300, [4], [6])
    4 => after.record[0].play.clock = 299
    5 => after.record[0].entries[3].play = substitution(300, "4", "6")
    else => after.record[0].is_placed = true
  }

  expect not scorers.adds_own_entry(before, after, :second)
}

test "the rule for scorers refuses an entry that comes with any other change" {
  var before = book_of([foul(500, "1"), foul(400, "2"), foul(300, "3"), foul(200, "4")], [])
  decide(edit before, accepting(1))
  decide(edit before, dismissing(2))
  var after = copy before
  send(edit after, :second, [each(foul(500, "1"), foul(300, "3"), foul(100, "5"))])
  expect scorers.adds_own_entry(before, after, :second)

  match each(0..9) {
    0 => after.dismissed.clear()
    1 => after.waiting.retain(entry => entry.id != 4)
    2 => after.waiting.push(Entry { id: 2, seat: :lead, play: foul(9, "1") })
    3 => after.record[0].was_in_bonus = true
    4 => after.record[0].entries.remove(0)
    5 => after.record[0].is_placed = true
    6 => after.record[after.record.size - 1].lead_turn = 9
    7 => after.waiting[0].fouls_before = 9
    else => after.record[after.record.size - 1].play = foul(9, "1")
  }

  expect not scorers.adds_own_entry(before, after, :second)
}

test "the rule for scorers makes a play official only on the other scorer's matching entry" {
  (seat, play, is_allowed) = each(
    (Seat.second, foul(295, "1"), true),
    (Seat.lead, foul(300, "1"), false),
    (Seat.second, foul(294, "1"), false),
    (Seat.second, foul(300, "2"), false),
    (Seat.second, by_away(foul(300, "1")), false),
    (Seat.second, in_period(2, foul(300, "1")), false),
  )

  var before = book_of([foul(300, "1")], [])
  entries: List<Entry> = [before.waiting[0], Entry { id: 2, seat, play }]
  after = Book { record: [Recorded { id: 1, play: foul(300, "1"), entries }], last_id: 2 }
  expect scorers.adds_own_entry(before, after, seat) == is_allowed

  // The same goes for joining a play that's official already.
  decide(edit before, accepting(1))
  if seat is :second {
    expect scorers.adds_own_entry(before, after, seat) == is_allowed
  }
}

test "the rule for scorers refuses a withdrawal that comes with any other change" {
  slips: List<Play> = [substitution(300, "1", "2"), foul(100, "1")]
  others = [foul(500, "2"), foul(450, "3"), foul(400, "4"), foul(200, "5")]
  var before = book_of(slips + others + straight(300), crossed(300))
  decide(edit before, accepting(3))
  decide(edit before, dismissing(4))
  before.withdraw(:lead, 5)
  var after = copy before
  after.withdraw(:lead, each(1, 2))
  expect scorers.withdraws_own_entry(before, after, :lead)
  expect not scorers.withdraws_own_entry(before, after, :second)

  match each(0..9) {
    0 => after.dismissed.clear()
    1 => after.withdrawn.remove(0)
    2 => after.withdrawn[1].play = foul(9, "1")
    3 => after.waiting.push(after.withdrawn[1])
    4 => after.waiting.retain(entry => entry.id != 6)
    5 => after.record.remove(0)
    6 => after.record[after.record.size - 1].play.clock += 1
    7 => after.waiting[0].fouls_before = 9
    else => after.last_id += 1
  }

  expect not scorers.withdraws_own_entry(before, after, :lead)
}

test "the rule for scorers refuses a withdrawal from behind a play" {
  var before = book_of([foul(500, "1")], each(List<Play>(), [foul(500, "1")]))
  decide(
    edit before,
    if before.record.is_empty() { accepting(1) } else { correcting(1, foul(500, "2")) },
  )
  var after = copy before
  after.withdrawn.push(after.record[0].entries.remove(0))
  expect not scorers.withdraws_own_entry(before, after, :lead)
}
