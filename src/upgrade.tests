// Books that an earlier build saved.
import ./samples { accepting, adding, basket, book_of, correcting, decide, foul, send, striking }

// A book as an earlier build had it.
fn saved(book: Book, recalls: List<Recall>) -> BookV1 {
  BookV1 {
    record: book.record.map(it => Recorded { ..it, entries: without_counts(it.entries) }),
    waiting: without_counts(book.waiting),
    dismissed: book.dismissed,
    last_id: book.last_id,
    recalls,
    withdrawn: book.withdrawn,
  }
}

fn without_counts(entries: [Entry]) -> List<Entry> {
  entries.map(it => Entry { ..it, fouls_before: none })
}

test "a saved book opens with its plays and entries, and the bonuses that it had noted" {
  fouls = [foul(500, "1"), foul(400, "2"), foul(300, "3")]
  var book = book_of(fouls + [basket(200, "1"), basket(100, "1")], fouls)
  decide(edit book, striking(1))
  book.withdraw(:lead, 4)
  opened = Book.upgrade(saved(book, []))
  expect saved(opened, []) == saved(book, [])
  expect opened.record.map(it => it.was_in_bonus) == [false, true]
}

test "a saved foul keeps its remembered bonus, counting those that its scorer had waiting" {
  var book = book_of([foul(500, "1"), foul(400, "2"), foul(300, "3")], [foul(500, "1")])
  decide(edit book, striking(1))
  send(edit book, :lead, [foul(450, "4")])
  is_basket = each(false, true)
  if is_basket { decide(edit book, adding(basket(300, "3"), over: [3])) }

  book = Book.upgrade(saved(book, [Recall { entry: 3, fouls_ahead: 1, last_id: 4 }]))
  decide(edit book, if is_basket { correcting(6, foul(300, "3")) } else { accepting(3) })
  expect book.record is [only] and only.was_in_bonus and only.entries[0].fouls_before == 2
}

test "a saved waiting foul with no remembered bonus goes by the official fouls before it" {
  fouls = [foul(500, "1"), foul(400, "2"), foul(300, "3")]
  var book = Book.upgrade(saved(book_of(fouls, []), []))
  is_in_order = each(true, false)
  if is_in_order {
    send(edit book, :second, fouls)
  } else {
    // These entries wait, so they count toward the second scorer's later one.
    send(edit book, :second, [foul(500, "4"), foul(400, "5"), fouls[2]])
  }

  expect book.record.last()?.was_in_bonus == is_in_order
}
