// Opens the books that earlier builds saved.
part of book

pub Book is store.Row {
  version = 2
  fn upgrade(take old: BookV1) -> Book {
    Book {
      record: old.record.map(it => Recorded { ..it, entries: old.with_counts(it.entries) }),
      waiting: old.with_counts(old.waiting),
      dismissed: old.dismissed,
      last_id: old.last_id,
      withdrawn: old.withdrawn,
    }
  }
}

// Its entries have no counts, and only those whose bonus a ruling had put in doubt have a recall.
type BookV1 {
  record: List<Recorded> = [],
  waiting: List<Entry> = [],
  dismissed: List<Entry> = [],
  last_id: Int = 0,
  recalls: List<Recall> = [],
  withdrawn: List<Entry> = [],
}
  claim every at in 1..@record.size {
    @record[at - 1].play.period < @record[at].play.period
      or (@record[at - 1].play.period == @record[at].play.period
        and @record[at - 1].play.clock >= @record[at].play.clock)
  }

  claim every recorded in @record { has_one_report_each(recorded.entries) }

  // It's a count of plays, so it fits in a Size.
  claim every recall in @recalls { 0 <= recall.fouls_ahead <= 1 << 56 }

pub BookV1 is store.Row

// How many official fouls were ahead of an entry before that ruling, and the book's last id then.
data Recall { entry: Int, fouls_ahead: Int, last_id: Int }

fn BookV1.with_counts(self, entries: [Entry]) -> List<Entry> {
  entries.map(entry => Entry { ..entry, fouls_before: @recalled_count(entry) })
}

// A recall left out its scorer's earlier fouls for as long as they waited too.
fn BookV1.recalled_count(self, entry: Entry) -> Int? {
  recall = try @recalls.first_where(it => it.entry == entry.id)
  backlog = @waiting.count(
    it => it.seat == entry.seat
      and it.id <= recall.last_id
      and are_team_fouls(it.play, entry.play)
      and (-it.play.clock, it.id) < (-entry.play.clock, entry.id)
  )

  recall.fouls_ahead + backlog
}
