// Compares the scorers' whole accounts of a stoppage. They see who left and who came on, but not
// who came on for whom, so their entries may agree only when they're taken together.
part of book

// A scorer's account is all their waiting substitutions with one team, period and exact clock.
data Account { seat: Seat, team: Side, period: Int, clock: Int }

fn account_of(seat: Seat, play: Play) -> Account {
  Account { seat, team: play.team, period: play.period, clock: play.clock }
}

fn Account.has(self, entry: Entry) -> Bool {
  entry.play.action.is_substitution() and account_of(entry.seat, entry.play) == self
}

// The other scorer's account for this team and period, at that clock.
fn Account.other_at(self, clock: Int) -> Account {
  Account { ..self, seat: if @seat is :lead { :second } else { :lead }, clock }
}

// Returns the account as one action, unless it's empty, too long or names a player twice.
fn Account.combined(self, waiting: [Entry]) -> Action? {
  var leaving = List<Jersey>(), entering = List<Jersey>()
  for entry in waiting {
    if not @has(entry) { continue }
    if entry.play.action is :substitution(change) {
      leaving.push(change.leaving)
      entering.push(change.entering)
    } else if entry.play.action is :lineup_change(change) {
      leaving.extend(change.leaving)
      entering.extend(change.entering)
    }
  }

  if not (have_lineup_size(leaving, entering) and name_nobody_twice(leaving, entering)) {
    return none
  }

  :lineup_change(LineupChange { leaving, entering })
}

// Returns the other scorer's account that agrees with this one, or of several the one with the
// oldest entry.
fn Account.find_agreeing(self, waiting: [Entry]) -> Account? {
  change = try @combined(waiting)
  var agreeing = List<Account>()
  for clock in @clock - agreeing_seconds..@clock + agreeing_seconds + 1 {
    other = @other_at(clock)
    if other.combined(waiting) is some(theirs) and change.is_same_as(theirs) {
      agreeing.push(other)
    }
  }

  oldest = try waiting.first_where(entry => agreeing.any(it => it.has(entry)))
  account_of(oldest.seat, oldest.play)
}

// The play has the turn of the lead's last entry, since a shooter may leave after a free throw.
fn agreed_stoppage(waiting: [Entry], lead: Account, second: Account) -> Recorded {
  action = lead.combined(waiting) else panic("an account that agrees is one action")
  last = waiting.last_where(it => lead.has(it)) else panic("an account that agrees has an entry")
  Recorded {
    id: last.id,
    play: Play { ..last.play, action },
    entries: waiting.filter(it => lead.has(it) or second.has(it)),
  }
}

fn Book.compare_accounts(edit self, own: Account) {
  other = own.find_agreeing(@waiting) else return
  (lead, second) = if own.seat is :lead { (own, other) } else { (other, own) }
  recorded = agreed_stoppage(@waiting, lead, second)
  @waiting.retain(it => not recorded.entries.has(it))
  @record.insert(place_by_time(@record, recorded), recorded)
}
