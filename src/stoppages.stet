// Compares the scorers' whole accounts of a stoppage. They see who left and who came on, but not
// who came on for whom, so their entries may agree only when they're taken together.
part of book

// A scorer's account is all their waiting substitutions with one team, period and exact clock.
data Account { seat: Seat, team: Side, period: Int, clock: Int }

fn account_of(seat: Seat, play: Play) -> Account {
  Account { seat, team: play.team, period: play.period, clock: play.clock }
}

fn Account.has(self, entry: Entry) -> Bool {
  // The claims below call this too, so it needs one of its own.
  claim result
    == (entry.play.action.leavers().size > 0
      and entry.seat == @seat
      and entry.play.team == @team
      and entry.play.period == @period
      and entry.play.clock == @clock)

  entry.play.action.is_substitution() and account_of(entry.seat, entry.play) == self
}

// The other scorer's account for this team and period, at that clock.
fn Account.other_at(self, clock: Int) -> Account {
  Account { ..self, seat: if @seat is :lead { :second } else { :lead }, clock }
}

// Returns who leaves and who enters, in the order sent.
fn Account.players(self, waiting: [Entry]) -> (List<Jersey>, List<Jersey>) {
  claim result.0 == @leavers(waiting) and result.1 == @entrants(waiting)

  var leaving = List<Jersey>(), entering = List<Jersey>()
  for done, entry in waiting {
    invariant leaving == @leavers(waiting[..done]) and entering == @entrants(waiting[..done])

    if not @has(entry) { continue }
    if entry.play.action is :substitution(change) {
      leaving.push(change.leaving)
      entering.push(change.entering)
    } else if entry.play.action is :lineup_change(change) {
      leaving.extend(change.leaving)
      entering.extend(change.entering)
    }
  }

  (leaving, entering)
}

// Returns the account as one action, unless it's empty, too long or names a player twice.
fn Account.combined(self, waiting: [Entry]) -> Action? {
  claim (result is not none) == @is_one_change(waiting)
  claim if result is some(action) { @is_combined_in(waiting, action) }

  (leaving, entering) = @players(waiting)
  if not (have_lineup_size(leaving, entering) and name_nobody_twice(leaving, entering)) {
    return none
  }

  :lineup_change(LineupChange { leaving, entering })
}

// Returns the other scorer's account that agrees with this one, and isn't held back.
fn Account.find_agreeing(self, waiting: [Entry]) -> Account? {
  claim if result is some(other) { can_merge(waiting, self, other) }
  claim if result is none {
    every other: Account { not can_merge(waiting, self, other) }
  }

  change = try @combined(waiting)
  for clock in @clock - agreeing_seconds..@clock + agreeing_seconds + 1 {
    invariant every it: Account { it.clock >= clock or not can_merge(waiting, self, it) }

    other = @other_at(clock)
    if other.combined(waiting) is some(theirs)
        and change.is_same_as(theirs)
        and not is_held_back(waiting, change, self, other) {
      return other
    }
  }

  none
}

// The play has the turn of the lead's last entry, since a shooter may leave after a free throw.
fn agreed_stoppage(waiting: [Entry], lead: Account, second: Account) -> Recorded {
  proved require lead.seat is :lead and accounts_agree(waiting, lead, second)
  claim is_made_of(result, waiting, lead, second)
  claim scorers.is_agreed_change(result)
  claim result.entries == waiting.filter(it => result.entries.has(it))

  proof has_entries_players(lead, waiting)
  proof has_entries_players(second, waiting)
  action = lead.combined(waiting) else panic("an account that agrees is one action")
  last = waiting.last_where(it => lead.has(it)) else panic("an account that agrees has an entry")
  entries = waiting.filter(it => lead.has(it) or second.has(it))
  proof filter_same(waiting, it => lead.has(it) or second.has(it), it => entries.has(it))
  prove entries.has(last)
  prove every entry in entries { is_among(entry.play.action, action) }
  prove every player in action.leavers() {
    any it in entries { it.seat is :lead and it.play.action.leavers().has(player) }
  }

  prove every player in action.entrants() {
    any it in entries { it.seat is :lead and it.play.action.entrants().has(player) }
  }

  prove every player in action.leavers() {
    any it in entries { it.seat is :second and it.play.action.leavers().has(player) }
  }

  prove every player in action.entrants() {
    any it in entries { it.seat is :second and it.play.action.entrants().has(player) }
  }

  Recorded { id: last.id, play: Play { ..last.play, action }, entries }
}

fn Book.compare_accounts(edit self, own: Account) {
  claim is_compared(old self, self, own)
  claim keeps_entries(old self, self)
  claim if is_in_turn(old @record) { is_in_turn(@record) }
  claim self == old self or scorers.only_merges(old self, self)

  other = own.find_agreeing(@waiting) else return
  (lead, second) = if own.seat is :lead { (own, other) } else { (other, own) }
  recorded = agreed_stoppage(@waiting, lead, second)
  place = place_by_time(@record, recorded)
  prove is_in_game_order(@record)
  @waiting.retain(it => not recorded.entries.has(it))
  prove every entry: Entry {
    @waiting.count_of(entry) + recorded.entries.count_of(entry) == (old @waiting).count_of(entry)
  }

  @insert(place, recorded)
  prove scorers.only_merges_at(old self, self, place)
}

// What the comparison has to do, in the README's words.

spec fn Account.leavers(self, waiting: [Entry]) -> [Jersey] {
  waiting.filter(it => @has(it)).flat_map(it => it.play.action.leavers())
}

spec fn Account.entrants(self, waiting: [Entry]) -> [Jersey] {
  waiting.filter(it => @has(it)).flat_map(it => it.play.action.entrants())
}

spec fn has_no_repeat(players: [Jersey]) -> Bool {
  every i in 0..players.size {
    every j in 0..i { players[i] != players[j] }
  }
}

spec fn Account.is_one_change(self, waiting: [Entry]) -> Bool {
  (leavers, entrants) = (@leavers(waiting), @entrants(waiting))
  1 <= leavers.size <= 5
    and entrants.size == leavers.size
    and has_no_repeat(leavers)
    and has_no_repeat(entrants)
    and every player in entrants { not leavers.has(player) }
}

spec fn Account.is_combined_in(self, waiting: [Entry], action: Action) -> Bool {
  action is :lineup_change(change)
    and change.leaving == @leavers(waiting)
    and change.entering == @entrants(waiting)
}

spec fn are_same_players(a: [Jersey], b: [Jersey]) -> Bool {
  (every player in a { b.has(player) }) and (every player in b { a.has(player) })
}

spec fn accounts_agree(waiting: [Entry], a: Account, b: Account) -> Bool {
  a.seat != b.seat
    and a.team == b.team
    and a.period == b.period
    and -5 <= a.clock - b.clock <= 5
    and a.is_one_change(waiting)
    and b.is_one_change(waiting)
    and are_same_players(a.leavers(waiting), b.leavers(waiting))
    and are_same_players(a.entrants(waiting), b.entrants(waiting))
}

spec fn can_merge(waiting: [Entry], a: Account, b: Account) -> Bool {
  accounts_agree(waiting, a, b)
    and not fits_earlier(waiting, a.leavers(waiting), a.entrants(waiting), a.clock, b)
    and not fits_earlier(waiting, b.leavers(waiting), b.entrants(waiting), b.clock, a)
}

spec fn is_made_of(new: Recorded, waiting: [Entry], lead: Account, second: Account) -> Bool {
  new.entries == waiting.filter(it => lead.has(it) or second.has(it))
    and lead.is_combined_in(waiting, new.play.action)
    and account_of(:lead, new.play) == lead
    and new.id == waiting.last_where(it => lead.has(it))?.id
    and new.turn() == new.id
}

// Two accounts that can be merged become one play, and nothing else changes.
spec fn is_compared(before: Book, after: Book, own: Account) -> Bool {
  if every other: Account { not can_merge(before.waiting, own, other) } { return after == before }
  any other: Account {
    (lead, second) = if own.seat is :lead { (own, other) } else { (other, own) }
    can_merge(before.waiting, own, other) and any at, new in after.record {
      without(after.record, at) == before.record
        and is_made_of(new, before.waiting, lead, second)
        and after.waiting == before.waiting.filter(it => not new.entries.has(it))
    }
  }
}

// There's never a choice of accounts, since the earliest that agrees holds the others back.
pub proof fn merges_one_way(waiting: [Entry], own: Account, a: Account, b: Account) {
  require can_merge(waiting, own, a) and can_merge(waiting, own, b)
  claim a == b
}

// Shows that an account's players are just those of its entries.
proof fn has_entries_players(account: Account, waiting: [Entry]) {
  claim every player: Jersey {
    account.leavers(waiting).has(player) == any entry in waiting {
      account.has(entry) and entry.play.action.leavers().has(player)
    }
  }

  claim every player: Jersey {
    account.entrants(waiting).has(player) == any entry in waiting {
      account.has(entry) and entry.play.action.entrants().has(player)
    }
  }

  if not waiting.is_empty() { has_entries_players(account, waiting[..waiting.size - 1]) }
}
