// An earlier stoppage comes first. A scorer who's behind may be reporting one, so two substitutions
// or accounts that agree are held back while either could belong to it.
part of book

// Returns the position of the oldest entry that agrees with this substitution, and isn't held back.
fn find_substitution_partner(waiting: [Entry], entry: Entry) -> Size? {
  proved require entry.play.action.is_substitution()
  claim result == waiting.find_where(it => is_partner(waiting, it, entry.seat, entry.play))

  // The earliest substitution that agrees holds back any later one, so no other needs a look.
  earliest = try waiting
    .filter_map(it => if it.pairs_with(entry) { some(it.play.clock) } else { none })
    .max()
  own = account_of(entry.seat, entry.play)
  is_held = is_held_back(waiting, entry.play.action, own, own.other_at(earliest))
  spec first =
    waiting.first_where(it => it.pairs_with(entry) and it.play.clock == earliest) else entry
  prove is_held == not is_partner(waiting, first, entry.seat, entry.play) by {
    same_players_fit_alike(waiting, first.play, entry.play)
  }

  prove every it in waiting {
    is_partner(waiting, it, entry.seat, entry.play)
      == (not is_held and it.pairs_with(entry) and it.play.clock == earliest)
  } by {
    only_earliest_pairs(waiting, first, it, entry)
  }

  if is_held { return none }
  waiting.find_where(it => it.pairs_with(entry) and it.play.clock == earliest)
}

// Two scorers have both reported this change, in these accounts. If one of them has it waiting at
// an earlier time too, the other may be behind, and reporting that stoppage.
fn is_held_back(waiting: [Entry], change: Action, a: Account, b: Account) -> Bool {
  proved require change.is_substitution() and -5 <= a.clock - b.clock <= 5
  claim result
    == (fits_earlier(waiting, change.leavers(), change.entrants(), a.clock, b)
      or fits_earlier(waiting, change.leavers(), change.entrants(), b.clock, a))

  a.is_preceded_by(waiting, change, b.clock + agreeing_seconds)
    or b.is_preceded_by(waiting, change, a.clock + agreeing_seconds)
}

// Returns whether its scorer has an earlier account with this change, back as far as that clock.
fn Account.is_preceded_by(self, waiting: [Entry], change: Action, earliest: Int) -> Bool {
  proved require change.is_substitution()
  claim result == any clock in @clock + 1..earliest + 1 {
    Account { ..self, clock }.has_players(waiting, change.leavers(), change.entrants())
  }

  for clock in @clock + 1..earliest + 1 {
    if Account { ..self, clock }.includes(waiting, change) { return true }
  }

  false
}

fn Account.includes(self, waiting: [Entry], action: Action) -> Bool {
  claim result
    == (action.is_substitution() and @has_players(waiting, action.leavers(), action.entrants()))

  (leaving, entering) = @players(waiting)
  match action {
    :basket(_) | :foul(_) => false
    :substitution(change) => leaving.has(change.leaving) and entering.has(change.entering)
    :lineup_change(change) =>
      change.leaving.all(it => leaving.has(it)) and change.entering.all(it => entering.has(it))
  }
}

// The rule for holding back, in the README's words.

spec fn Account.has_players(self, waiting: [Entry], leavers: [Jersey], entrants: [Jersey]) -> Bool {
  (every player in leavers { @leavers(waiting).has(player) })
    and (every player in entrants { @entrants(waiting).has(player) })
}

// These players, reported at this clock, fit an earlier account from the scorer of `other`.
spec fn fits_earlier(
  waiting: [Entry],
  leavers: [Jersey],
  entrants: [Jersey],
  reported: Int,
  other: Account,
) -> Bool {
  any clock: Int {
    clock > other.clock
      and -5 <= clock - reported <= 5
      and Account { ..other, clock }.has_players(waiting, leavers, entrants)
  }
}

// Whether this is a substitution that fits an account which that scorer has waiting before `other`.
spec fn is_for_earlier(waiting: [Entry], play: Play, seat: Seat, other: Play) -> Bool {
  action = play.action
  action.is_substitution()
    and fits_earlier(
      waiting,
      action.leavers(),
      action.entrants(),
      play.clock,
      account_of(seat, other),
    )
}

// Of the entries that agree with a new substitution, `first` is the earliest in the game. This
// shows that another is a partner just if it has the same clock, and `first` is a partner too. A
// later one is held back by the account that `first` is in.
proof fn only_earliest_pairs(waiting: [Entry], first: Entry, other: Entry, new: Entry) {
  require new.play.action.is_substitution() and waiting.has(first) and first.pairs_with(new)
  require not other.pairs_with(new) or other.play.clock <= first.play.clock
  claim is_partner(waiting, other, new.seat, new.play)
    == (is_partner(waiting, first, new.seat, new.play)
      and other.pairs_with(new)
      and other.play.clock == first.play.clock)

  account = account_of(first.seat, first.play)
  has_entries_players(account, waiting)
  prove account.has_players(waiting, new.play.action.leavers(), new.play.action.entrants())
  if other.pairs_with(new) { same_players_fit_alike(waiting, first.play, other.play) }
}

// Shows that two substitutions with the same players fit the same accounts, whatever their order
// and form. So holding back need only be worked out for one of them.
proof fn same_players_fit_alike(waiting: [Entry], a: Play, b: Play) {
  require is_among(a.action, b.action) and is_among(b.action, a.action)
  claim every account: Account {
    account.has_players(waiting, a.action.leavers(), a.action.entrants())
      == account.has_players(waiting, b.action.leavers(), b.action.entrants())
  }
}
