// The plays, rulings and books that the tests are written with.
import ./book { Accept, Add, Book, Correct, Dismiss, Ruling, Seat, Strike }
import ./flag { Flag }
import ./play {
  Action, Basket, Foul, LineupChange, Period, Play, Points, SecondsLeft, Substitution,
}
import ./review
import ./setup { Jersey, Limits, Setup, Team }

// The limits are low, so that a few plays reach them.
pub fn small_game() -> Setup {
  starters: List<Jersey> = ["1", "2", "3", "4", "5"]
  Setup {
    home: Team { name: "Hawks", starters, bench: ["6", "7"] },
    away: Team { name: "Owls", starters, bench: ["6", "7"] },
    limits: Limits { player_fouls: 2, team_fouls: 2 },
  }
}

// These make the home team's plays in the first period.
fn home_play(clock: SecondsLeft, take action: Action) -> Play {
  Play { period: 1, clock, team: :home, action }
}

pub fn basket(clock: SecondsLeft, player: Jersey, points: Points = 2) -> Play {
  home_play(clock, :basket(Basket { player, points }))
}

pub fn foul(clock: SecondsLeft, player: Jersey) -> Play { home_play(clock, :foul(Foul { player })) }

pub fn substitution(clock: SecondsLeft, leaving: Jersey, entering: Jersey) -> Play {
  home_play(clock, :substitution(Substitution { leaving, entering }))
}

pub fn lineup_change(clock: SecondsLeft, leaving: [Int], entering: [Int]) -> Play {
  home_play(clock, :lineup_change(LineupChange {
    leaving: jerseys(leaving),
    entering: jerseys(entering),
  }))
}

fn jersey(number: Int) -> Jersey { "{number}" }
pub fn jerseys(numbers: [Int]) -> List<Jersey> { numbers.map(it => jersey(it)) }

pub fn by_away(take play: Play) -> Play { Play { ..play, team: :away } }
pub fn in_period(period: Period, take play: Play) -> Play { Play { ..play, period } }

// At these two stoppages, 4 and 5 leave for 6 and 7, but are paired differently.
pub fn straight(clock: SecondsLeft) -> List<Play> {
  [substitution(clock, "4", "6"), substitution(clock, "5", "7")]
}

pub fn crossed(clock: SecondsLeft) -> List<Play> {
  [substitution(clock, "5", "6"), substitution(clock, "4", "7")]
}

pub fn accepting(entry: Int, over: Int? = none, before: Int? = none) -> Ruling {
  :accept(Accept { entry, over, before })
}

pub fn adding(play: Play, over: List<Int>? = none, before: Int? = none) -> Ruling {
  :add(Add { play, over, before })
}

pub fn correcting(id: Int, play: Play, before: Int? = none) -> Ruling {
  :correct(Correct { id, play, before })
}

pub fn dismissing(entry: Int) -> Ruling { :dismiss(Dismiss { entry }) }
pub fn striking(id: Int) -> Ruling { :strike(Strike { id }) }

// These act on the book of a small game.
pub fn send(edit book: Book, seat: Seat, plays: [Play]) {
  for play in plays { _ = book.enter(small_game(), seat, play) }
}

pub fn decide(edit book: Book, ruling: Ruling) { _ = book.rule(small_game(), ruling) }

pub fn ruled(take book: Book, ruling: Ruling) -> Book {
  decide(edit book, ruling)
  book
}

// The lead scorer sends all their plays first.
pub fn book_of(by_lead: [Play], by_second: [Play]) -> Book {
  var book = Book()
  send(edit book, :lead, by_lead)
  send(edit book, :second, by_second)
  book
}

// Both scorers report each play in turn, so the plays get the ids 1, 3, 5 and so on.
pub fn agreed_book(plays: [Play]) -> Book {
  var book = Book()
  for play in plays {
    for seat in Seat.all { send(edit book, seat, [play]) }
  }

  book
}

// Each official play's flags, in game order.
pub fn flags_in(book: Book) -> List<List<Flag>> {
  review.outcomes(small_game(), book).map(it => it.flags)
}
