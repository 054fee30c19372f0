// Values that several modules' tests share.
import ./play {
  Action, Basket, Foul, LineupChange, Period, Play, Points, SecondsLeft, Substitution,
}
import ./setup { Jersey, Limits, Setup, Team }

// The limits are low, so that a few plays reach them.
pub fn small_game() -> Setup {
  starters: List<Jersey> = ["1", "2", "3", "4", "5"]
  Setup {
    home: Team { name: "Hawks", starters, bench: ["6", "7"] },
    away: Team { name: "Owls", starters, bench: ["6", "7"] },
    limits: Limits { player_fouls: 2, team_fouls: 2 },
  }
}

// These make the home team's plays in the first period.
fn home_play(clock: SecondsLeft, take action: Action) -> Play {
  Play { period: 1, clock, team: :home, action }
}

pub fn basket(clock: SecondsLeft, player: Jersey, points: Points = 2) -> Play {
  home_play(clock, :basket(Basket { player, points }))
}

pub fn foul(clock: SecondsLeft, player: Jersey) -> Play { home_play(clock, :foul(Foul { player })) }

pub fn substitution(clock: SecondsLeft, leaving: Jersey, entering: Jersey) -> Play {
  home_play(clock, :substitution(Substitution { leaving, entering }))
}

pub fn lineup_change(clock: SecondsLeft, leaving: [Int], entering: [Int]) -> Play {
  home_play(clock, :lineup_change(LineupChange {
    leaving: jerseys(leaving),
    entering: jerseys(entering),
  }))
}

fn jersey(number: Int) -> Jersey { "{number}" }
pub fn jerseys(numbers: [Int]) -> List<Jersey> { numbers.map(it => jersey(it)) }

pub fn by_away(take play: Play) -> Play { Play { ..play, team: :away } }
pub fn in_period(period: Period, take play: Play) -> Play { Play { ..play, period } }
