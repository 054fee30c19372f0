// What the league fixes before a game: the teams, their rosters and the limits on fouls.
import json { Json }

pub type Side = home | away
pub Side is Json

pub fn Side.opponent(self) -> Side {
  if self is :home { :away } else { :home }
}

// A jersey number is text, since 0 and 00 are different players.
pub type Jersey = Text where is_jersey(it), "must be one or two digits"

fn is_jersey(text: Str) -> Bool { 1 <= text.size <= 2 and text.bytes.all(c => c.is_digit()) }

pub type TeamName = Text where 1 <= it.size <= 200

pub data Team is Json { name: TeamName, starters: List<Jersey>, bench: List<Jersey> = [] }
  where starters.size == 5, "needs five starters",
    are_different(starters) and are_different(bench) and not bench.any(it => starters.has(it)),
    "lists a number twice"

pub fn are_different(players: [Jersey]) -> Bool {
  every i in 0..players.size {
    every j in 0..i { players[i] != players[j] }
  }
}

pub fn Team.has(self, player: Jersey) -> Bool { @starters.has(player) or @bench.has(player) }

pub type FoulLimit = Int where it >= 1

pub data Limits is Json {
  player_fouls: FoulLimit,  // This many put a player out of the game.
  team_fouls: FoulLimit,    // This many in a period put the opponent in the bonus.
}

pub data Setup is Json { home: Team, away: Team, limits: Limits }

pub fn Setup.team(self, side: Side) -> read Team {
  match side {
    :home => @home
    :away => @away
  }
}
