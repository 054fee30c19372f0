// Values that several modules' tests share.
import ./setup { Jersey, Limits, Setup, Team }

// The limits are low, so that a few plays reach them.
pub fn small_game() -> Setup {
  starters: List<Jersey> = ["1", "2", "3", "4", "5"]
  Setup {
    home: Team { name: "Hawks", starters, bench: ["6", "7"] },
    away: Team { name: "Owls", starters, bench: ["6", "7"] },
    limits: Limits { player_fouls: 2, team_fouls: 2 },
  }
}
