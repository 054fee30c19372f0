// One thing that happened in a game, as a scorer or the referee describes it.
import json { Json }
import ./setup { Jersey, Setup, Side, are_different }

pub type Period = Int where 1 <= it <= 99
pub type SecondsLeft = Int where 0 <= it <= 3600
pub type Points = Int where 1 <= it <= 3

pub data Basket { player: Jersey, points: Points }
pub data Foul { player: Jersey }

pub data Substitution { leaving: Jersey, entering: Jersey }
  where leaving != entering, "needs two different players"

// Several players are substituted at once.
pub data LineupChange { leaving: List<Jersey>, entering: List<Jersey> }
  where have_lineup_size(leaving, entering), "needs 1 to 5 players leaving, and as many entering",
    name_nobody_twice(leaving, entering), "lists a number twice"

pub fn have_lineup_size(leaving: [Jersey], entering: [Jersey]) -> Bool {
  1 <= leaving.size <= 5 and entering.size == leaving.size
}

pub fn name_nobody_twice(leaving: [Jersey], entering: [Jersey]) -> Bool {
  are_different(leaving) and are_different(entering) and not entering.any(it => leaving.has(it))
}

pub type Action =
  | basket(Basket)
  | foul(Foul)
  | substitution(Substitution)
  | lineup_change(LineupChange)

pub Action is Json { tag = :member("type") }

// Here and elsewhere, a substitution is either form.
pub fn Action.is_substitution(self) -> Bool { self is :substitution(_) | :lineup_change(_) }

pub spec fn Action.leavers(self) -> [Jersey] {
  match self {
    :basket(_) | :foul(_) => []
    :substitution(change) => [change.leaving]
    :lineup_change(change) => change.leaving
  }
}

pub spec fn Action.entrants(self) -> [Jersey] {
  match self {
    :basket(_) | :foul(_) => []
    :substitution(change) => [change.entering]
    :lineup_change(change) => change.entering
  }
}

pub fn Action.takes_off(self, player: Jersey) -> Bool {
  match self {
    :basket(_) | :foul(_) => false
    :substitution(change) => change.leaving == player
    :lineup_change(change) => change.leaving.has(player)
  }
}

pub fn Action.brings_on(self, player: Jersey) -> Bool {
  match self {
    :basket(_) | :foul(_) => false
    :substitution(change) => change.entering == player
    :lineup_change(change) => change.entering.has(player)
  }
}

// Both are substitutions, and whoever leaves or enters in the first does so in the second.
pub spec fn is_among(part: Action, whole: Action) -> Bool {
  part.is_substitution()
    and whole.is_substitution()
    and (every player in part.leavers() { whole.leavers().has(player) })
    and (every player in part.entrants() { whole.entrants().has(player) })
}

pub fn Action.is_part_of(self, whole: Action) -> Bool {
  claim result == is_among(self, whole)

  whole.is_substitution() and match self {
    :basket(_) | :foul(_) => false
    :substitution(change) => whole.takes_off(change.leaving) and whole.brings_on(change.entering)
    :lineup_change(change) => change.leaving.all(it => whole.takes_off(it))
      and change.entering.all(it => whole.brings_on(it))
  }
}

pub spec fn is_same_action(a: Action, b: Action) -> Bool {
  if a.is_substitution() { is_among(a, b) and is_among(b, a) } else { a == b }
}

// Scorers can't see who came on for whom, so a substitution's order and form don't matter.
pub fn Action.is_same_as(self, other: Action) -> Bool {
  claim result == is_same_action(self, other)

  if self is not :lineup_change(_) and other is not :lineup_change(_) { return self == other }
  @is_part_of(other) and other.is_part_of(self)
}

// `team` is the team of the players that the action names, so a foul's is the one that commits it.
pub data Play is Json { period: Period, clock: SecondsLeft, team: Side, action: Action }

// The game clock counts down.
pub fn Play.is_before(self, other: Play) -> Bool {
  @period < other.period or (@period == other.period and @clock > other.clock)
}

pub fn Play.is_free_throw(self) -> Bool { @action is :basket(basket) and basket.points == 1 }
pub fn Play.is_field_goal(self) -> Bool { @action is :basket(basket) and basket.points > 1 }

pub spec fn Play.players(self) -> [Jersey] {
  match @action {
    :basket(basket) => [basket.player]
    :foul(foul) => [foul.player]
    :substitution(change) => [change.leaving, change.entering]
    :lineup_change(change) => change.leaving + change.entering
  }
}

fn Play.names(self, player: Jersey) -> Bool {
  match @action {
    :basket(basket) => basket.player == player
    :foul(foul) => foul.player == player
    :substitution(_) | :lineup_change(_) => @action.takes_off(player) or @action.brings_on(player)
  }
}

pub fn Play.shares_player(self, other: Play) -> Bool {
  claim result == any player in @players() { other.players().has(player) }

  match @action {
    :basket(basket) => other.names(basket.player)
    :foul(foul) => other.names(foul.player)
    :substitution(change) => other.names(change.leaving) or other.names(change.entering)
    :lineup_change(change) =>
      change.leaving.any(it => other.names(it)) or change.entering.any(it => other.names(it))
  }
}

pub fn Play.is_on_roster(self, setup: Setup) -> Bool {
  // Other claims call this to say what's refused, so it needs one of its own.
  claim result == every player in @players() {
    team = if @team is :home { setup.home } else { setup.away }
    team.starters.has(player) or team.bench.has(player)
  }

  roster = setup.team(@team)
  match @action {
    :basket(basket) => roster.has(basket.player)
    :foul(foul) => roster.has(foul.player)
    :substitution(change) => roster.has(change.leaving) and roster.has(change.entering)
    :lineup_change(change) =>
      change.leaving.all(it => roster.has(it)) and change.entering.all(it => roster.has(it))
  }
}

// Two people who look up at the game clock don't read quite the same time.
pub const agreeing_seconds = 5

// Returns whether two descriptions count as the same play.
pub fn Play.agrees_with(self, other: Play) -> Bool {
  @is_within(agreeing_seconds, other) and @has_same_action(other)
}

pub fn Play.is_within(self, seconds: Int, other: Play) -> Bool {
  @period == other.period and (@clock - other.clock).abs() <= seconds
}

pub fn Play.has_same_action(self, other: Play) -> Bool {
  @team == other.team and @action.is_same_as(other.action)
}
