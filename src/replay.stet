// Works out the score, the fouls and the lineups from a list of plays. None of this is stored, so
// it can't be out of date after a correction.
import json { Json }
import ./play { Action, Period, Play, Substitution }
import ./setup { Jersey, Limits, Setup, Side, Team }

// Why a play looks wrong. The last three come from review.stet.
pub type Flag = not_on_court | already_on_court | fouled_out | bonus_gained | bonus_lost | no_foul
pub Flag is Json

// What a play came to, given the plays before it.
pub data Outcome {
  flags: List<Flag> = [],
  is_applied: Bool = true,          // This is false for a substitution that couldn't be made.
  earns_free_throws: Bool = false,  // It's a foul on a team that was in the bonus.
  disqualifies: Bool = false,       // It's the foul that put its player out.
}

// One team's state at some point in a game.
pub type Tally {
  pub readonly limits: Limits,
  pub readonly on_court: List<Jersey>,
  pub readonly points: Int = 0,
  player_points: Map<Text, Int> = Map(),
  player_fouls: Map<Text, Int> = Map(),
  period_fouls: Map<Int, Int> = Map(),
}

fn Tally.new(team: Team, limits: Limits) -> Tally { Tally { limits, on_court: team.starters } }

pub fn Tally.points_of(self, player: Str) -> Int { @player_points.get(player) else 0 }
pub fn Tally.fouls_of(self, player: Str) -> Int { @player_fouls.get(player) else 0 }
pub fn Tally.fouls_in(self, period: Int) -> Int { @period_fouls.get(period) else 0 }

pub fn Tally.has_fouled_out(self, player: Str) -> Bool { @fouls_of(player) >= @limits.player_fouls }

pub fn Tally.puts_opponent_in_bonus(self, period: Int) -> Bool {
  @fouls_in(period) >= @limits.team_fouls
}

// Returns the reasons why this player shouldn't be scoring or fouling now.
fn Tally.doubts_about(self, player: Str) -> List<Flag> {
  var flags = List<Flag>()
  if not @on_court.has(player) { flags.push(:not_on_court) }
  if @has_fouled_out(player) { flags.push(:fouled_out) }
  flags
}

fn Tally.score(edit self, player: Str, points: Int) -> Outcome {
  flags = @doubts_about(player)
  @player_points[player] = @points_of(player) + points
  @points += points
  Outcome { flags }
}

fn Tally.foul(edit self, player: Str, period: Period) -> Outcome {
  flags = @doubts_about(player)
  earns_free_throws = @puts_opponent_in_bonus(period)
  @player_fouls[player] = @fouls_of(player) + 1
  @period_fouls[period] = @fouls_in(period) + 1
  Outcome { flags, earns_free_throws, disqualifies: @fouls_of(player) == @limits.player_fouls }
}

// A substitution that looks wrong isn't made, which is what keeps five players on court.
fn Tally.substitute(edit self, change: Substitution) -> Outcome {
  place = @on_court.find(change.leaving)
  var flags = List<Flag>()
  if place is none { flags.push(:not_on_court) }
  if @on_court.has(change.entering) { flags.push(:already_on_court) }
  if @has_fouled_out(change.entering) { flags.push(:fouled_out) }

  if flags.is_empty() and place is some(at) {
    @on_court[at] = change.entering
    return Outcome {}
  }

  Outcome { flags, is_applied: false }
}

fn Tally.apply(edit self, play: Play) -> Outcome {
  match play.action {
    :basket(basket) => @score(basket.player, basket.points)
    :foul(foul) => @foul(foul.player, play.period)
    :substitution(change) => @substitute(change)
  }
}

// `outcomes` has one for each play, in the same order.
pub data Replay { home: Tally, away: Tally, outcomes: List<Outcome> }

pub fn Replay.tally(self, side: Side) -> read Tally {
  match side {
    :home => @home
    :away => @away
  }
}

pub fn replay(setup: Setup, plays: [Play]) -> Replay {
  var home = Tally(setup.home, setup.limits), away = Tally(setup.away, setup.limits)
  var outcomes = List<Outcome>()
  for play in plays {
    outcomes.push(match play.team {
      :home => home.apply(play)
      :away => away.apply(play)
    })
  }

  Replay { home, away, outcomes }
}
