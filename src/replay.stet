// Works out the score, the fouls and the lineups from a list of plays. None of this is stored, so
// it can't be out of date after a correction.
import ./flag { Flag, flag_if }
import ./play { Action, Period, Play }
import ./setup { Jersey, Limits, Setup, Side, Team, are_different }

// What a play came to, given the plays before it.
pub data Outcome {
  flags: List<Flag> = [],
  is_applied: Bool = true,          // This is false for a substitution that couldn't be made.
  earns_free_throws: Bool = false,  // It's a foul, and the other team was in the bonus.
  disqualifies: Bool = false,       // It's the foul that put its player out.
}

// One team's state at some point in a game.
pub type Tally {
  pub readonly limits: Limits,
  pub readonly on_court: List<Jersey>,
  pub readonly points: Int = 0,
  player_points: Map<Jersey, Int>,  // in the roster's order
  player_fouls: Map<Jersey, Int> = Map(),
  period_fouls: Map<Int, Int> = Map(),
}
  // Five different players are on court.
  claim @on_court.size == 5 and are_different(@on_court)

  // The team's total is the sum of its players' points.
  claim @points == @player_points.values().sum()

fn Tally.new(team: Team, limits: Limits) -> Tally {
  claim result.limits == limits and result.on_court == team.starters
  claim result.player_fouls.is_empty() and result.period_fouls.is_empty()
  claim every _, points in result.player_points { points == 0 }
  claim result.points == 0 and lists_roster(result, team)

  var player_points = Map<Jersey, Int>()
  for player in team.starters + team.bench { player_points[player] = 0 }

  Tally { limits, on_court: team.starters, player_points }
}

pub fn Tally.points_of(self, player: Jersey) -> Int { @player_points.get(player) else 0 }
pub fn Tally.fouls_of(self, player: Jersey) -> Int { @player_fouls.get(player) else 0 }
pub fn Tally.fouls_in(self, period: Int) -> Int { @period_fouls.get(period) else 0 }

pub fn Tally.has_fouled_out(self, player: Jersey) -> Bool {
  @fouls_of(player) >= @limits.player_fouls
}

pub fn Tally.puts_opponent_in_bonus(self, period: Int) -> Bool {
  @fouls_in(period) >= @limits.team_fouls
}

pub spec fn Tally.players(self) -> [Jersey] { @player_points.keys() }

pub data PlayerLine { number: Jersey, points: Int, fouls: Int, fouled_out: Bool }

pub fn Tally.lines(self) -> List<PlayerLine> {
  claim result.sum(line => line.points) == @points
  claim result.map(line => line.number) == @players()
  claim every line in result {
    line.points == @points_of(line.number)
      and line.fouls == @fouls_of(line.number)
      and line.fouled_out == @has_fouled_out(line.number)
  }

  @player_points.entry_list().map(entry => PlayerLine {
    number: entry.key,
    points: entry.value,
    fouls: @fouls_of(entry.key),
    fouled_out: @has_fouled_out(entry.key),
  })
}

// Returns the reasons why this player shouldn't be scoring or fouling now.
fn Tally.doubts_about(self, player: Jersey) -> List<Flag> {
  var flags = List<Flag>()
  if not @on_court.has(player) { flags.push(:not_on_court) }
  if @has_fouled_out(player) { flags.push(:fouled_out) }
  flags
}

fn Tally.score(edit self, player: Jersey, points: Int) -> Outcome {
  flags = @doubts_about(player)
  @player_points[player] = @points_of(player) + points
  @points += points
  Outcome { flags }
}

fn Tally.foul(edit self, player: Jersey, period: Period) -> Outcome {
  flags = @doubts_about(player)
  earns_free_throws = @puts_opponent_in_bonus(period)
  @player_fouls[player] = @fouls_of(player) + 1
  @period_fouls[period] = @fouls_in(period) + 1
  Outcome { flags, earns_free_throws, disqualifies: @fouls_of(player) == @limits.player_fouls }
}

// A substitution that looks wrong isn't made, even in part, which is what keeps five players on
// court.
fn Tally.substitute(edit self, leaving: [Jersey], entering: [Jersey]) -> Outcome {
  proved require leaving.size == entering.size and are_different(entering)

  var flags = List<Flag>()
  if not leaving.all(it => @on_court.has(it)) { flags.push(:not_on_court) }
  if entering.any(it => @on_court.has(it)) { flags.push(:already_on_court) }
  if entering.any(it => @has_fouled_out(it)) { flags.push(:fouled_out) }
  if not flags.is_empty() { return Outcome { flags, is_applied: false } }

  @on_court = @on_court.map(it => if leaving.find(it) is some(at) { entering[at] } else { it })
  Outcome {}
}

fn Tally.apply(edit self, play: Play) -> Outcome {
  // Nobody who has fouled out comes onto the court.
  claim every player in @on_court {
    (old @on_court).has(player) or (old self).fouls_of(player) < @limits.player_fouls
  }

  // A basket or a foul is flagged just if its player is off the court or has fouled out.
  claim if actor(play) is some(player) {
    result.flags.is_empty()
      == ((old @on_court).has(player) and (old self).fouls_of(player) < @limits.player_fouls)
  }

  // Each flag is given for just its own reason.
  claim result.flags
    == flags_for(play, old @on_court, staying(play).any(it => (old self).has_fouled_out(it)))
  claim result.is_applied == (not play.action.is_substitution() or result.flags.is_empty())

  // A substitution is either made as reported, or flagged and not made.
  claim if play.action.is_substitution() {
    result.is_applied == result.flags.is_empty()
      and result.is_applied
        == (play.action.leavers().all(it => (old @on_court).has(it))
          and play.action.entrants().all(
            it => not (old @on_court).has(it) and (old self).fouls_of(it) < @limits.player_fouls
          ))
      and @on_court
        == if result.is_applied { changed(old @on_court, play.action) } else { old @on_court }
  } else {
    @on_court == old @on_court
  }

  // It's never partly made.
  claim @on_court == old @on_court
    or (play.action.leavers().all(it => not @on_court.has(it))
      and play.action.entrants().all(it => @on_court.has(it)))

  match play.action {
    :basket(basket) => @score(basket.player, basket.points)
    :foul(foul) => @foul(foul.player, play.period)
    :substitution(change) => @substitute([change.leaving], [change.entering])
    :lineup_change(change) => @substitute(change.leaving, change.entering)
  }
}

// `outcomes` has one for each play, in the same order.
pub data Replay { home: Tally, away: Tally, outcomes: List<Outcome> }

spec fn actor(play: Play) -> Jersey? {
  match play.action {
    :basket(basket) => basket.player
    :foul(foul) => foul.player
    :substitution(_) | :lineup_change(_) => none
  }
}

// The players who have to be on court for this play.
spec fn playing(play: Play) -> [Jersey] {
  if actor(play) is some(player) { [player] } else { play.action.leavers() }
}

// The players who mustn't have fouled out before this play.
spec fn staying(play: Play) -> [Jersey] {
  if actor(play) is some(player) { [player] } else { play.action.entrants() }
}

spec fn flags_for(play: Play, court: [Jersey], is_out: Bool) -> [Flag] {
  flag_if(not playing(play).all(it => court.has(it)), :not_on_court)
    + flag_if(play.action.entrants().any(it => court.has(it)), :already_on_court)
    + flag_if(is_out, :fouled_out)
}

pub spec fn is_out(setup: Setup, plays: [Play], side: Side, player: Jersey) -> Bool {
  fouls_by(plays, side, player) >= setup.limits.player_fouls
}

// Each entering player takes the place of the leaving one at the same position.
spec fn changed(court: [Jersey], action: Action) -> [Jersey] {
  claim every player in result { court.has(player) or action.entrants().has(player) }

  court.map(it => if action.leavers().find(it) is some(at) { action.entrants()[at] } else { it })
}

// The starters, changed by each substitution that was possible when it came.
pub spec fn court_after(setup: Setup, plays: [Play], side: Side) -> [Jersey] {
  last = plays.last() else return setup.team(side).starters
  earlier = plays[..plays.size - 1]
  court = court_after(setup, earlier, side)
  is_made = last.action.is_substitution()
    and last.team == side
    and last.action.leavers().all(it => court.has(it))
    and last.action.entrants().all(it => not court.has(it) and not is_out(setup, earlier, side, it))

  if is_made { changed(court, last.action) } else { court }
}

// What's wrong with this play's players, coming after those plays.
pub spec fn player_flags(setup: Setup, earlier: [Play], play: Play) -> [Flag] {
  flags_for(
    play,
    court_after(setup, earlier, play.team),
    staying(play).any(it => is_out(setup, earlier, play.team, it)),
  )
}

pub spec fn is_possible(setup: Setup, earlier: [Play], play: Play) -> Bool {
  not play.action.is_substitution() or player_flags(setup, earlier, play).is_empty()
}

// A player who has fouled out and left the court is never on it again, whatever is played later.
pub proof fn nobody_comes_back(
  setup: Setup,
  plays: [Play],
  done: Size,
  side: Side,
  player: Jersey,
) {
  require done <= plays.size
  require is_out(setup, plays[..done], side, player)
  require not court_after(setup, plays[..done], side).has(player)
  claim not court_after(setup, plays, side).has(player)

  if done < plays.size {
    earlier = plays[..plays.size - 1]
    nobody_comes_back(setup, earlier, done, side, player)
    prove is_out(setup, earlier, side, player)
  }
}

pub spec fn points_by(plays: [Play], side: Side, player: Jersey) -> Int {
  plays.sum(
    play => if play.team == side and play.action is :basket(basket) and basket.player == player {
      basket.points
    } else {
      0
    }
  )
}

pub spec fn team_points(plays: [Play], side: Side) -> Int {
  plays.sum(play => if play.team == side and play.action is :basket(basket) {
    basket.points
  } else {
    0
  })
}

pub spec fn fouls_by(plays: [Play], side: Side, player: Jersey) -> Int {
  plays.count(play => play.team == side and play.action is :foul(foul) and foul.player == player)
}

pub spec fn team_fouls(plays: [Play], side: Side, period: Int) -> Int {
  plays.count(play => play.team == side and play.period == period and play.action is :foul(_))
}

// The tally has just what these plays add up to.
spec fn adds_up(tally: Tally, plays: [Play], side: Side) -> Bool {
  tally.points == team_points(plays, side)
    and (every player: Jersey { tally.points_of(player) == points_by(plays, side, player) })
    and (every player: Jersey { tally.fouls_of(player) == fouls_by(plays, side, player) })
    and (every period: Int { tally.fouls_in(period) == team_fouls(plays, side, period) })
}

spec fn lists_roster(tally: Tally, team: Team) -> Bool {
  every player in team.starters + team.bench { tally.player_points.has(player) }
}

// A foul earns free throws once its team has reached the limit for the period.
pub spec fn is_bonus_foul(setup: Setup, earlier: [Play], play: Play) -> Bool {
  play.action is :foul(_) and team_fouls(earlier, play.team, play.period) >= setup.limits.team_fouls
}

// A foul puts its player out if it's the one that reaches their limit.
pub spec fn is_last_foul(setup: Setup, earlier: [Play], play: Play) -> Bool {
  play.action is :foul(foul)
    and fouls_by(earlier, play.team, foul.player) + 1 == setup.limits.player_fouls
}

spec fn is_called_right(outcome: Outcome, play: Play, earlier: [Play], setup: Setup) -> Bool {
  outcome.earns_free_throws == is_bonus_foul(setup, earlier, play)
    and outcome.disqualifies == is_last_foul(setup, earlier, play)
}

pub fn replay(setup: Setup, plays: [Play]) -> Replay {
  claim adds_up(result.home, plays, :home) and adds_up(result.away, plays, :away)
  claim result.home.limits == setup.limits and result.away.limits == setup.limits
  claim lists_roster(result.home, setup.home) and lists_roster(result.away, setup.away)
  claim result.outcomes.size == plays.size
  claim every at, play in plays {
    is_called_right(result.outcomes[at], play, plays[..at], setup)
  }

  // The lineups are those that the plays lead to, and each play is flagged for just what's wrong
  // with its players at that point.
  claim result.home.on_court == court_after(setup, plays, :home)
  claim result.away.on_court == court_after(setup, plays, :away)
  claim every at, play in plays {
    result.outcomes[at].flags == player_flags(setup, plays[..at], play)
      and result.outcomes[at].is_applied == is_possible(setup, plays[..at], play)
  }

  var home = Tally(setup.home, setup.limits), away = Tally(setup.away, setup.limits)
  var outcomes = List<Outcome>()
  for done, play in plays {
    invariant home.limits == setup.limits and away.limits == setup.limits
    invariant adds_up(home, plays[..done], :home) and adds_up(away, plays[..done], :away)
    invariant lists_roster(home, setup.home) and lists_roster(away, setup.away)
    invariant outcomes.size == done
    invariant every at in 0..done { is_called_right(outcomes[at], plays[at], plays[..at], setup) }

    invariant home.on_court == court_after(setup, plays[..done], :home)
    invariant away.on_court == court_after(setup, plays[..done], :away)
    invariant every at in 0..done {
      outcomes[at].flags == player_flags(setup, plays[..at], plays[at])
        and outcomes[at].is_applied == is_possible(setup, plays[..at], plays[at])
    }

    outcomes.push(match play.team {
      :home => home.apply(play)
      :away => away.apply(play)
    })
  }

  Replay { home, away, outcomes }
}
