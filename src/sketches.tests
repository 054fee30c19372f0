// The plays that generated tests are made of.
import ./book { Book, Seat }
import ./play { Play }
import ./samples { basket, foul, lineup_change, substitution }
import ./setup { Setup, Side }

// There are few players and few times, so that plays often collide and limits are reached.
pub type Player = Int where 4 <= it <= 7
pub type Tick = Int where 0 <= it <= 7
pub type Shot = Int where 1 <= it <= 3
pub type Move = scores(Shot) | fouls | leaves_for(Player) | leaves_with(Player)
pub data Sketch { tick: Tick, team: Side, player: Player, move: Move }

pub fn Sketch.play(self) -> Play {
  (clock, player) = (300 - @tick % 4 * 4, "{@player}")
  play = match @move {
    :scores(points) => basket(clock, player, points)
    :fouls => foul(clock, player)
    :leaves_for(other) =>
      substitution(clock, player, if other == @player { "1" } else { "{other}" })
    :leaves_with(other) => {
      leaving: List<Int> = if other == @player { [other] } else { [@player, other] }
      rest = [7, 6, 5, 4].filter(it => not leaving.has(it))
      lineup_change(clock, leaving, rest[..leaving.size])
    }
  }

  Play { ..play, period: 1 + @tick / 4, team: @team }
}

// A home foul or an away free throw in the first period, so that the bonus is soon at stake.
pub fn Sketch.near_bonus(self) -> Sketch {
  if @move is :scores(_) {
    Sketch { ..self, tick: @tick % 4, team: :away, move: :scores(1) }
  } else {
    Sketch { ..self, tick: @tick % 4, team: :home, move: :fouls }
  }
}

pub type Id = Int where 1 <= it <= 8
pub type Drift = Int where -5 <= it <= 5

// How a play that the scorers may dispute becomes official.
pub type Settling = agreed | lead_wins | second_wins | added

pub fn in_game_order(plays: [Play]) -> List<Play> {
  plays.sorted_by(play => (play.period, -play.clock))
}

// The scorers send their plays in these turns, and then whatever they have left.
pub fn interleaved(
  setup: Setup,
  take by_lead: List<Play>,
  take by_second: List<Play>,
  turns: [Seat],
) -> Book {
  var book = Book()
  for seat in turns
      + List.filled(by_second.size, Seat.second)
      + List.filled(by_lead.size, Seat.lead) {
    edit unsent = if seat is :lead { by_lead } else { by_second }
    if not unsent.is_empty() { _ = book.enter(setup, seat, unsent.remove(0)) }
  }

  book
}

// How a scorer tells one of a stoppage's swaps: which of the remaining players they pair, and
// whether it goes in the same entry as the next.
pub data Swap { leaver: Id, entrant: Id, has_more: Bool }

pub fn told(leavers: [Int], entrants: [Int], clock: Int, swaps: [Swap]) -> List<Play> {
  var off = copy leavers, on = copy entrants
  var sent = List<Play>(), leaving = List<Int>(), entering = List<Int>()
  for swap in swaps[..leavers.size] {
    leaving.push(off.remove(swap.leaver % off.size))
    entering.push(on.remove(swap.entrant % on.size))
    if swap.has_more and not off.is_empty() { continue }
    sent.push(
      if leaving.size == 1 and not swap.has_more {
        substitution(clock, "{leaving[0]}", "{entering[0]}")
      } else {
        lineup_change(clock, leaving, entering)
      }
    )

    leaving.clear()
    entering.clear()
  }

  sent
}
