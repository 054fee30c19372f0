// A substitution doesn't pair off while it may belong to an earlier stoppage.
import server/scenarios
import ./gym { Gym, league_game, open_gym }
import ./main { with_server }
import ./model
import ./samples {
  book_of, by_away, crossed, in_period, jerseys, lineup_change, send, small_game, straight,
  substitution,
}
import ./sketches { Drift, Id, Swap, interleaved, told }
import ./views

// ## In the book

test "of two accounts that agree, the earlier in the game is taken" {
  (older, nearer) = (straight(each(296, 304)), straight(300))
  book = book_of([older[0]] + nearer + [older[1]], crossed(300))
  expect book.waiting.map(it => it.play) == if older[0].clock == 304 { nearer } else { older }
}

test "of like substitutions, the earliest in the game pairs off first, and then the oldest" {
  change = substitution(300, "4", "6")
  book = book_of([substitution(298, "4", "6"), change, change], [substitution(298, "4", "6")])
  expect book.record.map(it => it.id) == [2]
}

test "a substitution is held back just by an earlier account that it fits" {
  (account, is_held) = each(
    (crossed(305), true),
    (crossed(299), true),
    (crossed(305) + crossed(305), true),
    (crossed(306), false),
    (crossed(298), false),
    (crossed(297), false),
    (crossed(305)[..1] + crossed(304)[1..], false),
    (List.filled(1, lineup_change(305, [6, 7], [4, 5])), false),
    (crossed(305).map(it => by_away(it)), false),
    (crossed(305).map(it => in_period(2, it)), false),
  )

  (ahead, behind) = each((Seat.lead, Seat.second), (Seat.second, Seat.lead))
  reports = [(ahead, substitution(298, "4", "6")), (behind, substitution(300, "4", "6"))]
  var book = Book()
  send(edit book, ahead, account)
  for (seat, play) in each(reports, [reports[1], reports[0]]) { send(edit book, seat, [play]) }
  expect book.record.is_empty() == is_held
}

test "a substitution that's sent before an earlier one that it fits waits for the referee" {
  sent = [substitution(296, "4", "7"), lineup_change(300, [4, 5], [6, 7])]
  expect book_of(sent, sent).waiting.map(it => it.id) == [1, 3]
}

test "a slip leaves the next quick stoppage waiting too, even once it's withdrawn" {
  var book = book_of([lineup_change(300, [3, 4, 5], [1, 6, 7])] + straight(297), crossed(297))
  book.withdraw(:lead, 1)
  expect book.record.is_empty() and book.waiting.size == 4
}

// ## Through the server

fn Gym.expect_all_agreed(self, record: [(Int, List<Int>)], on_court: [Int]) {
  expect @plays().map(it => (it.id, it.entries)) == record
  expect @waiting() == 0 and @flags().is_empty() and @has_on_court(on_court)
}

test "with a scorer behind, a substitution doesn't pair off with one from the next stoppage"
    with scenarios {
  with_server(() => {
    gym = open_gym(league_game)
    later = [substitution(18, "6", "4"), substitution(16, "4", "6")]
    gym.send_all(gym.lee, [substitution(20, "4", "7"), substitution(20, "5", "6")] + later)
    gym.send_all(gym.sam, [substitution(20, "4", "6"), substitution(20, "5", "7")] + later)
    gym.expect_all_agreed([(2, [1, 2, 5, 6]), (3, [3, 7]), (4, [4, 8])], [1, 2, 3, 7, 6])
  })
}

test "a substitution that's waiting isn't taken by one from the next stoppage" with scenarios {
  with_server(() => {
    gym = open_gym(league_game)
    _ = gym.send(gym.lee, substitution(47, "5", "6"))
    _ = gym.send(gym.sam, substitution(45, "5", "7"))
    gym.send_all(gym.lee, [
      substitution(47, "4", "7"),
      substitution(42, "7", "5"),
      substitution(40, "5", "7"),
    ])
    expect gym.waiting() == 5

    gym.send_all(gym.sam, [
      substitution(45, "4", "6"),
      substitution(40, "7", "5"),
      substitution(38, "5", "7"),
    ])
    gym.expect_all_agreed([(3, [1, 2, 3, 6]), (4, [4, 7]), (5, [5, 8])], [1, 2, 3, 7, 6])
  })
}

// ## In generated games

type Gap = Int where 1 <= it <= 6

// Two of the players 4 to 7 are on court, and one or both are swapped.
data Flurry { gap: Gap, drift: Drift, only: (Id, Id)?, by_lead: [Swap; 2], by_second: [Swap; 2] }

type Flurries = List<Flurry> where it.size <= 40

test "stoppages that are seconds apart each count once, however far a scorer is behind" (
  flurries: Flurries,
  turns: List<Seat>,
) {
  var by_lead = List<Play>(), by_second = List<Play>(), played = List<(Int, List<Jersey>)>()
  var playing: List<Int> = [4, 5], resting: List<Int> = [6, 7]
  var clock = 600, second_clock = 605
  for flurry in flurries {
    clock -= flurry.gap
    second_clock = min(clock + flurry.drift, second_clock - 1)
    var off = copy playing, on = copy resting
    if flurry.only is some((i, j)) {
      off = [playing[i % 2]]
      on = [resting[j % 2]]
    }

    by_lead.append(told(off, on, clock, flurry.by_lead))
    by_second.append(told(off, on, second_clock, flurry.by_second))
    played.push((clock, jerseys(off + on).sorted()))
    playing = playing.filter(it => not off.has(it)) + on
    resting = resting.filter(it => not on.has(it)) + off
  }

  for order in [turns, List.filled(by_lead.size, Seat.lead), turns.flat_map(it => [it, it, it])] {
    book = interleaved(small_game(), by_lead, by_second, order)
    expect book.waiting.is_empty()
      and views.plays(small_game(), book).all(it => it.flags.is_empty())
    for (time, players) in played {
      expect book.plays().filter(it => it.clock == time).flat_map(it => model.named(it)).sorted()
        == players
    }

    expect Set.of(views.scoreboard(small_game(), book).home.on_court)
      == Set.of(jerseys([1, 2, 3] + playing))
  }
}
