// Substitutions: their two forms, reports that come in parts, and accounts that are merged.
import tasks
import server/scenarios
import ./gym { expect_refused, league_game, open_gym }
import ./main { with_server }
import ./model
import ./samples {
  accepting, adding, basket, book_of, by_away, correcting, crossed, decide, dismissing, foul,
  in_period, jerseys, lineup_change, send, small_game, straight, striking, substitution,
}
import ./sketches { Drift, Move, Sketch, Swap, interleaved, told }
import ./twins { Step, Twins, expect_same_throughout }
import ./views

// ## In the book

test "a part only joins its team's substitution within 5 seconds, if it's all in that play" {
  (part, joins) = each(
    (substitution(295, "4", "7"), true),
    (lineup_change(305, [5], [6]), true),
    (substitution(294, "4", "7"), false),
    (substitution(306, "4", "7"), false),
    (by_away(substitution(300, "4", "7")), false),
    (in_period(2, substitution(300, "4", "7")), false),
    (substitution(300, "7", "4"), false),
    (lineup_change(300, [3, 4], [6, 7]), false),
  )

  var book = Book()
  decide(edit book, adding(lineup_change(300, [4, 5], [6, 7])))
  send(edit book, :second, [part])
  expect book.waiting.is_empty() == joins
}

test "a part joins even after `over`, unless the losing entry has one of its numbers" {
  (loser, joins) = each(
    (substitution(300, "3", "6"), true),
    (foul(300, "4"), true),
    (substitution(300, "3", "7"), false),
    (substitution(300, "7", "3"), false),
    (foul(300, "5"), false),
    (by_away(substitution(300, "5", "7")), false),
  )

  var book = book_of([lineup_change(300, [4, 5], [6, 7])], [loser])
  decide(edit book, accepting(1, over: 2))
  send(edit book, :second, [substitution(300, "5", "7")])
  expect book.waiting.is_empty() == joins
}

test "a written play takes in the lead's parts and then the second scorer's, oldest first" {
  whole = lineup_change(300, [4, 5], [6, 7])
  var book = book_of([], [substitution(300, "4", "7"), substitution(299, "5", "6")])
  send(edit book, :lead, [substitution(300, "4", "6"), whole, substitution(299, "5", "7")])
  decide(edit book, adding(whole))
  expect book.record[0].entries.map(it => it.id) == [3, 5, 1, 2]
  expect book.waiting.map(it => it.play) == [whole]
}

test "a scorer's several entries in `over` have to be substitutions, whatever the other's is" {
  var book = book_of(
    [substitution(300, "1", "6"), substitution(200, "2", "7"), foul(300, "1")],
    [foul(300, "2")],
  )

  change = substitution(300, "3", "6")
  expect decide(edit book, adding(change, over: [1, 3])) fails :same_scorer
  expect decide(edit book, adding(change, over: [3, 1])) fails :same_scorer
  decide(edit book, adding(change, over: [1, 4, 2]))
  expect book.waiting.map(it => it.id) == [3]
}

test "an added stoppage takes the newest lead's turn, and a correction keeps its entries" {
  shot = basket(300, "5", 1)
  var book = book_of([substitution(300, "4", "6"), shot, substitution(300, "3", "7")], [shot])
  decide(edit book, adding(lineup_change(300, [4, 5], [6, 7]), over: each([1, 3], [3, 1])))
  expect book.record.map(it => it.id) == [2, 5]

  decide(edit book, correcting(5, each(foul(200, "1"), substitution(200, "1", "6"))))
  expect book.record[1].entries.map(it => it.id).sorted() == [1, 3]
}

test "accounts only agree for one team and period, within 5 seconds" {
  expect book_of(straight(300), crossed(each(295, 305))).plays()
    == [lineup_change(300, [4, 5], [6, 7])]
  other = each(
    crossed(294),
    crossed(306),
    crossed(300).map(it => by_away(it)),
    crossed(300).map(it => in_period(2, it)),
  )
  expect book_of(straight(300), other).waiting.size == 4
}

test "an account that names a player twice agrees with no other" {
  expect book_of([substitution(300, "4", "6")] + straight(300), crossed(300)).record.is_empty()

  by_lead = [substitution(300, "4", "6"), substitution(300, "6", "7"), substitution(300, "5", "1")]
  by_second = [
    substitution(300, "5", "6"),
    substitution(300, "6", "1"),
    substitution(300, "4", "7"),
  ]
  expect book_of(by_lead, by_second).record.is_empty()
}

test "an account has at most five players leaving" {
  count = each(5, 6)
  var setup = small_game(), book = Book()
  setup.home.bench = List.filled_by(10, n => "{n + 6}")
  for shift, seat in Seat.all {
    for n in 0..count {
      _ = book.enter(setup, seat, lineup_change(300, [n + 1], [7 + (n + shift) % count]))
    }
  }

  expect book.waiting.size == if count == 5 { 0 } else { 12 }
}

test "a ruling doesn't compare accounts, but an entry that joins a play does" {
  stray = substitution(300, "1", "2")
  var book = book_of([stray] + straight(300), crossed(300))
  decide(edit book, dismissing(1))
  decide(edit book, adding(substitution(300, "3", "6")))
  send(edit book, :second, [foul(300, "1")])
  expect book.waiting.size == 5

  before = copy book
  send(edit book, :second, [substitution(300, "3", "6")])
  expect book.record.map(it => it.entries.map(entry => entry.id)) == [[2, 3, 4, 5], [8]]
  expect scorers.adds_own_entry(before, book, :second)
}

test "a withdrawal only compares the account that its entry was in" {
  stray = substitution(300, "1", "2")
  slip =
    each(stray, foul(300, "1"), substitution(299, "1", "2"), by_away(stray), in_period(2, stray))
  var book = book_of([stray, slip] + straight(300), crossed(300))
  decide(edit book, dismissing(1))
  book.withdraw(:lead, 2)
  expect book.waiting.size == if slip == stray { 0 } else { 4 }
}

// ## Through the server

test "a lineup change needs lists of one length, from 1 to 5, of different players on the roster"
    with scenarios {
  with_server(() => {
    gym = open_gym(league_game)
    sample = json.encode(lineup_change(300, [4], [6]))
    for (lists, status) in [
      (`[],"entering":[]`, 400),
      (`["4","5"],"entering":["6"]`, 400),
      (`["4","4"],"entering":["6","7"]`, 400),
      (`["4","5"],"entering":["6","6"]`, 400),
      (`["4","5"],"entering":["5","6"]`, 400),
      (`["1","2","3","4","5","11"],"entering":["6","7","8","9","10","12"]`, 400),
      (`["4","5"],"entering":["6","77"]`, 422),
      (`["4","77"],"entering":["6","7"]`, 422),
      (`["1","2","3","4","5"],"entering":["6","7","8","9","10"]`, 201),
    ] {
      play = sample.replace(`["4"],"entering":["6"]`, lists)
      expect gym.lee.post("{gym.path}/entries", play).status() == status
      expect gym.rule_by_json(`{"type":"add","play":` + play + "}").status() == status
    }

    expect gym.plays().map(it => it.entries) == [[1]] and gym.has_on_court([6, 7, 8, 9, 10])
  })
}

test "substitutions agree in any order and form, and are shown as they were sent" with scenarios {
  with_server(() => {
    gym = open_gym(league_game)
    sent = [
      lineup_change(300, [4, 5], [6, 7]),
      lineup_change(297, [5, 4], [6, 7]),
      substitution(200, "3", "8"),
      lineup_change(200, [3], [8]),
    ]

    _ = gym.send(gym.lee, sent[0])
    _ = gym.send(gym.sam, sent[1])
    expect gym.has_on_court([1, 2, 3, 6, 7])
    _ = gym.send(gym.lee, sent[2])
    _ = gym.send(gym.sam, sent[3])
    expect gym.plays().map(it => (it.id, it.play)) == [(1, sent[0]), (3, sent[2])]
    expect gym.has_on_court([1, 2, 8, 6, 7]) and gym.waiting() == 0
    for at, play in sent {
      expect gym.read("entries").json_at("entries.{at}.play") == json.encode(play)
    }
  })
}

test "a late report of a substitution may come in parts, and each joins it once" with scenarios {
  with_server(() => {
    gym = open_gym(league_game)
    _ = gym.send(gym.lee, lineup_change(300, [3, 4, 5], [6, 7, 8]))
    _ = gym.send(gym.sam, substitution(298, "3", "8"))
    _ = gym.rule(accepting(1))
    expect gym.plays() is [accepted] and accepted.id == 1 and accepted.entries == [1, 2]

    expect gym.send(gym.sam, lineup_change(298, [4, 5], [7, 6])).int_at("play_id") == 1
    expect gym.send(gym.sam, substitution(298, "3", "8")).text_at("status") == "waiting"
    expect gym.plays().map(it => it.entries) == [[1, 2, 3]] and gym.has_on_court([1, 2, 6, 7, 8])
  })
}

test "an entry that pairs off can leave two accounts that agree" with scenarios {
  with_server(() => {
    gym = open_gym(league_game)
    last = substitution(300, "3", "8")
    gym.send_all(gym.lee, [substitution(300, "1", "6"), substitution(300, "2", "7"), last])
    gym.send_all(gym.sam, [substitution(298, "1", "7"), substitution(298, "2", "6")])
    expect gym.waiting() == 5

    expect gym.send(gym.sam, substitution(298, "3", "8")).int_at("play_id") == 3
    expect gym.plays().map(it => (it.id, it.play))
      == [(2, lineup_change(300, [1, 2], [6, 7])), (3, last)]
    expect gym.plays().map(it => it.entries) == [[1, 2, 4, 5], [3, 6]]
    expect gym.has_on_court([6, 7, 8, 4, 5]) and gym.waiting() == 0
  })
}

test "two accounts can agree and still wait, until the referee adds their change" with scenarios {
  with_server(() => {
    gym = open_gym(league_game)
    gym.send_all(gym.lee, straight(300))
    gym.send_all(gym.sam, [
      substitution(299, "3", "8"),
      substitution(299, "4", "7"),
      substitution(299, "5", "6"),
    ])
    expect gym.send(gym.lee, substitution(297, "3", "8")).int_at("play_id") == 6
    expect gym.waiting() == 4

    change = lineup_change(300, [4, 5], [6, 7])
    expect gym.rule(adding(change, over: [1, 2, 4, 5])).int_at("play_id") == 7
    expect gym.waiting() == 0 and gym.flags().is_empty() and gym.has_on_court([1, 2, 8, 6, 7])
  })
}

test "a scorer's entries with different clocks aren't one account" with scenarios {
  with_server(() => {
    gym = open_gym(league_game)
    gym.send_all(gym.lee, [substitution(300, "4", "6"), substitution(299, "5", "7")])
    expect gym.send(gym.sam, lineup_change(300, [4, 5], [6, 7])).int_at("id") == 3
    expect gym.waiting() == 3
  })
}

test "a stoppage counts once when all its entries are sent at the same time" with scenarios {
  with_server(() => {
    gym = open_gym(league_game)
    sent = [
      substitution(300, "4", "6"),
      substitution(300, "5", "7"),
      substitution(298, "4", "7"),
      substitution(298, "5", "6"),
    ]

    _ = simulate(
      only: [],
      () => tasks.map_index(4, i => gym.send(if i < 2 { gym.lee } else { gym.sam }, sent[i])),
    )
    expect gym.plays().map(it => it.entries) == [[1, 2, 3, 4]] and gym.has_on_court([1, 2, 3, 6, 7])
  })
}

test "a shooter who leaves after a free throw isn't flagged" with scenarios {
  with_server(() => {
    gym = open_gym(league_game)
    shot = basket(300, "5", 1)
    _ = gym.agree(by_away(foul(300, "1")))
    gym.send_all(gym.lee, [substitution(300, "4", "6"), shot, substitution(300, "5", "7")])
    gym.send_all(gym.sam, [shot, lineup_change(300, [5, 4], [6, 7])])

    shown = gym.plays()
    expect shown.map(it => it.id) == [1, 4, 5]
    expect shown[2].play == lineup_change(300, [4, 5], [6, 7]) and shown[2].entries == [3, 5, 7]
    expect shown.all(it => it.flags.is_empty()) and gym.waiting() == 0
  })
}

test "a shot between two merged substitutions is flagged until the referee moves the change"
    with scenarios {
  with_server(() => {
    gym = open_gym(league_game)
    (shot, change) = (basket(300, "6"), lineup_change(300, [4, 5], [6, 7]))
    gym.send_all(gym.lee, [substitution(300, "4", "6"), shot, substitution(300, "5", "7")])
    gym.send_all(gym.sam, [shot, change])
    expect gym.plays() is [first, _] and first.id == 2 and first.flags == [:not_on_court]

    moved = gym.rule(correcting(3, change, before: 2))
    expect moved.json_at("flagged") == "[]" and gym.plays().map(it => it.id) == [3, 2]
  })
}

test "the referee settles a stoppage in one ruling, and a strike dismisses all its entries"
    with scenarios {
  with_server(() => {
    gym = open_gym(league_game)
    _ = gym.send(gym.lee, lineup_change(300, [4, 5], [6, 7]))
    for play in [substitution(300, "4", "7"), substitution(300, "5", "8")] {
      _ = gym.send(gym.sam, play)
    }

    expect gym.waiting() == 3
    expect_refused(gym.rule(adding(basket(300, "4"), over: [2, 3])), :same_scorer)

    expect gym.rule(adding(lineup_change(300, [4, 5], [6, 8]), over: [1, 2, 3])).int_at("play_id")
      == 4
    expect gym.plays().map(it => it.entries) == [[1, 2, 3]]
    expect gym.has_on_court([1, 2, 3, 6, 8]) and gym.waiting() == 0

    _ = gym.rule(striking(4))
    for at in 0..3 {
      expect gym.read("entries").text_at("entries.{at}.status") == "dismissed"
    }

    expect gym.has_on_court([1, 2, 3, 4, 5])
  })
}

test "withdrawing a stray substitution merges the accounts that it kept apart" with scenarios {
  with_server(() => {
    gym = open_gym(league_game)
    _ = gym.send(gym.sam, lineup_change(300, [4, 5], [7, 6]))
    stray = substitution(300, "5", "8")
    gym.send_all(gym.lee, [substitution(300, "4", "6"), stray, substitution(300, "5", "7")])
    expect gym.waiting() == 4

    expect gym.withdraw(gym.lee, 3).text_at("status") == "withdrawn"
    expect gym.plays() is [change]
      and change.id == 4
      and change.play == lineup_change(300, [4, 5], [6, 7])
      and change.entries == [1, 2, 4]
    expect gym.has_on_court([1, 2, 3, 6, 7]) and gym.waiting() == 0
  })
}

// ## In generated games

// Some way of reporting that the home team's 4 and 5 leave for 6 and 7, or else a stray
// substitution, so that parts often join and accounts often agree.
fn Sketch.at_stoppage(self) -> Sketch {
  player = 4 + @player % 2
  move: Move = match @move {
    :fouls => :leaves_for(6)
    :scores(_) => :leaves_for(7)
    :leaves_for(other) => :leaves_for(other)
    :leaves_with(other) => :leaves_with(4 + other % 2)
  }

  Sketch { tick: if @tick < 6 { 1 } else { 2 * (@tick - 6) }, team: :home, player, move }
}

fn Step.at_stoppage(self) -> Step {
  match self {
    :enter(seat, sketch) => :enter(seat, sketch.at_stoppage())
    :agree(sketch) => :agree(sketch.at_stoppage())
    :add(sketch, before) => :add(sketch.at_stoppage(), before)
    :add_over(sketch, over, before) => :add_over(sketch.at_stoppage(), over, before)
    :correct(id, sketch, before) => :correct(id, sketch.at_stoppage(), before)
    else => self
  }
}

type Burst = List<(Seat, Sketch)> where it.size <= 4
type Rounds = List<(Burst, Step)> where it.size <= 8

test "after any entries and rulings at a stoppage, what's shown agrees with a plain model" (
  rounds: Rounds,
) {
  var steps = List<Step>()
  for (burst, step) in rounds {
    for (seat, sketch) in burst { steps.push(:enter(seat, sketch)) }
    steps.push(step)
  }

  expect_same_throughout(Twins {}, steps.map(it => it.at_stoppage()))
}

type Few = List<Step> where it.size <= 4

test "withdrawing a stray substitution agrees with a plain model, whatever came between" (
  seat: Seat,
  between: Few,
) {
  var twins = Twins {}
  for (leaving, entering) in [("3", "7"), ("4", "6"), ("5", "7")] {
    twins.enter([seat], substitution(296, leaving, entering))
  }

  twins.enter(Seat.all.filter(it => it != seat), lineup_change(296, [4, 5], [7, 6]))
  expect_same_throughout(
    twins,
    between.map(it => it.at_stoppage()) + [Step.withdraw(seat, :any_id(1))],
  )
}

type Count = Int where 1 <= it <= 5
data Stoppage { count: Count, drift: Drift, by_lead: [Swap; 5], by_second: [Swap; 5] }
type Stoppages = List<Stoppage> where it.size <= 100

test "however the scorers pair, split and interleave their substitutions, each stoppage counts once" (
  stoppages: Stoppages,
  turns: List<Seat>,
) {
  var setup = small_game(), by_lead = List<Play>(), by_second = List<Play>()
  setup.home.bench = jerseys([6, 7, 8, 9, 10])
  var lineup: List<Int> = [1, 2, 3, 4, 5, 6, 7, 8, 9, 10]  // The first five are on court.
  for n, stoppage in stoppages {
    (off, on, clock) = (lineup[..stoppage.count], lineup[5..5 + stoppage.count], 3000 - 20 * n)
    by_lead.append(told(off, on, clock, stoppage.by_lead))
    by_second.append(told(off, on, clock + stoppage.drift, stoppage.by_second))
    lineup.rotate_left(stoppage.count)
  }

  book = interleaved(setup, by_lead, by_second, turns)
  expect book.waiting.is_empty() and views.plays(setup, book).all(it => it.flags.is_empty())
  expect book.plays().sum(it => model.named(it).size) == stoppages.sum(it => 2 * it.count)
  expect Set.of(views.scoreboard(setup, book).home.on_court) == Set.of(jerseys(lineup[..5]))
}
