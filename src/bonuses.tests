// Whether a foul was called in the bonus, and its flag when the record says otherwise.
import server/scenarios { kill, start }
import ./flag { Flag }
import ./gym { Gym, league_game, open_gym, with_key }
import ./main { with_server }
import ./model
import ./play { SecondsLeft }
import ./replay { Outcome }
import ./review
import ./samples {
  accepting, adding, agreed_book, basket, by_away, correcting, decide, dismissing, flags_in, foul,
  in_period, ruled, send, small_game, striking,
}
import ./sketches { Drift, Id, Settling, Sketch, Tick }
import ./twins { Step, Target, game_under_way }
import ./views { PlayView }

// ## In the book

test "striking an early foul flags the later one that's out of the bonus, and its free throw" {
  var book =
    agreed_book([foul(500, "1"), foul(400, "2"), foul(300, "3"), by_away(basket(300, "1", 1))])
  expect flags_in(book) == [[], [], [], []]
  decide(edit book, striking(1))
  expect flags_in(book) == [[], [:bonus_lost], [:bonus_lost]]

  // The referee lets it stand, as they would a foul on a shooter.
  decide(edit book, correcting(5, foul(300, "3")))
  expect flags_in(book) == [[], [], []]
}

test "adding an early foul flags the later one that should have earned free throws" {
  var book = agreed_book([foul(400, "2"), foul(300, "3"), foul(200, "4")])
  decide(edit book, adding(foul(500, "1")))
  expect flags_in(book) == [[], [], [:bonus_gained], []]
  decide(edit book, striking(7))
  expect flags_in(book) == [[], [], []]
}

test "giving a foul to another player doesn't hide that its free throw wasn't due" {
  book = agreed_book([foul(500, "1"), foul(400, "2"), foul(300, "3"), by_away(basket(300, "1", 1))])
  early_first = ruled(ruled(book, correcting(1, basket(500, "1"))), correcting(5, foul(300, "4")))
  late_first = ruled(ruled(book, correcting(5, foul(300, "4"))), correcting(1, basket(500, "1")))
  expect flags_in(each(late_first, early_first)) == [[], [], [:bonus_lost], [:bonus_lost]]
}

test "a foul that's corrected out of the bonus is flagged, and so is its own free throw" {
  shot = by_away(basket(300, "1", 1))
  book = agreed_book([foul(500, "1"), foul(302, "2"), foul(300, "3"), shot])
  moved = ruled(book, correcting(5, foul(304, "3")))
  expect flags_in(moved) == [[], [:bonus_lost], [:bonus_gained], []]
  expect flags_in(ruled(moved, correcting(7, Play { ..shot, clock: 304 })))
    == [[], [:bonus_lost], [:bonus_lost], [:bonus_gained]]
}

test "a foul that's corrected into the bonus is flagged" {
  book = agreed_book([foul(500, "1"), foul(400, "2"), by_away(foul(300, "3"))])
  expect flags_in(ruled(book, correcting(5, foul(300, "3")))) == [[], [], [:bonus_gained]]
}

test "a new foul that the referee writes isn't flagged, whether or not it's in the bonus" {
  var book = agreed_book([foul(500, "1"), foul(400, "2"), basket(100, "4")])
  (clock, is_in_bonus) = each((450, false), (300, true))
  play = foul(clock, "3")
  entry = book.enter(small_game(), :lead, play)
  ruling = each(accepting(entry), adding(play), correcting(5, play))

  decide(edit book, ruling)
  expect review.outcomes(small_game(), book)[if is_in_bonus { 2 } else { 1 }]
    == Outcome { earns_free_throws: is_in_bonus }
}

test "a foul that's agreed late is judged by the plays before it, and flags the later one" {
  book = agreed_book([foul(400, "2"), foul(300, "3"), foul(500, "1")])
  expect flags_in(book) == [[], [], [:bonus_gained]]
}

// The third foul, which is the lead's entry 5, lost its bonus while it waited.
fn lost_while_waiting() -> Book {
  var book = agreed_book([foul(500, "1"), foul(400, "2")])
  send(edit book, :lead, [foul(300, "3")])
  decide(edit book, each(striking(1), correcting(1, by_away(foul(500, "1")))))
  book
}

test "a foul that lost its bonus while it waited is flagged, however it becomes official" {
  var book = lost_while_waiting()
  (right, other) = (foul(300, "3"), foul(299, "4"))
  match each(0..7) {
    0 => send(edit book, :second, [right])
    1 => decide(edit book, accepting(5))
    2 => {
      send(edit book, :second, [other])
      decide(edit book, accepting(6, over: 5))
    }
    3 => decide(edit book, adding(right))
    4 => decide(edit book, adding(other, over: [5]))
    5 => {
      decide(edit book, adding(basket(300, "3")))
      decide(edit book, correcting(6, right))
    }
    else => {
      decide(edit book, adding(basket(300, "3"), over: [5]))
      expect flags_in(book).last() == some([])
      decide(edit book, correcting(6, other))
    }
  }

  expect flags_in(book).last() == some([:bonus_lost]) and book.waiting.is_empty()
}

test "correcting a foul keeps its bonus, even if that makes an older entry its own" {
  var book = lost_while_waiting()
  wrong = each(foul(299, "4"), by_away(foul(299, "4")))
  decide(
    edit book,
    if wrong.team is :away { each(adding(wrong), adding(wrong, over: [5])) } else { adding(wrong) },
  )
  decide(edit book, correcting(6, foul(300, "3")))
  expect flags_in(book).last() == some([]) and book.waiting.is_empty()
}

test "a foul that's corrected to a basket and back goes by its entry again" {
  var book = lost_while_waiting()
  decide(edit book, accepting(5))
  for play in [basket(300, "3"), foul(300, "3")] { decide(edit book, correcting(5, play)) }
  expect flags_in(book).last() == some([:bonus_lost])
}

test "a foul only goes by an entry that's its team's foul, in its period and within 5 seconds" {
  (play, is_flagged) = each(
    (foul(305, "4"), true),
    (foul(295, "4"), true),
    (foul(306, "4"), false),
    (foul(294, "4"), false),
    (by_away(foul(300, "3")), false),
    (in_period(2, foul(300, "3")), false),
  )

  var book = lost_while_waiting()
  decide(edit book, adding(play, over: [5]))
  expect flags_in(book).last() == some(if is_flagged { [:bonus_lost] } else { [] })
}

test "an entry counts the official fouls and its scorer's, up to 5 seconds later in the game" {
  (other, counts) = each(
    (foul(295, "2"), true),
    (foul(294, "2"), false),
    (by_away(foul(400, "2")), false),
    (in_period(2, foul(400, "2")), false),
    (basket(400, "2"), false),
  )

  var book = agreed_book([foul(500, "1")])
  seats = each([Seat.lead][..], [Seat.second][..], Seat.all[..])
  for seat in seats { send(edit book, seat, [other]) }
  send(edit book, :lead, [foul(300, "3")])
  expect book.waiting.last()?.fouls_before == 1 + Int(counts and seats.has(:lead))
}

test "once the referee lets a waiting foul's lost bonus stand, it stays unflagged" {
  var book = lost_while_waiting()
  decide(edit book, adding(foul(300, "3")))
  for play in [foul(300, "3"), foul(300, "4"), by_away(foul(300, "4")), foul(300, "4")] {
    decide(edit book, correcting(6, play))
    expect flags_in(book).last() == some([])
  }
}

test "a waiting foul is compared with how it was called, whatever is ruled meanwhile" {
  var book = agreed_book([basket(500, "1"), foul(400, "2")])
  send(edit book, :lead, [foul(300, "3")])
  decide(edit book, correcting(1, foul(500, "1")))
  send(edit book, :second, [foul(300, "4")])
  is_undone = each(false, true)
  if is_undone { decide(edit book, striking(1)) }
  decide(edit book, each(accepting(5, over: 6), accepting(6, over: 5)))
  expect flags_in(book).last() == some(if is_undone { [] } else { [:bonus_gained] })
}

test "of two reports of a foul in different periods, the accepted one's bonus counts" {
  later = in_period(2, foul(500, "4"))
  var book = agreed_book([foul(500, "1"), foul(400, "2"), later])
  send(edit book, :lead, [foul(300, "3")])
  send(edit book, :second, [in_period(2, foul(300, "3"))])
  decide(edit book, correcting(1, in_period(2, foul(550, "1"))))
  (winner, loser, flag) = each((7, 8, Flag.bonus_lost), (8, 7, Flag.bonus_gained))
  decide(edit book, accepting(winner, over: loser))
  expect flags_in(book).flat_map(it => it) == [flag]
}

test "a second report of a foul that was official already doesn't change its bonus" {
  var book = agreed_book([foul(500, "1")])
  decide(edit book, adding(foul(300, "2")))
  send(edit book, :second, [foul(300, "3")])
  decide(edit book, striking(1))
  decide(edit book, correcting(3, foul(300, "3")))
  expect flags_in(book) == [[]] and book.waiting.is_empty()
}

test "a foul that was waiting ahead of another counts toward its bonus, even if it's dismissed" {
  var book = agreed_book([foul(500, "1")])
  for play in [foul(400, "2"), foul(300, "3")] { send(edit book, :lead, [play]) }
  decide(edit book, striking(1))
  is_real = each(true, false)
  decide(edit book, if is_real { accepting(3) } else { dismissing(3) })
  decide(edit book, accepting(4))
  expect flags_in(book) == if is_real { [[], [:bonus_lost]] } else { [[:bonus_lost]] }
}

test "a waiting foul is flagged if added fouls put it in the bonus, and not for a strike alone" {
  var book = agreed_book([foul(500, "1")])
  send(edit book, :lead, [foul(300, "3")])
  decide(edit book, striking(1))
  are_missed = each(false, true)
  if are_missed {
    for play in [foul(450, "1"), foul(400, "2")] { decide(edit book, adding(play)) }
  }

  decide(edit book, accepting(3))
  expect flags_in(book) == if are_missed { [[], [], [:bonus_gained]] } else { [[]] }
}

// ## Through the server

test "a bonus that a ruling changes is flagged, even after a restart" with scenarios {
  with_server(() => {
    gym = open_gym()
    first = gym.agree(foul(500, "1"))
    _ = gym.agree(foul(400, "2"))
    _ = gym.send(gym.lee, foul(300, "3"))
    expect gym.rule(accepting(5)).json_at("flagged") == "[]"
    shot = gym.agree(by_away(basket(300, "11", 1)))

    kill()
    start([])
    expect gym.rule(correcting(first, basket(500, "1"))).json_at("flagged") == "[5,{shot}]"
    for at in [2, 3] {
      expect gym.read("plays").json_at("plays.{at}.flags") == `["bonus_lost"]`
    }
  })
}

test "a foul that lost its bonus while in dispute is flagged, even after a restart" with scenarios {
  with_server(() => {
    gym = open_gym(league_game)
    gym.agree_four_fouls()
    _ = gym.send(gym.lee, by_away(foul(300, "5")))
    _ = gym.send(gym.sam, by_away(foul(300, "1")))
    _ = gym.agree(basket(300, "4", 1))
    expect gym.rule(striking(1)).status() == 201

    kill()
    start([])
    expect gym.rule(accepting(9, over: 10)).json_at("flagged") == "[9,11]"
    for at in [3, 4] {
      expect gym.read("plays").json_at("plays.{at}.flags") == `["bonus_lost"]`
    }
  })
}

test "a scorer who's merely behind causes no flag" with scenarios {
  with_server(() => {
    gym = open_gym(league_game)
    for scorer in [gym.lee, gym.sam] {
      for at in 0..5 {
        _ = gym.send(scorer, by_away(foul(500 - 50 * at, "{at + 1}")))
      }
    }

    shown = gym.read("plays")
    expect shown.json_at("plays.4.earns_free_throws") == "true"
    for at in 0..5 { expect shown.json_at("plays.{at}.flags") == "[]" }
  })
}

// The away team's fourth and fifth fouls, seconds apart, and the free throw for the fifth.
fn quick_fouls(clock: SecondsLeft) -> List<Play> {
  [by_away(foul(clock, "4")), by_away(foul(clock - 3, "5")), basket(clock - 3, "4", 1)]
}

test "with the lead behind, the second of two quick fouls is flagged when it loses its bonus"
    with scenarios {
  with_server(() => {
    gym = open_gym(league_game)
    gym.agree_three_fouls()
    gym.send_all(gym.sam, quick_fouls(24))
    _ = gym.rule(striking(1))
    gym.send_all(gym.lee, quick_fouls(20))
    expect gym.flags() == [(11, `["bonus_lost"]`), (12, `["bonus_lost"]`)]
  })
}

test "with the lead behind and no strike, two quick fouls aren't flagged" with scenarios {
  with_server(() => {
    gym = open_gym(league_game)
    gym.agree_three_fouls()
    (by_lead, by_second, ahead) = (quick_fouls(20), quick_fouls(24), each(1, 3))
    gym.send_all(gym.sam, by_second[..ahead])
    _ = gym.send(gym.lee, by_lead[0])
    gym.send_all(gym.sam, by_second[ahead..])
    gym.send_all(gym.lee, by_lead[1..])
    expect gym.flags().is_empty() and gym.waiting() == 0
  })
}

test "a foul that's agreed while an earlier one is in dispute keeps the bonus that was called"
    with scenarios {
  with_server(() => {
    gym = open_gym(league_game)
    gym.agree_three_fouls()
    _ = gym.send(gym.lee, by_away(foul(350, "4")))
    _ = gym.send(gym.sam, by_away(foul(350, "5")))
    for play in [by_away(foul(300, "5")), basket(300, "4", 1)] { _ = gym.agree(play) }
    in_dispute = gym.flags()
    expect gym.rule(accepting(7, over: 8)).json_at("flagged") == "[]"
    expect gym.rule(striking(1)).json_at("flagged") == "[9,11]"
    expect in_dispute == [(9, `["bonus_lost"]`), (11, `["bonus_lost"]`)]
  })
}

test "a withdrawn foul can leave a false bonus flag, but a losing entry in another period can't"
    with scenarios {
  with_server(() => {
    gym = open_gym(league_game)
    gym.agree_three_fouls()
    _ = gym.send(gym.lee, by_away(foul(380, "4")))
    expect gym.agree(by_away(foul(300, "5"))) == 8 and gym.withdraw(gym.lee, 7).status() == 201
    expect gym.flags() == [(8, `["bonus_lost"]`)]
    expect gym.rule(correcting(8, by_away(foul(300, "5")))).json_at("flagged") == "[]"

    _ = gym.send(gym.lee, by_away(foul(200, "1")))
    _ = gym.send(gym.sam, in_period(2, by_away(foul(200, "1"))))
    expect gym.rule(accepting(11, over: 10)).json_at("flagged") == "[]"
  })
}

// Play 9 is a foul that has lost its bonus, and play 11 is its free throw.
fn gym_with_lost_bonus() -> Gym {
  gym = open_gym(league_game)
  gym.agree_four_fouls()
  for play in [by_away(foul(300, "5")), basket(300, "4", 1)] { _ = gym.agree(play) }
  expect gym.rule(striking(1)).json_at("flagged") == "[9,11]"
  gym
}

test "a correction that's sent again clears a lost bonus, unless it has its key" with scenarios {
  with_server(() => {
    gym = gym_with_lost_bonus()
    keyed = Gym { ..gym, rita: with_key(gym.rita, "fouler") }
    correction = correcting(9, by_away(foul(300, "4")))
    for _ in 0..2 { expect keyed.rule(correction).json_at("flagged") == "[9,11]" }
    expect gym.rule(correction).json_at("flagged") == "[]"
  })
}

test "striking a foul and adding it again clears its lost bonus" with scenarios {
  with_server(() => {
    gym = gym_with_lost_bonus()
    expect gym.rule(striking(9)).json_at("flagged") == "[11]"
    expect gym.rule(adding(by_away(foul(300, "4")))).json_at("flagged") == "[]"
  })
}

// ## In generated games

fn fouls_shown(book: Book) -> List<PlayView> {
  views.plays(small_game(), book).filter(it => it.play.action is :foul(_))
}

fn Step.requests(self) -> List<Step> {
  :agree(sketch) = self else return [self]
  Seat.all.map(seat => Step.enter(seat, sketch))
}

fn expect_changes_flagged(steps: [Step]) {
  var twins = game_under_way(), called = Map<Int, Bool>()
  for step in steps.flat_map(it => it.requests()) {
    earlier = fouls_shown(twins.book)
    called = Map.of(earlier, it => (it.id, called.get(it.id) else it.earns_free_throws))
    twins.take_step(step)

    // A new foul starts from its entry's call. The next tests check that.
    for whistle in fouls_shown(twins.book) {
      if not called.has(whistle.id) and not whistle.entries.is_empty() {
        is_flagged = whistle.flags.any(it => it is :bonus_gained | :bonus_lost)
        called[whistle.id] = whistle.earns_free_throws != is_flagged
      }
    }

    for whistle in earlier {
      if twins.last_ruling == correcting(whistle.id, whistle.play) {
        _ = called.swap_remove(whistle.id)
      }
    }

    for whistle in fouls_shown(twins.book) {
      was_due = called.get(whistle.id) else whistle.earns_free_throws
      expect whistle.flags.has(:bonus_gained) == (whistle.earns_free_throws and not was_due)
      expect whistle.flags.has(:bonus_lost) == (was_due and not whistle.earns_free_throws)
    }
  }
}

// This goes only by what's shown, since that's what the players acted on.
test "a foul whose bonus has changed is flagged until the referee lets it stand" (
  steps: List<Step>,
) {
  expect_changes_flagged(steps)
}

// Each of the last two entries pairs with a different one, and the second pair puts the first in
// the bonus.
test "a bonus that changes between two scorers' like entries is flagged" {
  away_foul = Sketch { tick: 0, team: :away, player: 5, move: :fouls }
  expect_changes_flagged([
    :enter(:lead, away_foul),
    :enter(:second, Sketch { ..away_foul, tick: 2 }),
    :agree(Sketch { ..away_foul, tick: 1 }),
  ])
}

type Rewrite = strike(Id) | correct(Id, Sketch)

// Strikes or corrects one of the official plays, if there are any and it's allowed.
fn rewrite(edit book: Book, change: Rewrite) {
  official = book.record.map(it => it.id)
  ruling = match change {
    :strike(n) => striking(Target.nth(n).among(official))
    :correct(n, sketch) => correcting(Target.nth(n).among(official), sketch.play())
  }

  decide(edit book, ruling) catch _ {}
}

type Route = agreed | accepted | outvoted | added | added_over

fn made_official(take book: Book, entry: Entry, route: Route) -> PlayView {
  other_seat = if entry.seat is :lead { Seat.second } else { Seat.lead }
  other_report = Play { ..entry.play, action: foul(0, "1").action }
  setup = small_game()
  _ = match route {
    :agreed => some(book.enter(setup, other_seat, entry.play))
    :accepted => book.rule(setup, accepting(entry.id))
    :outvoted => {
      rival = book.enter(setup, other_seat, other_report)
      book.rule(setup, accepting(rival, over: entry.id))
    }
    :added => book.rule(setup, adding(entry.play))
    :added_over => book.rule(setup, adding(other_report, over: [entry.id]))
  }

  views.plays(setup, book).first_where(it => it.entries.has(entry.id))
    else panic("it's now official")
}

test "a waiting foul is flagged just if its bonus isn't what it was called with, by any route" (
  played: List<Sketch>,
  seat: Seat,
  clock: Tick,
  changes: List<Rewrite>,
  route: Route,
) {
  var book = agreed_book(played.last_items(4).map(it => it.near_bonus().play()))
  send(edit book, seat, [foul(300 - 2 * clock, "2")])
  entry = copy book.waiting[0]
  was_due = model.is_called_in_bonus(book.plays(), entry.play)
  for change in changes { rewrite(edit book, change) }

  whistle = made_official(book, entry, route)
  expect whistle.flags.has(:bonus_gained) == (whistle.earns_free_throws and not was_due)
  expect whistle.flags.has(:bonus_lost) == (was_due and not whistle.earns_free_throws)
}

// The plays are too far apart to be mistaken for each other.
fn nth_play(n: Int, is_foul: Bool) -> Play {
  clock = 3600 - 10 * n
  if is_foul { foul(clock, "4") } else { basket(clock, "4") }
}

type Beat = play(Bool) | catch_up | strike(Id) | correct(Id, Bool)
type Beats = List<Beat> where it.size <= 300

fn Beat.ruling_on(self, recorded: Recorded) -> Ruling {
  :correct(_, is_foul) = self else return striking(recorded.id)
  play = Play { ..recorded.play, action: nth_play(0, is_foul).action }
  correcting(recorded.id, play)
}

test "a scorer who's behind changes no flag, whatever is struck or corrected meanwhile" (
  slow: Seat,
  beats: Beats,
) {
  (setup, quick) = (small_game(), if slow is :lead { Seat.second } else { Seat.lead })
  var in_step = Book(), behind = Book()
  opening: List<Beat> = [:play(true), :play(false), :catch_up, :catch_up]
  for n, beat in opening + beats {
    match beat {
      :play(is_foul) => {
        for seat in Seat.all { _ = in_step.enter(setup, seat, nth_play(n, is_foul)) }
        _ = behind.enter(setup, quick, nth_play(n, is_foul))
      }
      :catch_up => if behind.waiting.first() is some(next) {
        _ = behind.enter(setup, slow, next.play)
      }
      :strike(nth) | :correct(nth, _) => if not behind.record.is_empty() {
        at = nth % behind.record.size
        _ = in_step.rule(setup, beat.ruling_on(in_step.record[at]))
        _ = behind.rule(setup, beat.ruling_on(behind.record[at]))
      }
    }
  }

  for entry in copy behind.waiting { _ = behind.enter(setup, slow, entry.play) }
  expect views.plays(setup, behind).map(it => it.flags)
    == views.plays(setup, in_step).map(it => it.flags)
}

// A game of home fouls, each by a player of its own, and what was called on court for each.
data Floor {
  setup: Setup,
  drift: Drift,  // of the second scorer's clock
  book: Book = Book(),
  fouls: List<(Play, Settling)> = [],
  called_in_bonus: Set<Jersey> = Set(),
  annulled: Int = 0,                // how many of the fouls have been struck, or are now baskets
  sent: [List<Int>; 2] = [[], []],  // each scorer's entries
  disputes: List<Ruling> = [],      // the rulings that are still to be made
}

fn Floor.send_next(edit self, seat: Seat) {
  n = @sent[Int(seat)].size
  (play, settling) = copy (@fouls.get(n) else return)
  is_right = settling is :agreed
    or settling == if seat is :lead { :lead_wins } else { :second_wins }
  player = if is_right { n + 10 } else { n + 40 + 30 * Int(seat) }
  clock = if seat is :lead { play.clock } else { play.clock + @drift }
  id = @book.enter(@setup, seat, foul(clock, "{player}"))
  @sent[Int(seat)].push(id)

  (lead, second) = (@sent[0].get(n) else return, @sent[1].get(n) else return)
  @disputes.push(match settling {
    :agreed => return
    :lead_wins => accepting(lead, over: second)
    :second_wins => accepting(second, over: lead)
    :added => adding(play, over: [lead, second])
  })
}

fn Floor.catch_up(edit self, seat: Seat) {
  while @sent[Int(seat)].size < @fouls.size { @send_next(seat) }
}

type Event =
  | foul(Seat, Tick, Settling)  // who reports it at once, and the seconds since the last one
  | late_report(Seat)
  | settle(Id)
  | strike(Id)
  | toggle(Id)  // The referee corrects a foul to a basket, or back.

fn Floor.play_out(edit self, event: Event) {
  match event {
    :foul(seat, gap, settling) => {
      player = "{@fouls.size + 10}"
      if @fouls.size - @annulled >= 2 { @called_in_bonus.add(player) }
      @fouls.push((foul((@fouls.last()?.0.clock else 600) - gap, player), settling))
      @catch_up(seat)
    }
    :late_report(seat) => @send_next(seat)
    :settle(n) => if not @disputes.is_empty() {
      _ = @book.rule(@setup, @disputes.remove(n % @disputes.size))
    }
    :strike(n) | :toggle(n) => if not @book.record.is_empty() {
      Recorded { id, play, .. } = copy @book.record[n % @book.record.size]
      (clock, player) = (play.clock, model.named(play)[0])
      is_foul = play.action is :foul(_)
      toggled = if is_foul { basket(clock, player) } else { foul(clock, player) }
      if is_foul { @annulled += 1 } else if event is :toggle(_) { @annulled -= 1 }
      _ = @book.rule(@setup, match event {
        :strike(_) => striking(id)
        else => correcting(id, toggled)
      })
    }
  }
}

type Events = List<Event> where it.size <= 30

test "a foul is flagged just if its bonus isn't what was called on court, whoever is behind" (
  drift: Drift,
  events: Events,
) {
  var floor = Floor { setup: small_game(), drift }
  floor.setup.home.bench = List.filled_by(90, n => "{n + 10}")
  for event in events { floor.play_out(event) }
  for seat in Seat.all { floor.catch_up(seat) }
  while not floor.disputes.is_empty() { floor.play_out(:settle(1)) }

  expect floor.book.waiting.is_empty()
  for whistle in views.plays(floor.setup, floor.book).filter(it => it.play.action is :foul(_)) {
    was_due = floor.called_in_bonus.has(model.named(whistle.play)[0])
    expect whistle.flags.has(:bonus_gained) == (whistle.earns_free_throws and not was_due)
    expect whistle.flags.has(:bonus_lost) == (was_due and not whistle.earns_free_throws)
  }
}
