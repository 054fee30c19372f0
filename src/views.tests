// Generated games, checked against a plain model and against the same game played without mistakes.
import ./book { Ruling }
import ./model
import ./samples {
  accepting, adding, agreed_book, basket, correcting, decide, foul, send, small_game, striking,
}
import ./sketches { Drift, Id, Sketch, Tick, in_game_order, interleaved }
import ./twins { Step, Target, Twins, game_under_way }

test "an entry that's named in `over` belongs to that play, and its scorer has no other basket or foul there" (
  steps: List<Step>,
) {
  var twins = game_under_way(), owners = Map<Int, Int>()
  for step in steps {
    twins.take_step(step)
    match twins.last_ruling {
      some(:accept(accept)) => if accept.over is some(id) { owners[id] = accept.entry }
      some(:add(add)) => for id in add.over else [] { owners[id] = twins.book.last_id }
      some(:strike(strike)) => owners.retain((_, owner) => owner != strike.id)
      else => {}
    }

    shown = entries(twins.book)
    for id, owner in owners {
      seat = shown.first_where(it => it.id == id)?.seat
      own = shown.filter(it => it.play_id == owner and it.seat == seat)
      expect own.filter(it => it.id == id or model.moves(it.play) is none).map(it => it.id) == [id]
    }
  }
}

test "a withdrawn entry stays listed and behind no play, and no play rests on one scorer" (
  steps: List<Step>,
) {
  var twins = game_under_way(), gone = List<EntryView>()
  for step in steps {
    twins.take_step(step)
    shown = entries(twins.book)
    expect gone.all(it => shown.has(it))
    gone = shown.filter(it => it.status is :withdrawn)
    for play in plays(small_game(), twins.book) {
      expect not gone.any(it => play.entries.has(it.id))
      seats = Set.of(shown.filter(it => play.entries.has(it.id)).map(it => it.seat))
      expect seats.size == 2 or twins.log.any(it => it.play_id == play.id)
    }
  }
}

test "a withdrawal leaves every official play as it was" (steps: List<Step>) {
  var twins = game_under_way()
  for step in steps {
    twins.take_step(step)
    for entry in entries(twins.book) {
      var book = copy twins.book
      book.withdraw(entry.seat, entry.id) catch _ {}
      expect twins.book.record.all(it => book.record.has(it))
    }
  }
}

test "however they became official, no two unflagged baskets could be the same one" (
  steps: List<Step>,
) {
  var twins = Twins {}
  for step in steps {
    twins.take_step(step)
    trusted = plays(small_game(), twins.book)
      .filter(it => it.play.action is :basket(shot) and shot.points > 1)
      .filter(it => it.flags.all(flag => flag is :not_on_court | :fouled_out))
      .map(it => it.play)
    for shot in trusted {
      expect trusted.count(it => it.team == shot.team and it.is_within(5, shot)) == 1
    }
  }
}

fn fouls_shown(book: Book) -> List<PlayView> {
  plays(small_game(), book).filter(it => it.play.action is :foul(_))
}

// This goes only by what's shown, since that's what the players acted on.
test "a foul whose bonus has changed is flagged until the referee lets it stand" (
  steps: List<Step>,
) {
  expect_changes_flagged(steps)
}

// Each of the last two entries pairs with a different one, and the second pair puts the first in
// the bonus.
test "a bonus that changes between two scorers' like entries is flagged" {
  away_foul = Sketch { tick: 0, team: :away, player: 5, move: :fouls }
  expect_changes_flagged([
    :enter(:lead, away_foul),
    :enter(:second, Sketch { ..away_foul, tick: 2 }),
    :agree(Sketch { ..away_foul, tick: 1 }),
  ])
}

fn Step.requests(self) -> List<Step> {
  :agree(sketch) = self else return [self]
  Seat.all.map(seat => Step.enter(seat, sketch))
}

fn expect_changes_flagged(steps: [Step]) {
  var twins = game_under_way(), called = Map<Int, Bool>()
  for step in steps.flat_map(it => it.requests()) {
    earlier = fouls_shown(twins.book)
    called = Map.of(earlier, it => (it.id, called.get(it.id) else it.earns_free_throws))
    twins.take_step(step)

    // A new foul starts from its entry's call. The next tests check that.
    for whistle in fouls_shown(twins.book) {
      if not called.has(whistle.id) and not whistle.entries.is_empty() {
        is_flagged = whistle.flags.any(it => it is :bonus_gained | :bonus_lost)
        called[whistle.id] = whistle.earns_free_throws != is_flagged
      }
    }

    for whistle in earlier {
      if twins.last_ruling == correcting(whistle.id, whistle.play) {
        _ = called.swap_remove(whistle.id)
      }
    }

    for whistle in fouls_shown(twins.book) {
      was_due = called.get(whistle.id) else whistle.earns_free_throws
      expect whistle.flags.has(:bonus_gained) == (whistle.earns_free_throws and not was_due)
      expect whistle.flags.has(:bonus_lost) == (was_due and not whistle.earns_free_throws)
    }
  }
}

type Rewrite = strike(Id) | correct(Id, Sketch)

// Strikes or corrects one of the official plays, if there are any and it's allowed.
fn rewrite(edit book: Book, change: Rewrite) {
  official = book.record.map(it => it.id)
  ruling = match change {
    :strike(n) => striking(Target.nth(n).among(official))
    :correct(n, sketch) => correcting(Target.nth(n).among(official), sketch.play())
  }

  decide(edit book, ruling) catch _ {}
}

type Route = agreed | accepted | outvoted | added | added_over

fn made_official(take book: Book, entry: Entry, route: Route) -> PlayView {
  other_seat = if entry.seat is :lead { Seat.second } else { Seat.lead }
  other_account = Play { ..entry.play, action: foul(0, "1").action }
  setup = small_game()
  _ = match route {
    :agreed => some(book.enter(setup, other_seat, entry.play))
    :accepted => book.rule(setup, accepting(entry.id))
    :outvoted => {
      rival = book.enter(setup, other_seat, other_account)
      book.rule(setup, accepting(rival, over: entry.id))
    }
    :added => book.rule(setup, adding(entry.play))
    :added_over => book.rule(setup, adding(other_account, over: [entry.id]))
  }

  plays(setup, book).first_where(it => it.entries.has(entry.id)) else panic("it's now official")
}

test "a waiting foul is flagged just if its bonus isn't what it was called with, by any route" (
  played: List<Sketch>,
  seat: Seat,
  clock: Tick,
  changes: List<Rewrite>,
  route: Route,
) {
  var book = agreed_book(played.last_items(4).map(it => it.near_bonus().play()))
  send(edit book, seat, [foul(300 - 2 * clock, "2")])
  entry = copy book.waiting[0]
  was_due = is_called_in_bonus(book.plays(), entry.play)
  for change in changes { rewrite(edit book, change) }

  whistle = made_official(book, entry, route)
  expect whistle.flags.has(:bonus_gained) == (whistle.earns_free_throws and not was_due)
  expect whistle.flags.has(:bonus_lost) == (was_due and not whistle.earns_free_throws)
}

// The plays are too far apart to be mistaken for each other.
fn nth_play(n: Int, is_foul: Bool) -> Play {
  clock = 3600 - 10 * n
  if is_foul { foul(clock, "4") } else { basket(clock, "4") }
}

type Beat = play(Bool) | catch_up | strike(Id) | correct(Id, Bool)
type Beats = List<Beat> where it.size <= 300

fn Beat.ruling_on(self, recorded: Recorded) -> Ruling {
  :correct(_, is_foul) = self else return striking(recorded.id)
  play = Play { ..recorded.play, action: nth_play(0, is_foul).action }
  correcting(recorded.id, play)
}

test "a scorer who's behind changes no flag, whatever is struck or corrected meanwhile" (
  slow: Seat,
  beats: Beats,
) {
  (setup, quick) = (small_game(), if slow is :lead { Seat.second } else { Seat.lead })
  var in_step = Book(), behind = Book()
  opening: List<Beat> = [:play(true), :play(false), :catch_up, :catch_up]
  for n, beat in opening + beats {
    match beat {
      :play(is_foul) => {
        for seat in Seat.all { _ = in_step.enter(setup, seat, nth_play(n, is_foul)) }
        _ = behind.enter(setup, quick, nth_play(n, is_foul))
      }
      :catch_up => if behind.waiting.first() is some(next) {
        _ = behind.enter(setup, slow, next.play)
      }
      :strike(nth) | :correct(nth, _) => if not behind.record.is_empty() {
        at = nth % behind.record.size
        _ = in_step.rule(setup, beat.ruling_on(in_step.record[at]))
        _ = behind.rule(setup, beat.ruling_on(behind.record[at]))
      }
    }
  }

  for entry in copy behind.waiting { _ = behind.enter(setup, slow, entry.play) }
  expect plays(setup, behind).map(it => it.flags) == plays(setup, in_step).map(it => it.flags)
}

fn drifted(play: Play, drift: Drift) -> Play { Play { ..play, clock: play.clock + drift } }

test "however two scorers' reports interleave, no play is lost or counts twice" (
  reports: List<(Sketch, Drift)>,
  turns: List<Seat>,
) {
  played = reports.map(it => it.0.play())
  by_second = reports.map(((sketch, drift)) => drifted(sketch.play(), drift))
  book = interleaved(small_game(), played, by_second, turns)
  expect book.plays().filter(it => model.moves(it) is none)
    == in_game_order(played).filter(it => model.moves(it) is none)

  // Substitutions that are sent out of order may be left for the referee.
  expect book.waiting.all(it => model.moves(it.play) is not none)
  for seat in Seat.all {
    held = book.waiting.filter(it => it.seat == seat).map(it => it.play)
    expect (book.plays() + held).flat_map(it => model.named(it)).sorted()
      == played.flat_map(it => model.named(it)).sorted()
  }
}

test "however two scorers' reports interleave, each play counts once if they're sent in order" (
  sketches: List<Sketch>,
  drift: Drift,
  turns: List<Seat>,
) {
  played = in_game_order(sketches.map(it => it.play()))
  book = interleaved(small_game(), played, played.map(it => drifted(it, drift)), turns)
  expect book.plays() == played and book.waiting.is_empty()
}

type Settling = agreed | lead_wins | second_wins | added
data Report { tick: Tick, drift: Drift, settling: Settling, settled_at: Id }

// Each play has a player of its own, as does each wrong account, so no entries pair by chance.
test "however disputes over who did it are settled, the plays stay in the lead scorer's order" (
  reports: List<Report>,
) {
  var setup = small_game(), book = Book(), played = List<Play>(), rulings = List<(Id, Ruling)>()
  setup.home.bench = List.filled_by(90, n => "{n + 10}")
  for n, report in reports.first_items(30) {
    clock = 300 - report.tick % 2 * 4
    (right, settling) = ("{n + 10}", report.settling)
    by_lead = if settling is :agreed | :lead_wins { right } else { "{n + 40}" }
    by_second = if settling is :agreed | :second_wins { right } else { "{n + 70}" }
    lead = book.enter(setup, :lead, foul(clock, by_lead))
    second = book.enter(setup, :second, foul(clock + report.drift, by_second))
    play = foul(clock, right)
    played.push(play)
    rulings.push(
      (
        report.settled_at,
        match settling {
          :agreed => continue
          :lead_wins => accepting(lead, over: second)
          :second_wins => accepting(second, over: lead)
          :added => adding(play, over: [second, lead])
        },
      )
    )
  }

  for (_, ruling) in rulings.sorted_by(it => it.0) { _ = book.rule(setup, ruling) }
  expect book.plays() == in_game_order(played)
}

// A game of home fouls, each by a player of its own, and what was called on court for each.
data Floor {
  setup: Setup,
  drift: Drift,  // of the second scorer's clock
  book: Book = Book(),
  fouls: List<(Play, Settling)> = [],
  called_in_bonus: Set<Jersey> = Set(),
  annulled: Int = 0,                // how many of the fouls have been struck, or are now baskets
  sent: [List<Int>; 2] = [[], []],  // each scorer's entries
  disputes: List<Ruling> = [],      // the rulings that are still to be made
}

fn Floor.send_next(edit self, seat: Seat) {
  n = @sent[Int(seat)].size
  (play, settling) = copy (@fouls.get(n) else return)
  is_right = settling is :agreed
    or settling == if seat is :lead { :lead_wins } else { :second_wins }
  player = if is_right { n + 10 } else { n + 40 + 30 * Int(seat) }
  clock = if seat is :lead { play.clock } else { play.clock + @drift }
  id = @book.enter(@setup, seat, foul(clock, "{player}"))
  @sent[Int(seat)].push(id)

  (lead, second) = (@sent[0].get(n) else return, @sent[1].get(n) else return)
  @disputes.push(match settling {
    :agreed => return
    :lead_wins => accepting(lead, over: second)
    :second_wins => accepting(second, over: lead)
    :added => adding(play, over: [lead, second])
  })
}

fn Floor.catch_up(edit self, seat: Seat) {
  while @sent[Int(seat)].size < @fouls.size { @send_next(seat) }
}

type Event =
  | foul(Seat, Tick, Settling)  // who reports it at once, and the seconds since the last one
  | late_report(Seat)
  | settle(Id)
  | strike(Id)
  | toggle(Id)  // The referee corrects a foul to a basket, or back.

fn Floor.play_out(edit self, event: Event) {
  match event {
    :foul(seat, gap, settling) => {
      player = "{@fouls.size + 10}"
      if @fouls.size - @annulled >= 2 { @called_in_bonus.add(player) }
      @fouls.push((foul((@fouls.last()?.0.clock else 600) - gap, player), settling))
      @catch_up(seat)
    }
    :late_report(seat) => @send_next(seat)
    :settle(n) => if not @disputes.is_empty() {
      _ = @book.rule(@setup, @disputes.remove(n % @disputes.size))
    }
    :strike(n) | :toggle(n) => if not @book.record.is_empty() {
      Recorded { id, play, .. } = copy @book.record[n % @book.record.size]
      (clock, player) = (play.clock, model.named(play)[0])
      is_foul = play.action is :foul(_)
      toggled = if is_foul { basket(clock, player) } else { foul(clock, player) }
      if is_foul { @annulled += 1 } else if event is :toggle(_) { @annulled -= 1 }
      _ = @book.rule(@setup, match event {
        :strike(_) => striking(id)
        else => correcting(id, toggled)
      })
    }
  }
}

type Events = List<Event> where it.size <= 30

test "a foul is flagged just if its bonus isn't what was called on court, whoever is behind" (
  drift: Drift,
  events: Events,
) {
  var floor = Floor { setup: small_game(), drift }
  floor.setup.home.bench = List.filled_by(90, n => "{n + 10}")
  for event in events { floor.play_out(event) }
  for seat in Seat.all { floor.catch_up(seat) }
  while not floor.disputes.is_empty() { floor.play_out(:settle(1)) }

  expect floor.book.waiting.is_empty()
  for whistle in plays(floor.setup, floor.book).filter(it => it.play.action is :foul(_)) {
    was_due = floor.called_in_bonus.has(model.named(whistle.play)[0])
    expect whistle.flags.has(:bonus_gained) == (whistle.earns_free_throws and not was_due)
    expect whistle.flags.has(:bonus_lost) == (was_due and not whistle.earns_free_throws)
  }
}

test "a corrected game comes out as if it had been right all along" (
  earlier: List<Sketch>,
  mistake: Sketch,
  truth: Sketch,
  later: List<Sketch>,
) {
  expect_put_right(earlier, mistake, truth, later)
}

test "a correction flags just the fouls and free throws whose bonus it changes" (
  earlier: List<Sketch>,
  mistake: Sketch,
  truth: Sketch,
  later: List<Sketch>,
) {
  expect_put_right(
    earlier.map(it => it.near_bonus()),
    mistake.near_bonus(),
    truth.near_bonus(),
    later.map(it => it.near_bonus()),
  )
}

fn expect_put_right(earlier: [Sketch], mistake: Sketch, truth: Sketch, later: [Sketch]) {
  sent = (earlier + [mistake] + later).map(it => it.play())
  right = agreed_book((earlier + [truth] + later).map(it => it.play()))
  var book = agreed_book(sent)
  id = 2 * earlier.size + 1
  wanted = plays(small_game(), right)
  decide(edit book, correcting(id, truth.play())) catch refusal {
    expect refusal is :impossible_substitution
      and wanted.any(it => it.id == id and not it.is_applied)
    return
  }

  expect scoreboard(small_game(), book) == scoreboard(small_game(), right)
  is_mended_foul = mistake.move is :fouls and truth.move is :fouls and mistake != truth
  judged_afresh = if is_mended_foul { none } else { some(id) }
  expect plays(small_game(), book) == with_history(wanted, sent, judged_afresh)
}

// Whether this was a bonus foul, going by the plays that had been sent by then.
fn is_called_in_bonus(sent: [Play], play: Play) -> Bool {
  ahead = sent.filter(it => it.clock >= play.clock - 5)
  play.action is :foul(_) and model.team_fouls(ahead, play.team, play.period) >= 2
}

// Two flags say that a bonus has changed, so they rightly depend on how the record came about. This
// gives a clean game the ones that it should have if `sent` was played and one play was corrected.
fn with_history(clean: [PlayView], sent: [Play], judged_afresh: Int?) -> List<PlayView> {
  changed = clean.filter(
    it => it.id != judged_afresh
      and it.earns_free_throws != is_called_in_bonus(sent[..it.id / 2], sent[it.id / 2])
  )

  clean.map(view => {
    var flags = view.flags.filter(it => it is not (:bonus_gained | :bonus_lost))
    cause = model.foul_for(view.play, clean.map(it => it.play)).map(at => clean[at].id)
    for whistle in changed {
      if whistle.id == view.id {
        flags.push(if whistle.earns_free_throws { :bonus_gained } else { :bonus_lost })
      } else if not whistle.earns_free_throws and cause == whistle.id {
        flags.push(:bonus_lost)
      }
    }

    PlayView { ..view, flags }
  })
}
