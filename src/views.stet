// How a scorebook is shown.
import json { Json }
import ./book { Book, Entry, Recorded, Seat, plays_of }
import ./flag { Flag }
import ./play { Play }
import ./replay {
  Outcome, PlayerLine, Tally, court_after, fouls_by, is_bonus_foul, is_last_foul, is_out,
  is_possible, points_by, replay, team_fouls, team_points,
}
import ./review
import ./setup { Jersey, Setup, Side, Team, are_different }

pub type EntryStatus = waiting | recorded | dismissed | withdrawn

pub data EntryView is Json { id: Int, seat: Seat, play: Play, status: EntryStatus, play_id: Int? }

fn entry_view(entry: Entry, status: EntryStatus, play_id: Int? = none) -> EntryView {
  EntryView { id: entry.id, seat: entry.seat, play: entry.play, status, play_id }
}

spec fn EntryView.entry(self) -> Entry { Entry { id: @id, seat: @seat, play: @play } }

spec fn times_shown(views: [EntryView], entry: Entry) -> Int {
  views.count(view => view.entry() == entry)
}

// An entry is shown as it was sent, without its count of fouls.
spec fn times_in(entries: [Entry], sent: Entry) -> Int {
  entries.count(it => Entry { id: it.id, seat: it.seat, play: it.play } == sent)
}

spec fn is_where_shown(book: Book, view: EntryView) -> Bool {
  match view.status {
    :waiting => times_in(book.waiting, view.entry()) > 0
    :dismissed => times_in(book.dismissed, view.entry()) > 0
    :withdrawn => times_in(book.withdrawn, view.entry()) > 0
    :recorded => any recorded in book.record {
      view.play_id == recorded.id and times_in(recorded.entries, view.entry()) > 0
    }
  }
}

fn all_as(listed: [Entry], status: EntryStatus) -> List<EntryView> {
  claim every entry: Entry { times_shown(result, entry) == times_in(listed, entry) }
  claim every view in result { view.status == status and times_in(listed, view.entry()) > 0 }

  listed.map(entry => entry_view(entry, status))
}

fn recorded_entries(book: Book) -> List<EntryView> {
  claim every entry: Entry {
    times_shown(result, entry) == book.record.sum(recorded => times_in(recorded.entries, entry))
  }

  claim every view in result { is_where_shown(book, view) }

  var views = List<EntryView>()
  for recorded in book.record {
    spec so_far = views
    for done, entry in recorded.entries {
      invariant every it: Entry {
        times_shown(views, it) == times_shown(so_far, it) + times_in(recorded.entries[..done], it)
      }

      views.push(entry_view(entry, :recorded, recorded.id))
    }
  }

  views
}

// Returns every entry, oldest first, with what became of it.
pub fn entries(book: Book) -> List<EntryView> {
  // Each entry in the book is shown, and is shown where it is.
  claim every entry: Entry {
    times_shown(result, entry)
      == book.record.sum(recorded => times_in(recorded.entries, entry))
        + times_in(book.waiting, entry)
        + times_in(book.dismissed, entry)
        + times_in(book.withdrawn, entry)
  }

  claim every view in result { is_where_shown(book, view) }

  var views = all_as(book.waiting, :waiting)
    + all_as(book.dismissed, :dismissed)
    + all_as(book.withdrawn, :withdrawn)
    + recorded_entries(book)
  views.sort_by_int(view => view.id)
  views
}

pub data PlayView is Json {
  id: Int,
  play: Play,
  entries: List<Int>,
  is_applied: Bool,
  earns_free_throws: Bool,
  disqualifies: Bool,
  flags: List<Flag>,
}

fn play_view(recorded: Recorded, outcome: Outcome) -> PlayView {
  PlayView {
    id: recorded.id,
    play: recorded.play,
    entries: recorded.entries.map(entry => entry.id),
    is_applied: outcome.is_applied,
    earns_free_throws: outcome.earns_free_throws,
    disqualifies: outcome.disqualifies,
    flags: outcome.flags,
  }
}

pub fn plays(setup: Setup, book: Book) -> List<PlayView> {
  // The record is shown in full, and each play is judged by the record as it now stands.
  claim result.size == book.record.size
  claim every at, recorded in book.record {
    earlier = plays_of(book.record)[..at]
    result[at].id == recorded.id
      and result[at].play == recorded.play
      and result[at].entries == recorded.entries.map(entry => entry.id)
      and result[at].is_applied == is_possible(setup, earlier, recorded.play)
      and result[at].earns_free_throws == is_bonus_foul(setup, earlier, recorded.play)
      and result[at].disqualifies == is_last_foul(setup, earlier, recorded.play)
      and result[at].flags == review.flags_at(setup, book.record, at)
  }

  outcomes = review.outcomes(setup, book)
  List.filled_by(book.record.size, at => play_view(book.record[at], outcomes[at]))
}

// `in_bonus` says that this team gets free throws for the other's further fouls.
pub data PeriodLine { period: Int, fouls: Int, in_bonus: Bool }

pub data TeamBoard {
  name: Text,
  points: Int,
  in_bonus: Bool,
  on_court: List<Jersey>,
  must_leave: List<Jersey>,
  players: List<PlayerLine>,
  periods: List<PeriodLine>,
}

// `period` is that of the last official play.
pub data Scoreboard is Json { period: Int, home: TeamBoard, away: TeamBoard, waiting_entries: Int }

fn team_board(team: Team, own: Tally, opponent: Tally, period: Int) -> TeamBoard {
  claim every player in own.players() {
    result.players.map(line => line.number).count_of(player) == 1
  }

  TeamBoard {
    name: team.name,
    points: own.points,
    in_bonus: opponent.puts_opponent_in_bonus(period),
    on_court: own.on_court,
    must_leave: own.on_court.filter(player => own.has_fouled_out(player)),
    players: own.lines(),
    periods: List.filled_by(period, at => PeriodLine {
      period: at + 1,
      fouls: own.fouls_in(at + 1),
      in_bonus: opponent.puts_opponent_in_bonus(at + 1),
    }),
  }
}

// Everyone on the roster has one line, with just their points and fouls in these plays.
spec fn shows_players(board: TeamBoard, setup: Setup, plays: [Play], side: Side) -> Bool {
  numbers = board.players.map(line => line.number)
  (every player in setup.team(side).starters + setup.team(side).bench {
    numbers.count_of(player) == 1
  })
    and every line in board.players {
      line.points == points_by(plays, side, line.number)
        and line.fouls == fouls_by(plays, side, line.number)
        and line.fouled_out == is_out(setup, plays, side, line.number)
    }
}

// A team is in the bonus once the other has reached the limit on fouls in that period.
spec fn has_bonus(setup: Setup, plays: [Play], side: Side, period: Int) -> Bool {
  team_fouls(plays, if side is :home { :away } else { :home }, period) >= setup.limits.team_fouls
}

spec fn shows_court(board: TeamBoard, setup: Setup, plays: [Play], side: Side) -> Bool {
  board.on_court == court_after(setup, plays, side)
    and board.must_leave == board.on_court.filter(player => is_out(setup, plays, side, player))
}

spec fn shows_periods(
  board: TeamBoard,
  setup: Setup,
  plays: [Play],
  side: Side,
  last: Int,
) -> Bool {
  board.in_bonus == has_bonus(setup, plays, side, last)
    and board.periods.size == last
    and every at, line in board.periods {
      line.period == at + 1
        and line.fouls == team_fouls(plays, side, at + 1)
        and line.in_bonus == has_bonus(setup, plays, side, at + 1)
    }
}

spec fn shows_team(board: TeamBoard, setup: Setup, plays: [Play], side: Side, period: Int) -> Bool {
  board.name == setup.team(side).name
    and board.points == team_points(plays, side)
    and shows_players(board, setup, plays, side)
    and shows_court(board, setup, plays, side)
    and shows_periods(board, setup, plays, side, period)
}

pub fn scoreboard(setup: Setup, book: Book) -> Scoreboard {
  // What's shown adds up, and has five different players on court for each team.
  claim every team in [result.home, result.away] {
    team.points == team.players.sum(player => player.points)
      and team.on_court.size == 5
      and every i in 0..5 {
        every j in 0..5 { i == j or team.on_court[i] != team.on_court[j] }
      }
  }

  // It's just what the official plays come to, however they came to be official.
  claim result.period == (plays_of(book.record).last()?.period else 1)
  claim shows_team(result.home, setup, plays_of(book.record), :home, result.period)
  claim shows_team(result.away, setup, plays_of(book.record), :away, result.period)
  claim result.waiting_entries == book.waiting.size

  game = replay(setup, book.plays())
  period = book.record.last()?.play.period else 1
  Scoreboard {
    period,
    home: team_board(setup.home, game.home, game.away, period),
    away: team_board(setup.away, game.away, game.home, period),
    waiting_entries: book.waiting.size,
  }
}
