// How a scorebook is shown.
import json { Json }
import ./book { Book, Entry, Recorded, Seat }
import ./play { Play }
import ./replay { Flag, Outcome, PlayerLine, Tally, replay }
import ./review
import ./setup { Jersey, Setup, Team, are_different }

pub type EntryStatus = waiting | recorded | dismissed

pub data EntryView is Json { id: Int, seat: Seat, play: Play, status: EntryStatus, play_id: Int? }

fn entry_view(entry: Entry, status: EntryStatus, play_id: Int? = none) -> EntryView {
  EntryView { id: entry.id, seat: entry.seat, play: entry.play, status, play_id }
}

// Returns every entry, oldest first, with what became of it.
pub fn entries(book: Book) -> List<EntryView> {
  var views = book.waiting.map(entry => entry_view(entry, :waiting))
  for entry in book.dismissed { views.push(entry_view(entry, :dismissed)) }
  for recorded in book.record {
    for entry in recorded.entries { views.push(entry_view(entry, :recorded, recorded.id)) }
  }

  views.sort_by_int(view => view.id)
  views
}

pub data PlayView is Json {
  id: Int,
  play: Play,
  entries: List<Int>,
  is_applied: Bool,
  earns_free_throws: Bool,
  disqualifies: Bool,
  flags: List<Flag>,
}

fn play_view(recorded: Recorded, outcome: Outcome) -> PlayView {
  PlayView {
    id: recorded.id,
    play: recorded.play,
    entries: recorded.entries.map(entry => entry.id),
    is_applied: outcome.is_applied,
    earns_free_throws: outcome.earns_free_throws,
    disqualifies: outcome.disqualifies,
    flags: outcome.flags,
  }
}

pub fn plays(setup: Setup, book: Book) -> List<PlayView> {
  outcomes = review.outcomes(setup, book)
  List.filled_by(book.record.size, at => play_view(book.record[at], outcomes[at]))
}

// `in_bonus` says that this team gets free throws for the other's further fouls.
pub data PeriodLine { period: Int, fouls: Int, in_bonus: Bool }

pub data TeamBoard {
  name: Text,
  points: Int,
  in_bonus: Bool,
  on_court: List<Jersey>,
  must_leave: List<Jersey>,
  players: List<PlayerLine>,
  periods: List<PeriodLine>,
}

// `period` is that of the last official play.
pub data Scoreboard is Json { period: Int, home: TeamBoard, away: TeamBoard, waiting_entries: Int }

fn team_board(team: Team, own: Tally, opponent: Tally, period: Int) -> TeamBoard {
  TeamBoard {
    name: team.name,
    points: own.points,
    in_bonus: opponent.puts_opponent_in_bonus(period),
    on_court: own.on_court,
    must_leave: own.on_court.filter(player => own.has_fouled_out(player)),
    players: own.lines(),
    periods: List.filled_by(period, at => PeriodLine {
      period: at + 1,
      fouls: own.fouls_in(at + 1),
      in_bonus: opponent.puts_opponent_in_bonus(at + 1),
    }),
  }
}

pub fn scoreboard(setup: Setup, book: Book) -> Scoreboard {
  // What's shown adds up, and has five different players on court for each team.
  claim every team in [result.home, result.away] {
    team.points == team.players.sum(player => player.points)
      and team.on_court.size == 5
      and every i in 0..5 {
        every j in 0..5 { i == j or team.on_court[i] != team.on_court[j] }
      }
  }

  game = replay(setup, book.plays())
  period = book.record.last()?.play.period else 1
  Scoreboard {
    period,
    home: team_board(setup.home, game.home, game.away, period),
    away: team_board(setup.away, game.away, game.home, period),
    waiting_entries: book.waiting.size,
  }
}
