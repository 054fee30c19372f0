// The routes that write a game's scorebook and read it.
import error
import json { Json }
import server/http { Created, Request, Response, SignedIn }
import server/verbs { Verbs }
import ./book { Book, LoggedRuling, Refusal, Ruling }
import ./disputes { Dispute }
import ./play { Play }
import ./state { database }
import ./views { EntryView, PlayView, Scoreboard }

// A game needs a few dozen. This also limits how many plays the referee can add.
const max_rulings = 3_000

pub fn add_routes(edit router: http.Router<Text>) {
  router.write("POST /games/:id/entries", enter)
  router.write("POST /games/:id/withdrawals", withdraw)
  router.write("POST /games/:id/rulings", rule)
  router.read("GET /games/:id/rulings", list_rulings)
  router.read("GET /games/:id/entries", list_entries)
  router.read("GET /games/:id/disputes", list_disputes)
  router.read("GET /games/:id/plays", list_plays)
  router.read("GET /games/:id/scoreboard", show_scoreboard)
}

fn error_for(refusal: Refusal) -> error.Error {
  code: error.Sentence = "{refusal}"
  match refusal {
    :not_on_roster => error.new(422, "That player isn't on the team's roster.", code)
    :too_many_entries => error.conflict("You have sent as many entries as a game allows.", code)
    :not_waiting => error.conflict("No entry with that id is waiting.", code)
    :no_such_play => error.conflict("No play with that id is in the record.", code)
    :same_scorer => error.new(422, "Those two entries are from the same scorer.", code)
    :not_simultaneous => error.conflict("`before` has to be another play at the same time.", code)
    :impossible_substitution =>
      error.conflict("That substitution wouldn't leave five eligible players on court.", code)
    :not_own_entry => error.new(403, "Only the scorer who sent an entry can withdraw it.", code)
    :play_needs_entry => error.conflict(
      "An official play needs that entry. The referee can strike or correct it.",
      code,
    )
  }
}

fn listed_entry(book: Book, id: Int) -> EntryView {
  views.entries(book).first_where(it => it.id == id) else panic("a book keeps every entry")
}

fn enter(caller: SignedIn<Text>, request: Request, id: Str, play: Play) -> Response {
  database.write(request, caller, (state, tx) => {
    var game = error.found(state.games.get(id))
    seat = game.crew.seat_of(tx.user_id)
      else fail error.forbidden("Only this game's scorers can send entries.")

    entry_id = game.book.enter(game.setup, seat, play) catch refusal { fail error_for(refusal) }
    view = listed_entry(game.book, entry_id)
    state.games.put(id, game)
    Created(view).respond()
  })
}

data Withdrawal is Json { entry: Int }

fn withdraw(caller: SignedIn<Text>, request: Request, id: Str, withdrawal: Withdrawal) -> Response {
  database.write(request, caller, (state, tx) => {
    var game = error.found(state.games.get(id))
    seat = game.crew.seat_of(tx.user_id)
      else fail error.forbidden("Only this game's scorers can withdraw entries.")

    game.book.withdraw(seat, withdrawal.entry) catch refusal { fail error_for(refusal) }

    view = listed_entry(game.book, withdrawal.entry)
    state.games.put(id, game)
    Created(view).respond()
  })
}

// `flagged` has the id of every play that looks wrong once the ruling has been made. Only an
// `add` has `may_repeat`.
data Ruled is Json { play_id: Int?, flagged: List<Int>, may_repeat: List<Int>? }

fn rule(caller: SignedIn<Text>, request: Request, id: Str, ruling: Ruling) -> Response {
  database.write(request, caller, (state, tx) => {
    var game = error.found(state.games.get(id))
    if tx.user_id != game.crew.referee {
      fail error.forbidden("Only this game's referee can make rulings.")
    }

    made = state.rulings.count_under(id)
    if made >= max_rulings {
      fail error.conflict("You have made as many rulings as a game allows.", "too_many_rulings")
    }

    play_id = game.book.rule(game.setup, ruling) catch refusal { fail error_for(refusal) }
    flagged =
      views.plays(game.setup, game.book).filter(it => not it.flags.is_empty()).map(it => it.id)
    may_repeat = if ruling is :add(add) and play_id is some(added) {
      some(disputes.repeated_by(game.book, added, add.play))
    } else {
      none
    }

    state.games.put(id, game)
    state.rulings.insert((id, made), LoggedRuling { at: tx.now, ruling, play_id })
    Created(Ruled { play_id, flagged, may_repeat }).respond()
  })
}

data Rulings is Json { rulings: List<LoggedRuling> }

fn list_rulings(_: SignedIn<Text>, request: Request, id: Str) -> Rulings {
  database.read(request, state => {
    if not state.games.has(id) { fail error.not_found() }
    Rulings { rulings: state.rulings.all().under(id).values() }
  })
}

data Entries is Json { entries: List<EntryView> }

fn list_entries(_: SignedIn<Text>, request: Request, id: Str) -> Entries {
  database.read(request, state => Entries {
    entries: views.entries(error.found(state.games.get(id)).book),
  })
}

data Disputes is Json { disputes: List<Dispute> }

fn list_disputes(_: SignedIn<Text>, request: Request, id: Str) -> Disputes {
  database.read(request, state => Disputes {
    disputes: disputes.list(error.found(state.games.get(id)).book),
  })
}

data Plays is Json { plays: List<PlayView> }

fn list_plays(_: SignedIn<Text>, request: Request, id: Str) -> Plays {
  database.read(request, state => {
    game = error.found(state.games.get(id))
    Plays { plays: views.plays(game.setup, game.book) }
  })
}

fn show_scoreboard(_: SignedIn<Text>, request: Request, id: Str) -> Scoreboard {
  database.read(request, state => {
    game = error.found(state.games.get(id))
    views.scoreboard(game.setup, game.book)
  })
}
