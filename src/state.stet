// The stored data, and the rules that every change to it has to pass.
import error
import json { Json }
import server/saved_state { Tx }
import server/store
import ./book { Book, LoggedRuling, Seat, is_ruled, keeps_entries }
import ./scorers
import ./setup { Setup }

const name_characters = ascii_set("abcdefghijklmnopqrstuvwxyz0123456789._-")

// A name has no capitals, so nobody can be given the league's own, which is LEAGUE_TOKEN.
pub type Name = Text
  where is_name(it), "must be 1 to 40 of a-z, 0-9, '.', '_' and '-', starting with a letter"

fn is_name(text: Str) -> Bool {
  1 <= text.size <= 40 and text[0] is 'a'..='z' and text.bytes.all(c => name_characters.has(c))
}

pub type Role = coach | scorer | referee
pub Role is Json

// The league's role at sign-in. Everyone else signs in with 0.
pub const league_rank = 1

// `token_hash` is none while their token is revoked.
pub data Person { role: Role, token_hash: Text? }

pub data PersonIndexes { token_hash: store.Index<Text> }

PersonIndexes is store.Indexes<Text, Person> {
  fn add_keys(edit self, _name: Text, person: Person) {
    if person.token_hash is some(hash) { @token_hash.add_unique(hash) }
  }
}

pub data Crew is Json { lead_scorer: Name, second_scorer: Name, referee: Name }
  where lead_scorer != second_scorer, "needs two different scorers"

pub fn Crew.seat_of(self, name: Str) -> Seat? {
  if name == @lead_scorer { :lead } else if name == @second_scorer { :second } else { none }
}

pub data Game { setup: Setup, crew: Crew, book: Book = Book() }

pub type State {
  pub people: store.Table<Text, Person, store.InMemory, PersonIndexes> = store.Table(),  // by name
  pub games: store.Table<Text, Game> = store.Table(),  // by id
  pub rulings: store.Table<(Text, Int), LoggedRuling> = store.Table(),  // by game, then in order
}

pub State is store.Tables

pub const database = saved_state.Database<State>.new()

// Returns whether everyone in the crew has the role that their job calls for.
pub fn State.is_qualified(self, crew: Crew) -> Bool {
  @people.get(crew.lead_scorer)?.role == :scorer
    and @people.get(crew.second_scorer)?.role == :scorer
    and @people.get(crew.referee)?.role == :referee
}

// Returns whether this scorer may make this change to a game's book.
fn lets_scorer(seat: Seat, was: Book, now: Book) -> Bool {
  scorers.adds_own_entry(was, now, seat) or scorers.withdraws_own_entry(was, now, seat)
}

pub State is saved_state.Stored {
  // A token may be revoked between a request's sign-in and its change.
  fn check_caller(self, user: saved_state.AppUser, _now: Moment) {
    hash = user.key_hash else return
    if @people.get(user.id)?.token_hash != hash { fail error.new(401, code: "token_revoked") }
  }

  fn rules(before: State, after: State, edit tx: Tx) {
    State { people, games, rulings } = after

    by_league = tx.role >= league_rank
    people_in_order = people.all_changes(before.people, (_, was, now) => {
      by_league and (was is none or was?.role == now?.role)
    })

    kept_people =
      tx.keeps_rule("only the league manages people, who keep their roles", people_in_order)
    proved require kept_people

    games_in_order = games.all_changes(before.games, (_, was, now) => {
      game = now else return false
      if was is some(earlier) {
        return game.setup == earlier.setup and game.crew == earlier.crew
      }

      by_league and after.is_qualified(game.crew) and game.book.is_blank()
    })

    kept_games =
      tx.keeps_rule("the league sets a game up once, with a qualified crew", games_in_order)
    proved require kept_games

    by_crew = games.all_old_rows(before.games, game => {
      tx.user_id == game.crew.lead_scorer
        or tx.user_id == game.crew.second_scorer
        or tx.user_id == game.crew.referee
    })

    kept_books = tx.keeps_rule("only a game's crew writes in its book", by_crew)
    proved require kept_books

    books_in_order = games.all_changes(before.games, (id, was, now) => {
      earlier = was else return true
      game = now else return false
      crew = earlier.crew
      (tx.user_id == crew.lead_scorer and lets_scorer(:lead, earlier.book, game.book))
        or (tx.user_id == crew.second_scorer and lets_scorer(:second, earlier.book, game.book))
        or (tx.user_id == crew.referee
          and rulings.count_under(id) > before.rulings.count_under(id)
          and game.book.withdrawn == earlier.book.withdrawn)
    })

    kept_changes = tx.keeps_rule(
      "a book changes only by a scorer's own entry or withdrawal, or a logged ruling",
      books_in_order,
    )
    proved require kept_changes

    by_referee = rulings.all_changes(before.rulings, ((game_id, _), was, _) => {
      was is none and before.games.get(game_id)?.crew.referee == tx.user_id
    })

    kept_rulings =
      tx.keeps_rule("only a game's referee adds rulings, and none is ever changed", by_referee)
    proved require kept_rulings

    // This would take a replay to check, so it's only proved. The `if` leaves out the tests that
    // break a rule on purpose.
    if not tx.skips_proof {
      proved require carries_out_rulings(before, after)
    }
  }
}

// A ruling that's added to the log is just what was done to the book, and it loses no entry.
spec fn carries_out_rulings(before: State, after: State) -> Bool {
  every key: (Text, Int) {
    if before.rulings.row(key) is none and after.rulings.row(key) is some(logged) {
      before.games.row(key.0) is some(was)
        and after.games.row(key.0) is some(now)
        and is_ruled(was.setup, was.book, now.book, logged.ruling, logged.play_id)
        and keeps_entries(was.book, now.book)
    }
  }
}
