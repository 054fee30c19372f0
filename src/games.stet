// The routes that set up games and list them.
import error
import json { Json }
import server/http { Created, Request, Response, SignedIn, Staff }
import server/verbs { Verbs }
import ./setup { Limits, Setup, Team }
import ./state { database, Crew, Game, Role, State }

pub fn add_routes(edit router: http.Router<Text>) {
  router.write("POST /games", add)
  router.read("GET /games", list)
  router.read("GET /games/:id", show)
}

data NewGame is Json { home: Team, away: Team, limits: Limits, crew: Crew }
data GameView is Json { id: Text, home: Team, away: Team, limits: Limits, crew: Crew }

fn view(id: Str, game: Game) -> GameView {
  Setup { home, away, limits } = game.setup
  GameView { id, home, away, limits, crew: game.crew }
}

fn add(league: Staff<Text>, request: Request, new: NewGame) -> Response {
  database.write(request, league, (state, tx) => {
    if not state.is_qualified(new.crew) {
      fail error.new(422, "The crew has to be two scorers and a referee.", code: "unfit_crew")
    }

    id = tx.new_id()
    setup = Setup { home: new.home, away: new.away, limits: new.limits }
    game = Game { setup, crew: new.crew }
    state.games.insert(id, game)
    Created(view(id, game)).respond()
  })
}

type PageSize = Int where 1 <= it <= 200
data Wanted is http.Query { from: Text = "", limit: PageSize = 50 }

data Games { games: List<GameView>, next: Text? }
Games is Json { writes_null = true }

fn list(_: SignedIn<Text>, request: Request, wanted: Wanted) -> Games {
  database.read(request, state => {
    page = state.games.all()
      .reversed()
      .page(wanted.from, wanted.limit, (id, game) => some(view(id, game)))
    Games { games: page.items, next: page.next }
  })
}

fn show(_: SignedIn<Text>, request: Request, id: Str) -> GameView {
  database.read(request, state => view(id, error.found(state.games.get(id))))
}
