// Who may sign in. The league adds each person, and is given their token to pass on.
import codec
import error
import json { Json }
import keys
import server/auth
import server/http { Created, Request, Response, Staff }
import server/verbs { Verbs }
import ./state { database, league_rank, Name, Person, Role }

pub fn add_routes(edit router: http.Router<Text>) {
  router.write("POST /people", add)
  router.read("GET /people/:name", show)
  router.write("POST /people/:name/token", replace_token)
  router.write("DELETE /people/:name/token", revoke_token)
}

pub fn sign_in(league_token: keys.Key, request: http.SignInRequest) -> auth.SignIn<Text> {
  as_league = auth.verify_key("LEAGUE_TOKEN", request.bearer(), league_token) catch e {
    return auth.key_unavailable(e)
  }

  if as_league is not none { return auth.by_proof(as_league, league_rank) }

  auth.by_hash(request.bearer(), hash => {
    (name, _) =
      database.state().people.find(it => it.token_hash, codec.hex(hash)) else return :unknown

    :found(name, 0)
  })
}

data NewPerson is Json { name: Name, role: Role }
data PersonView is Json { name: Text, role: Role, has_token: Bool }

fn view(name: Str, person: Person) -> PersonView {
  PersonView { name, role: person.role, has_token: person.token_hash is not none }
}

fn add(league: Staff<Text>, request: Request, new: NewPerson) -> Response {
  token = auth.new_token()
  database.write(request, league, (state, _) => {
    if state.people.has(new.name) {
      fail error.conflict("That name is taken.", code: "name_taken")
    }

    person = Person { role: new.role, token_hash: codec.hex(token.hash) }
    state.people.insert(new.name, person)
    Created(view(new.name, person)).respond().with_token("token", token)
  })
}

fn show(_: Staff<Text>, request: Request, name: Name) -> PersonView {
  database.read(request, state => view(name, error.found(state.people.get(name))))
}

fn replace_token(league: Staff<Text>, request: Request, name: Name) -> Response {
  token = auth.new_token()
  database.write(request, league, (state, _) => {
    var person = error.found(state.people.get(name))
    person.token_hash = codec.hex(token.hash)
    state.people.put(name, person)
    Created(view(name, person)).respond().with_token("token", token)
  })
}

fn revoke_token(league: Staff<Text>, request: Request, name: Name) -> Response {
  database.write(request, league, (state, _) => {
    if not state.people.update(name, person => { person.token_hash = none }) {
      fail error.not_found()
    }

    http.empty(204)
  })
}
