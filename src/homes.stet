// The routes by which administrators say which shared volume holds a user's home.
import error
import json { Json }
import server/http { Request, Response, SignedIn, WithSlashes }
import server/verbs { Verbs }
import ./reports { VolumeName }
import ./state { database, Home }
import ./subid_file { UserName }

pub fn add_routes(edit router: http.Router<Text>) {
  router.read("GET /homes", list)
  router.write("PUT /homes/:user*", set)
  router.write("DELETE /homes/:user*", remove)
}

data NewHome is Json { volume: VolumeName }
data HomeResponse is Json { user: Text, volume: Text }
data HomeList is Json { homes: List<HomeResponse> }

fn list(_: SignedIn<Text>, request: Request) -> HomeList {
  database.read(request, state => HomeList {
    homes: state.homes.all()
      .map(row => HomeResponse { user: row.key(), volume: row.value().volume }),
  })
}

fn set(caller: SignedIn<Text>, request: Request, user: WithSlashes, new: NewHome) -> Response {
  name = error.found(UserName.of(user.text))
  database.write(request, caller, (state, _) => {
    state.homes.put(name, Home { volume: new.volume })
    http.json_of(200, HomeResponse { user: name, volume: new.volume })
  })
}

fn remove(caller: SignedIn<Text>, request: Request, user: WithSlashes) -> Response {
  database.write(request, caller, (state, _) => {
    _ = error.found(state.homes.get(user.text))
    state.homes.remove(user.text)
    http.empty(204)
  })
}
