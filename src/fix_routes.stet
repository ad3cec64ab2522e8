// The route that proposes a fix. It saves nothing: a host's files change here only when its agent
// reports them.
import error
import settings
import server/http { Request, SignedIn }
import server/verbs { Verbs }
import ./fix_response { FixResponse }
import ./parameters
import ./policy { Policy }
import ./state { database, State }

pub fn add_routes(edit router: http.Router<Text>) {
  claim before http.Router.adds(_, route, _) { not route.writes }

  router.read("GET /fix", show)
}

data FixRequest is http.Query { retire: List<Text> = [] }

fn show(_: SignedIn<Text>, request: Request, query: FixRequest) -> FixResponse {
  parameters.refuse_unknown(request, ["retire"])
  first_free = settings.Given<Policy>.get().first_free
  database.read(request, state => {
    refuse_typos(state, query.retire)
    fix_response.response_for(state, first_free, Set.of(query.retire))
  })
}

// A name with a typo would retire nobody, and its fix would look like a job done.
fn refuse_typos(state: State, names: [Text]) {
  if names.is_empty() { return }  // This saves parsing every file.

  users = state.users_with_ranges()
  if names.find_where(name => not users.has(name)) is some(index) {
    why = error.bad_request("names a user who has no range in any report")
    fail error.with_field(why, "retire[{index}]")
  }
}
