// The route that says which containers to stop. It saves nothing, and sends no file to push.
import json { Json }
import settings
import server/http { Request, SignedIn }
import server/verbs { Verbs }
import ./drain { Stop, Totals }
import ./fix_routes { Blocked, LeftOut, Policy }
import ./patch { Change }
import ./ranges { Id }
import ./reports { FileKind }
import ./state { database, State }
import ./stopping { Containers, once_stopped }

pub fn add_routes(edit router: http.Router<Text>) { router.read("POST /drain", show) }

data DrainRequest is Json {}

// It has no text, since pushing it early would take ids from running containers.
data FileChanges is Json { host: Text, file: FileKind, changes: List<Change> }

data LaterFix is Json {
  files: List<FileChanges>,
  blocked: List<Blocked>,
  left_out: List<LeftOut>,
  unreported: List<Text>,
}

fn LaterFix.totals(self) -> Totals {
  Totals {
    files: @files.size,
    changes: @files.sum(it => it.changes.size),
    left_out: @left_out.size,
  }
}

data Gain is Json { now: Totals, after: Totals }
data DrainResponse is Json { stop: List<Stop>, after: LaterFix, totals: Gain }

fn show(_: SignedIn<Text>, request: Request, _body: DrainRequest) -> DrainResponse {
  first_free_id = settings.Given<Policy>.get().first_free_id
  database.read(request, state => response_for(state, Containers {}, first_free_id))
}

fn response_for(state: State, keep: Containers, first_free_id: Id) -> DrainResponse {
  planned = drain.plan(state.fleet(:subuid), state.fleet(:subgid), keep, first_free_id)
  after = fix_once_stopped(state, planned.stops, keep, first_free_id)
  totals = Gain { now: planned.now, after: after.totals() }
  DrainResponse { stop: planned.stops, after, totals }
}

fn fix_once_stopped(state: State, stops: [Stop], keep: Containers, first_free_id: Id) -> LaterFix {
  var listed = Containers {}
  for it in stops { listed.add(it.host, it.user) }
  uids = once_stopped(state.fleet(:subuid), listed, keep)
  gids = once_stopped(state.fleet(:subgid), listed, keep)
  later = fix_routes.response_from(state, uids, gids, first_free_id)

  var files = List<FileChanges>()
  for it in take later.files {
    files.push(FileChanges { host: take it.host, file: it.file, changes: take it.changes })
  }

  LaterFix { files, blocked: later.blocked, left_out: later.left_out, unreported: later.unreported }
}
