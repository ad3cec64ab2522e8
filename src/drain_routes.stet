// The route that says which containers to stop. It saves nothing, and sends no file to push.
import error
import json { Json }
import settings
import server/http { Request, SignedIn }
import server/verbs { Verbs }
import ./drain { Stop, Totals }
import ./fix_response { Blocked, FixResponse, LeftOut }
import ./parameters
import ./patch { Change }
import ./policy { Policy }
import ./ranges { Id }
import ./reports { FileKind }
import ./state { database, State }
import ./stopping { Containers, once_stopped }

pub fn add_routes(edit router: http.Router<Text>) {
  claim before http.Router.adds(_, route, _) { not route.writes }

  // There's room to keep each of 1,000 users on each of 1,000 hosts, one by one.
  router.with(http.Options { max_body: 64 << 20 }, group => group.read("POST /drain", show))
}

// A host alone keeps everyone's containers on it, and a user alone keeps theirs everywhere.
data Kept is Json { host: Text? = none, user: Text? = none }
data DrainRequest is Json { keep: List<Kept> = [] }

spec fn Kept.covers(self, host: Text, user: Text) -> Bool {
  (@host is none or @host == host) and (@user is none or @user == user)
}

// It has no text, since pushing it early would take ids from running containers.
data FileChanges is Json { host: Text, file: FileKind, changes: List<Change> }

data LaterFix is Json {
  files: List<FileChanges>,
  blocked: List<Blocked>,
  left_out: List<LeftOut>,
  unreported: List<Text>,
}

spec fn LaterFix.is_preview_of(self, whole: FixResponse) -> Bool {
  @files.size == whole.files.size
    and (every index, it in whole.files {
      @files[index].host == it.host
        and @files[index].file == it.file
        and @files[index].changes == it.changes
    })
    and @blocked == whole.blocked
    and @left_out == whole.left_out
    and @unreported == whole.unreported
}

fn LaterFix.totals(self) -> Totals {
  Totals {
    files: @files.size,
    changes: @files.sum(it => it.changes.size),
    left_out: @left_out.size,
  }
}

data Gain is Json { now: Totals, after: Totals }
data DrainResponse is Json { stop: List<Stop>, after: LaterFix, totals: Gain }

fn show(_: SignedIn<Text>, request: Request, body: DrainRequest) -> DrainResponse {
  parameters.refuse_unknown(request, [])
  first_free = settings.Given<Policy>.get().first_free
  database.read(request, state => response_for(state, body.keep, first_free))
}

fn response_for(state: State, kept: [Kept], first_free: Id) -> DrainResponse {
  claim if succeeds {
    every stop in result.stop {
      every it in kept { not it.covers(stop.host, stop.user) }
    }
  }

  claim if succeeds {
    result.after.is_preview_of(
      fix_response.response_from(
        state,
        once_stopped(state.fleet(:subuid), containers_listed(result.stop), containers_kept(kept)),
        once_stopped(state.fleet(:subgid), containers_listed(result.stop), containers_kept(kept)),
        first_free,
      )
    )
  }

  refuse_typos(state, kept)
  keep = containers_kept(kept)
  planned = drain.plan(state.fleet(:subuid), state.fleet(:subgid), keep, first_free)
  after = fix_once_stopped(state, planned.stops, keep, first_free)
  totals = Gain { now: planned.now, after: after.totals() }
  DrainResponse { stop: planned.stops, after, totals }
}

// An entry with a typo would protect nothing.
fn refuse_typos(state: State, kept: [Kept]) {
  users = state.users_with_ranges()
  for index, it in kept {
    if it.host is none and it.user is none {
      fail wrong_entry(index, "needs a host, a user or both")
    }

    if it.host is some(host) and not state.reports.has(host) {
      fail wrong_entry(index, "names a host that has no report")
    }

    if it.user is some(user) and not users.has(user) {
      fail wrong_entry(index, "names a user who has no range in any report")
    }
  }
}

fn wrong_entry(index: Size, take why: error.Sentence) -> error.Error {
  error.with_field(error.bad_request(why), "keep[{index}]")
}

fn containers_kept(kept: [Kept]) -> Containers {
  claim every host: Text {
    every user: Text {
      result.has(host, user) == any it in kept { it.covers(host, user) }
    }
  }

  var keep = Containers {}
  for it in kept {
    match (it.host, it.user) {
      (some(host), some(user)) => keep.add(host, user)
      (some(host), none) => keep.hosts.add(host)
      (none, some(user)) => keep.users.add(user)
      (none, none) => panic("such an entry is refused")
    }
  }

  keep
}

fn containers_listed(stops: [Stop]) -> Containers {
  claim every host: Text {
    every user: Text {
      result.has(host, user) == any it in stops { it.host == host and it.user == user }
    }
  }

  var listed = Containers {}
  for it in stops { listed.add(it.host, it.user) }
  listed
}

fn fix_once_stopped(state: State, stops: [Stop], keep: Containers, first_free: Id) -> LaterFix {
  listed = containers_listed(stops)
  uids = once_stopped(state.fleet(:subuid), listed, keep)
  gids = once_stopped(state.fleet(:subgid), listed, keep)
  later = fix_response.response_from(state, uids, gids, first_free)

  var files = List<FileChanges>()
  for it in take later.files {
    files.push(FileChanges { host: take it.host, file: it.file, changes: take it.changes })
  }

  LaterFix { files, blocked: later.blocked, left_out: later.left_out, unreported: later.unreported }
}
