// The route that proposes a fix. It saves nothing: a host's files change here only when its agent
// reports them.
import codec
import json { Json }
import settings
import sha256
import server/http { Request, SignedIn }
import server/verbs { Verbs }
import ./agents { Malformed }
import ./fix { Refusal }
import ./fleet { Host }
import ./patch { Change }
import ./ranges { Id, Range }
import ./reports { FileKind }
import ./state { database, State }

pub data Policy { first_free_id: Id }

pub fn add_routes(edit router: http.Router<Text>) { router.read("GET /fix", show) }

// `replaces_sha256` lets whoever pushes the file check that it hasn't been edited since the report.
data NewFile is Json {
  host: Text,
  file: FileKind,
  reported_at: Moment,
  replaces_sha256: Text,
  text: Text,
  changes: List<Change>,
  malformed: List<Malformed>,
}

data Blocked is Json { user: Text, file: FileKind, running_on: List<Text>, reason: Text }
data LeftOut is Json { host: Text, file: FileKind }

data FixResponse is Json {
  files: List<NewFile>,  // Only those that change.
  blocked: List<Blocked>,
  left_out: List<LeftOut>,
  unreported: List<Text>,
}

fn show(_: SignedIn<Text>, request: Request) -> FixResponse {
  first_free_id = settings.Given<Policy>.get().first_free_id
  database.read(request, state => {
    unreported = state.hosts.all().keys().filter(name => not state.reports.has(name))
    var response = FixResponse { files: [], blocked: [], left_out: [], unreported }
    for file in FileKind.all { response.add_fix(state, file, first_free_id) }
    response
  })
}

fn FixResponse.add_fix(edit self, state: State, file: FileKind, first_free_id: Id) {
  fleet = state.fleet(file)
  proposed = fix.propose(fleet, first_free_id)
  for index, host in fleet.hosts {
    match proposed.patches[index] {
      none => @left_out.push(LeftOut { host: host.name, file })
      some(it) => if not it.changes.is_empty() {
        @files.push(NewFile {
          host: host.name,
          file,
          reported_at: state.reports.get(host.name)?.at else panic("the fleet is made of reports"),
          replaces_sha256: codec.hex(sha256.sha256(host.file)),
          text: it.text,
          changes: it.changes,
          malformed: agents.malformed_in(file, it.text),
        })
      }
    }
  }

  for refusal in proposed.refusals {
    running_on = (refusal.block.pin?.running_on else []).map(index => fleet.hosts[index].name)
    @blocked.push(Blocked {
      user: refusal.block.user,
      file,
      running_on,
      reason: reason_for(refusal, fleet.hosts),
    })
  }
}

fn reason_for(refusal: Refusal, hosts: [Host]) -> Text {
  need = match refusal.block.pin {
    some(pin) =>
      "needs at least {pin.min_count} ids, including {ids_text(pin.core)} for running containers"
    none => "needs a new range of {refusal.block.usual_count()} ids"
  }

  hindrance = match refusal.obstacle {
    :crowded_by(next) =>
      "on {hosts[next.host].name} that runs into {next.user}, who has to keep {ids_text(next.core)}"
    :reserved_id(id) =>
      "that would take in {id}, which is below FIRST_FREE_ID or is a container's outside any range"
    :out_of_ids => "no run of unused ids is that long"
  }

  "{need}, but {hindrance}"
}

fn ids_text(range: Range) -> Text {
  if range.count == 1 { "id {range.start}" } else { "ids {range.start} to {range.end() - 1}" }
}
