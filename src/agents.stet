// The one route that a host's agent may call.
import error
import json { Json }
import server/api_keys
import server/http { Request, Response, SignedIn }
import server/verbs { Verbs }
import ./malformed { Malformed, malformed_in }
import ./reports { FileKind, Report }
import ./state { database, Received }

pub fn add_routes(edit router: http.Router<Text>) {
  options = http.Options { caller_kinds: ["team_key"], max_body: 8 << 20, cpu: 2s }
  router.with(options, group => group.write("PUT /report", receive))
}

data Receipt is Json { host: Text, malformed: List<Malformed> }

// The key says which host this is. A file with malformed lines is saved as it is.
fn receive(caller: SignedIn<Text>, request: Request, report: Report) -> Response {
  malformed =
    request.compute(() => FileKind.all.flat_map(file => malformed_in(file, report.file(file))))
  database.write(request, caller, (state, tx) => {
    host = api_keys.team_of(tx.members, caller) else fail error.forbidden()
    if state.reports.get(host) is some(stored) and is_superseded(report, stored, tx.now) {
      fail error.conflict("the stored report was collected later", code: "older_report")
    }

    state.reports.put(host, Received { at: tx.now, report })
    http.json_of(200, Receipt { host, malformed })
  })
}

// A stored report keeps older ones out only this long, so that a wrong clock can't lock a host out.
const ordering_window = 10m

// The age is negative if this server's clock was set back, which mustn't lock a host out either.
fn is_superseded(report: Report, stored: Received, now: Moment) -> Bool {
  report.collected_at is some(sent)
    and stored.report.collected_at is some(kept)
    and sent < kept
    and (now - stored.at).abs() < ordering_window
}
