// The routes by which administrators enroll hosts, and manage their agents' keys.
import error
import json { Json }
import server/account
import server/api_keys
import server/http { Request, Response, SignedIn }
import server/members
import server/verbs { Verbs }
import ./accounts { password_grace }
import ./reports { Report }
import ./state { database, Enrollment, HostName }

pub fn add_routes(edit router: http.Router<Text>) {
  router.read("GET /hosts", list)
  router.read("GET /hosts/:name", show)
  router.write("DELETE /hosts/:name", remove)
  router.with(members.slow, group => {
    group.write("POST /hosts", enroll)
    group.write("POST /hosts/:name/key", replace_key)
  })
}

data NewHost is Json { name: HostName, password: account.Password? = none }

// Each host is a team of its own in server/api_keys, which adds the key to the response.
fn enroll(caller: SignedIn<Text>, request: Request, new: NewHost) -> Response {
  api_keys.create(
    request,
    caller,
    new.password,
    "agent",
    database,
    password_grace,
    (state, _, key) => {
      if state.hosts.has(new.name) { fail error.conflict(code: "already_enrolled") }
      state.hosts.insert(new.name, Enrollment { key_id: key.id })
      http.json(201, json.object().put("name", new.name).finish())
    },
    rights: :team(new.name),
  )
}

// The old key stops working at once. The host's report stays until its agent sends another.
fn replace_key(caller: SignedIn<Text>, request: Request, name: HostName) -> Response {
  api_keys.create(
    request,
    caller,
    account.password_if_sent(request),
    "agent",
    database,
    password_grace,
    (state, tx, key) => {
      api_keys.revoke(edit tx, :team(name), error.found(state.hosts.get(name)).key_id)
      state.hosts.put(name, Enrollment { key_id: key.id })
      http.json(201, json.object().put("name", name).finish())
    },
    rights: :team(name),
  )
}

fn remove(caller: SignedIn<Text>, request: Request, name: HostName) -> Response {
  database.write(request, caller, (state, tx) => {
    _ = error.found(state.hosts.get(name))
    state.hosts.remove(name)
    state.reports.remove(name)
    api_keys.revoke_team_keys(edit tx, name)
    http.empty(204)
  })
}

data HostSummary { name: Text, reported_at: Moment? }
HostSummary is Json { writes_null = true }
data HostList is Json { hosts: List<HostSummary> }

fn list(_: SignedIn<Text>, request: Request) -> HostList {
  database.read(request, state => {
    names = state.hosts.all().keys()
    HostList {
      hosts: names.map(name => HostSummary { name, reported_at: state.reports.get(name)?.at }),
    }
  })
}

data HostResponse { name: Text, reported_at: Moment?, report: Report? }
HostResponse is Json { writes_null = true }

fn show(_: SignedIn<Text>, request: Request, name: HostName) -> HostResponse {
  database.read(request, state => {
    _ = error.found(state.hosts.get(name))
    received = state.reports.get(name)
    HostResponse { name, reported_at: received?.at, report: received?.report }
  })
}
