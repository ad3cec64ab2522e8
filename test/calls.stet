// How the scripts start the built server, call it, and make files to report.
import exec
import json { Json }
import settings
import web

data Token is Json { token: Text }
data HostKey is Json { key: Text }
data Host is Json { name: Text }
data HostList is Json { hosts: List<Host> }

pub data Report is Json {
  subuid: Text,
  subgid: Text,
  volumes: List<Text>,
  uids: List<Int>,
  gids: List<Int>,
}

pub data Conflicts is Json { total: Int }

pub fn start() -> exec.Child {
  program = settings.program("PROGRAM") else panic("PROGRAM isn't set")
  options = exec.Start {
    output: :pipe,
    error: :inherit,
    settings: [
      exec.EnvVar { name: "ADMIN_NAME", value: "boss" },
      exec.EnvVar { name: "ADMIN_PASSWORD", value: "boss password" },
    ],
    overrides: exec.any_environment(),
  }

  :started(server) = exec.start(program, options) else panic("the server didn't start")
  if Exec.stream(server, :output)?.next() is none { panic("the server didn't start") }
  server
}

fn client_for(url: Url, token: Str) -> web.Client {
  web.Client { site: web.site(url), auth: web.bearer_from_secret(copy token, url), timeout: 100s }
}

pub fn log_in(url: Url) -> web.Client {
  login = json.object().put("name", "boss").put("password", "boss password").finish()
  client_for(url, web.Client { site: web.site(url) }.post_json<Token>("/login", login).token)
}

pub fn put(client: web.Client, path: Url, body: Str) {
  _ = client.request(path, web.Request { method: "PUT", body: :bytes("application/json", body) })
}

pub fn enroll(admin: web.Client, url: Url, host: Str) -> web.Client {
  client_for(url, admin.post_json<HostKey>("/hosts", json.object().put("name", host).finish()).key)
}

pub fn remove_host(admin: web.Client, host: Str) {
  _ = admin.request("/hosts/{host}", web.Request { method: "DELETE" })
}

// Removes every host after the scene, so that the next one can't depend on them.
pub fn play<E>(admin: web.Client, scene: fn() fails E) {
  scene()
  for host in admin.get_json<HostList>("/hosts").hosts { remove_host(admin, host.name) }
}

pub fn report(agent: web.Client, file: Str, volume: Str, ids: [Int]) {
  put(agent, "/report", json.encode(Report {
    subuid: file,
    subgid: file,
    volumes: [volume],
    uids: ids,
    gids: ids,
  }))
}

pub const large_reply = web.Request { max_body: 256 << 20 }

// Where the range in this place starts, if they're side by side as useradd gives them.
pub fn start_of(place: Int) -> Int { 100_000 + 65_536 * place }

// Gives the users ranges side by side. The one in the place `edited` is moved into the next.
pub fn file_for(users: [Text], edited: Int? = none) -> Text {
  lines = List.filled_by(users.size, at => {
    "{users[at]}:{start_of(at) + if edited == at { 7 } else { 0 }}:65536\n"
  })

  lines.join("")
}
