// How a scene runs the real server on a simulated network, disk and clock, and calls it.
import json
import server/scenarios { Reply, TestClient, anonymous, as_user }
import /src/main
import /src/ranges { Id }

pub fn with_server(scene: fn()) {
  scenarios.run(main.main, settings: ["ADMIN_NAME=boss", "ADMIN_PASSWORD=boss password"], scene)
}

// These users' homes are on the volume "v". The scene is given the first administrator.
pub fn with_homes(names: [Str], scene: fn(TestClient)) {
  with_server(() => {
    boss = log_in("boss")
    for user in names { set_home(boss, user, "v") }
    scene(boss)
  })
}

pub fn try_login(name: Str) -> Reply {
  anonymous().post("/login", "name={name}&password={name}+password", :form)
}

pub fn log_in(name: Str) -> TestClient { as_user(name).with_login(try_login(name)) }

pub fn admin_json(name: Str, own_password: Str? = none) -> Text {
  body = json.object().put("name", name).put("password", "{name} password")
  if own_password is some(it) { body.put("own_password", it).finish() } else { body.finish() }
}

// Returns the host's agent.
pub fn enroll(admin: TestClient, host: Str) -> TestClient {
  key = admin.post("/hosts", json.object().put("name", host).finish()).text_at("key")
  as_user(host).with_header("authorization", "Bearer {key}")
}

pub fn set_home(admin: TestClient, user: Str, volume: Str) {
  expect admin.put("/homes/{user}", json.object().put("volume", volume).finish()).status() == 200
}

// `collected_at` is sent as it's written, so that it can be in any form, or a wrong one.
pub fn report_json(
  subuid: Str,
  volumes: [Text] = [],
  uids: [Id] = [],
  subgid: Str = "",
  gids: [Id] = [],
  collected_at: Str? = none,
) -> Text {
  body = json.object()
    .put("subuid", subuid)
    .put("subgid", subgid)
    .put("volumes", volumes)
    .put("uids", uids)
    .put("gids", gids)
  if collected_at is some(it) { body.put("collected_at", it).finish() } else { body.finish() }
}

// Sends a report that has to be accepted.
pub fn report(
  agent: TestClient,
  subuid: Str,
  volumes: [Text] = [],
  uids: [Id] = [],
  subgid: Str = "",
  gids: [Id] = [],
) {
  expect agent.put("/report", report_json(subuid, volumes, uids, subgid, gids)).status() == 200
}

pub fn drain(admin: TestClient) -> Reply { admin.post("/drain", "\{\}") }
