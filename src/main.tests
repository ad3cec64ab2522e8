// These tests run the real server on a simulated network, disk and clock.
import json
import server/scenarios { TestClient, anonymous, as_user, day, kill, start, wait }

fn with_server(scene: fn()) {
  scenarios.run(main, settings: ["ADMIN_NAME=boss", "ADMIN_PASSWORD=boss password"], scene)
}

fn log_in(name: Str) -> TestClient {
  as_user(name)
    .with_login(anonymous().post("/login", "name={name}&password={name}+password", :form))
}

// Returns the host's agent.
fn enroll(admin: TestClient, host: Str) -> TestClient {
  key = admin.post("/hosts", json.object().put("name", host).finish()).text_at("key")
  as_user(host).with_header("authorization", "Bearer {key}")
}

test "an administrator enrolls a host once, and it outlasts a crash" with scenarios {
  with_server(() => {
    boss = log_in("boss")
    agent = enroll(boss, "node1")
    kill()
    start([])
    expect boss.post("/hosts", `{"name":"node1"}`).status() == 409
    expect boss.post("/hosts", `{"name":"Node1"}`).status() == 400
    expect anonymous().post("/hosts", `{"name":"node2"}`).status() == 401
    expect agent.post("/hosts", `{"name":"node2"}`).status() == 401
  })
}

test "an old session needs the password to make a key" with scenarios {
  with_server(() => {
    boss = log_in("boss")
    wait(day)
    expect boss.post("/hosts", `{"name":"node1"}`).status() == 403
    expect boss.post("/hosts", `{"name":"node1","password":"boss password"}`).status() == 201
  })
}
