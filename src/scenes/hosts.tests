// Enrolling and removing hosts, and replacing their keys.
import tasks
import server/scenarios { anonymous, as_user, kill, start }
import ./steps { enroll, log_in, report, report_json, with_server }

test "an administrator enrolls a host once, and it outlasts a crash" with scenarios {
  with_server(() => {
    boss = log_in("boss")
    agent = enroll(boss, "node1")
    kill()
    start([])
    expect boss.post("/hosts", `{"name":"node1"}`).status() == 409
    expect boss.post("/hosts", `{"name":"Node1"}`).status() == 400
    expect anonymous().post("/hosts", `{"name":"node2"}`).status() == 401
    expect agent.post("/hosts", `{"name":"node2"}`).status() == 401
  })
}

test "a new key ends the old one, and keeps the host's report" with scenarios {
  with_server(() => {
    boss = log_in("boss")
    agent = enroll(boss, "node1")
    report(agent, "ann:1:1")
    key = boss.post("/hosts/node1/key", "").text_at("key")
    expect agent.put("/report", report_json("")).status() == 401
    expect boss.get("/hosts/node1").text_at("report.subuid") == "ann:1:1"
    report(as_user("rebuilt").with_header("authorization", "Bearer {key}"), "")
    expect boss.post("/hosts/node2/key", "").status() == 404
  })
}

test "a host that's removed as it reports leaves neither a report nor a key" with scenarios {
  with_server(() => {
    boss = log_in("boss")
    agent = enroll(boss, "node1")
    (_, removed) = simulate(
      only: [],
      () => tasks.all(
        () => agent.put("/report", report_json("ann:1:1")),
        () => boss.delete("/hosts/node1"),
      ),
    )
    expect removed.status() == 204 and boss.get("/hosts").int_at("hosts.size") == 0

    _ = enroll(boss, "node1")
    expect agent.put("/report", report_json("")).status() == 401
    expect boss.get("/hosts").json_at("hosts") == `[{"name":"node1","reported_at":null}]`
  })
}
