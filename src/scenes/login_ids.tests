// A fix leaves each login id with its user, or else blocks someone.
import server/scenarios { TestClient }
import ./lines { ann_line, bo_line }
import ./replies { blocked_in, changes_in, files_in, size_of, stops_in, subuid_on, totals_in }
import ./steps { drain, enroll, log_in, report, with_homes, with_server }

const login_line: Text = "ann:1000:1\n"

// Hosts a and b map Ann's own id, and c's file is empty. The scene is also given their agents.
fn with_new_host(scene: fn(TestClient, [TestClient])) {
  with_homes(["ann"], boss => {
    agents = ["a", "b", "c"].map(name => enroll(boss, name))
    for agent in agents[..2] { report(agent, login_line + ann_line, ["v"]) }
    report(agents[2], "", ["v"])
    scene(boss, agents)
  })
}

test "a user is blocked until a new host has the line for their login id" with scenarios {
  with_new_host((boss, agents) => {
    fix = boss.get("/fix")
    expect files_in(fix) == [] and fix.json_at("left_out") == subuid_on(["a", "b", "c"])
    expect fix.json_at("blocked")
      == `[{"user":"ann","file":"subuid","running_on":[],"reason":"has to keep login id 1000, but a host that mounts their home doesn't give it to them, so mend the files by hand"}]`

    report(agents[2], login_line, ["v"])
    mended = boss.get("/fix")
    expect files_in(mended) == ["c subuid {login_line}{ann_line}"] and size_of(mended) == "1 1 0"
  })
}

test "a login id's line stops no container, and goes when its user retires" with scenarios {
  with_new_host((boss, agents) => {
    retired = boss.get("/fix?retire=ann")
    expect files_in(retired) == ["a subuid ", "b subuid "] and retired.json_at("blocked") == "[]"
    expect stops_in(drain(boss)) == []

    report(agents[0], login_line + ann_line, ["v"], [1000])
    expect stops_in(drain(boss)) == [] and totals_in(drain(boss)) == "0 0 3 then 0 0 3"
    expect boss.get("/fix").json_at("blocked.0.running_on") == `["a"]`

    report(agents[0], login_line + ann_line, ["v"], [100_999])
    expect stops_in(drain(boss)) == [] and boss.get("/fix").json_at("blocked.0.running_on") == "[]"
  })
}

test "of two users with one login id, one is blocked" with scenarios {
  with_server(() => {
    boss = log_in("boss")
    report(enroll(boss, "x"), "root:1000:1\n{login_line}")
    fix = boss.get("/fix")
    expect files_in(fix) == [] and fix.json_at("left_out") == subuid_on(["x"])
    expect fix.json_at("blocked")
      == `[{"user":"ann","file":"subuid","running_on":[],"reason":"has to keep login id 1000, but so does root on x, so mend the file by hand"}]`
    expect files_in(boss.get("/fix?retire=root")) == ["x subuid {login_line}"]
  })
}

test "of three users with one login id in subgid, two are blocked, and subuid is still fixed"
    with scenarios {
  with_server(() => {
    boss = log_in("boss")
    (subuid, subgid) = ("{ann_line}bo:100000:65536\n", "ann:1000:1\nbo:1000:1\ncy:1000:1\n")
    report(enroll(boss, "x"), subuid, subgid: subgid)

    fix = boss.get("/fix")
    reason = "has to keep login id 1000, but so does ann on x, so mend the file by hand"
    expect blocked_in(fix) == ["bo subgid [] {reason}", "cy subgid [] {reason}"]
    expect fix.json_at("left_out") == `[{"host":"x","file":"subgid"}]`
    expect files_in(fix) == ["x subuid {ann_line}{bo_line}"]
    expect files_in(boss.get("/fix?retire=ann&retire=bo")) == ["x subuid ", "x subgid cy:1000:1\n"]
  })
}

test "a user is blocked for each login id that a host lacks, but only once when they retire"
    with scenarios {
  with_homes(["ann"], boss => {
    a = enroll(boss, "a")
    report(a, login_line + ann_line, ["v"])
    report(enroll(boss, "b"), "ann:1001:1\n{ann_line}", ["v"])
    fix = boss.get("/fix")
    expect files_in(fix) == [] and fix.json_at("left_out") == subuid_on(["a", "b"])
    why = "but a host that mounts their home doesn't give it to them, so mend the files by hand"
    expect blocked_in(fix)
      == [1000, 1001].map(id => "ann subuid [] has to keep login id {id}, {why}")

    report(a, login_line + ann_line, ["v"], [1000])
    retired = boss.get("/fix?retire=ann")
    expect files_in(retired) == [] and retired.json_at("left_out") == subuid_on(["a", "b"])
    expect retired.json_at("blocked")
      == `[{"user":"ann","file":"subuid","running_on":["a"],"reason":"can't be retired while a running container owns id 1000 in their range"}]`
  })
}

test "a container whose range can't leave a login id is blocked, and a drain lists it"
    with scenarios {
  with_server(() => {
    boss = log_in("boss")
    report(enroll(boss, "x"), "{login_line}bo:0:65536\n", [], [5000])
    expect boss.get("/fix").json_at("blocked")
      == `[{"user":"bo","file":"subuid","running_on":["x"],"reason":"needs at least 65536 ids, including id 5000 for running containers, but there's no room without 1000, which is ann's login id on x"}]`
    expect stops_in(drain(boss)) == ["x bo subuid 5000"]
    expect changes_in(drain(boss)) == ["x subuid bo:100000:65536"]
  })
}

test "a longer range below FIRST_FREE_ID still moves for a new host" with scenarios {
  with_new_host((boss, agents) => {
    for agent in agents[..2] { report(agent, "ann:10000:65536\n", ["v"]) }
    expect files_in(boss.get("/fix")) == ["a", "b", "c"].map(on => "{on} subuid {ann_line}")
  })
}
