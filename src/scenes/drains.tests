// Asking which containers to stop, and what the fix would be then.
import json
import random
import tasks
import server/scenarios { Reply, TestClient, kill, start }
import /src/fleet { Host }
import /src/ranges { Id }
import /src/samples { any_fleet, ids_of, users }
import ./lines { ann_line }
import ./replies { changes_in, size_of, stops_in, totals_in }
import ./steps { drain, enroll, log_in, report, report_json, set_home, with_homes, with_server }

const usual_file: Text = "ann:100000:65536\nbo:165536:65536\ncy:231072:65536\ndi:296608:65536\n"
const rebuilt_file: Text = "di:100000:65536\ncy:165536:65536\nbo:231072:65536\nann:296608:65536\n"

// Host c was rebuilt, and Di has a container on it. The scene is also given a, b and c's agents.
fn with_rebuilt_fleet(scene: fn(TestClient, [TestClient])) {
  with_homes(["ann", "bo", "cy", "di"], boss => {
    agents = ["a", "b", "c"].map(name => enroll(boss, name))
    for agent in agents[..2] { report(agent, usual_file, ["v"]) }
    report(agents[2], rebuilt_file, ["v"], [100_999])
    scene(boss, agents)
  })
}

fn drain_keeping(admin: TestClient, entries: Str) -> Reply {
  admin.post("/drain", "\{\"keep\":[{entries}]\}")
}

test "a drain names the container to stop, and the fix is then the one that it promised"
    with scenarios {
  with_rebuilt_fleet((boss, agents) => {
    (fix, stored) = (boss.get("/fix"), boss.get("/hosts/c"))
    plan = drain(boss)
    expect plan.status() == 200
    expect plan.json_at("stop") == `[{"host":"c","user":"di","file":"subuid","id":100999}]`
    expect changes_in(plan)
      == ["c subuid di:296608:65536 cy:231072:65536 bo:165536:65536 ann:100000:65536"]
    expect plan.json_at("totals")
      == `{"now":{"files":3,"changes":6,"left_out":0},"after":{"files":1,"changes":4,"left_out":0}}`

    // There's nothing to push, and nothing has changed.
    changes = plan.json_at("after.files.0.changes")
    expect plan.json_at("after")
      == `{"files":[{"host":"c","file":"subuid","changes":`
        + changes
        + `}],"blocked":[],"left_out":[],"unreported":[]}`
    expect fix.int_at("files.size") == 3 and boss.get("/fix").body == fix.body
    expect boss.get("/hosts/c").body == stored.body

    report(agents[2], rebuilt_file, ["v"])
    expect boss.get("/fix").int_at("files.size") == 1
    expect boss.get("/fix").json_at("files.0.changes") == changes
    expect drain(boss).json_at("stop") == "[]"
  })
}

test "a malformed line changes a drain only if its file is in doubt" with scenarios {
  with_rebuilt_fleet((boss, agents) => {
    first = drain(boss)
    report(agents[2], "{rebuilt_file}oops\n", ["v"], [100_999])
    expect drain(boss).body == first.body

    report(agents[2], "{rebuilt_file}oops\n", ["v"], [100_999, 900_000])
    plan = drain(boss)
    expect stops_in(plan) == [] and totals_in(plan) == "0 0 3 then 0 0 3"
  })
}

test "nobody stops on a host that's apart, if the fix there would be no smaller" with scenarios {
  with_rebuilt_fleet((boss, _) => {
    report(enroll(boss, "x"), "{ann_line}bo:150000:65536\n", [], [100_999, 170_000])
    plan = drain(boss)
    expect stops_in(plan) == ["c di subuid 100999"] and totals_in(plan) == "4 7 0 then 2 5 0"
    expect changes_in(plan)[1] == "x subuid bo:165536:65536"
  })
}

test "a user is listed once, by subuid if a range there is in the way" with scenarios {
  with_rebuilt_fleet((boss, agents) => {
    for agent in agents[..2] { report(agent, usual_file, ["v"], subgid: usual_file) }
    report(agents[2], rebuilt_file, ["v"], [100_999, 100_500], subgid: rebuilt_file, gids: [
      100_000, 165_543,
    ])

    plan = drain(boss)
    expect stops_in(plan) == ["c cy subgid 165543", "c di subuid 100500"]
    expect totals_in(plan) == "5 14 0 then 2 8 0"
  })
}

test "a user whose range only has to grow goes on running" with scenarios {
  with_homes(["ann", "bo", "cy", "di"], boss => {
    for name in ["a", "b", "c"] { report(enroll(boss, name), ann_line, ["v"]) }
    report(enroll(boss, "d"), "ann:100000:1000\nzed:101000:1000\n", ["v"], [100_999, 101_500])
    plan = drain(boss)
    expect stops_in(plan) == ["d zed subuid 101500"] and totals_in(plan) == "3 3 0 then 1 2 0"
    expect changes_in(plan) == ["d subuid ann:100000:65536 zed:165536:1000"]
  })
}

test "if containers on two hosts block a fix, keeping one host stops the other's" with scenarios {
  with_rebuilt_fleet((boss, agents) => {
    report(agents[0], usual_file, ["v"], [165_541, 297_607])
    plan = drain(boss)
    expect stops_in(plan) == ["c di subuid 100999"] and totals_in(plan) == "0 0 3 then 1 4 0"

    kept = drain_keeping(boss, `{"host":"c"}`)
    expect stops_in(kept) == ["a di subuid 297607"] and totals_in(kept) == "0 0 3 then 3 6 0"
    expect changes_in(kept) == [
      "a subuid ann:296608:65536 di:100000:65536",
      "b subuid ann:296608:65536 di:100000:65536",
      "c subuid cy:231072:65536 bo:165536:65536",
    ]
  })
}

test "an entry keeps just the containers that it names" with scenarios {
  with_rebuilt_fleet((boss, _) => {
    for entry in [`{"user":"di"}`, `{"host":"c","user":"di"}`] {
      plan = drain_keeping(boss, entry)
      expect stops_in(plan) == [] and totals_in(plan) == "3 6 0 then 3 6 0"
    }

    for entries in ["", `{"host":"a"},{"host":"c","user":"bo"}`, `{"host":"a","user":"di"}`] {
      expect drain_keeping(boss, entries).body == drain(boss).body
    }
  })
}

test "an id in two users' ranges is freed by stopping one, unless either is kept" with scenarios {
  with_homes(["ann", "bo", "cy", "di"], boss => {
    report(enroll(boss, "x"), "{ann_line}bo:150000:65536\n", [], [150_999])
    plan = drain(boss)
    expect stops_in(plan) == ["x bo subuid 150999"] and totals_in(plan) == "0 0 1 then 1 1 0"
    expect changes_in(plan) == ["x subuid bo:215536:65536"]

    for entry in [`{"user":"ann"}`, `{"user":"bo"}`] {
      kept = drain_keeping(boss, entry)
      expect stops_in(kept) == [] and kept.int_at("after.blocked.size") == 1
      expect kept.json_at("after") == boss.get("/fix").body
    }
  })
}

test "a stop for subuid's sake doesn't free a gid in a kept user's range" with scenarios {
  with_rebuilt_fleet((boss, agents) => {
    subgid = "di:100000:10\nzed:100005:10\n"
    report(agents[2], rebuilt_file, ["v"], [100_999], subgid: subgid, gids: [100_007])
    expect drain(boss).json_at("after.blocked") == "[]"

    plan = drain_keeping(boss, `{"user":"zed"}`)
    expect stops_in(plan) == ["c di subuid 100999"] and totals_in(plan) == "3 6 3 then 1 4 3"
    expect plan.json_at("after.blocked") == boss.get("/fix").json_at("blocked")
  })
}

test "a drain says which entry has a typo" with scenarios {
  with_rebuilt_fleet((boss, agents) => {
    _ = enroll(boss, "e")
    set_home(boss, "fay", "v")
    report(agents[0], "{usual_file}fay:1\n", ["v"])
    expect drain(boss).json_at("after.unreported") == `["e"]`

    for (entry, why) in [
      ("\{\}", "needs a host, a user or both"),
      (`{"host":null}`, "needs a host, a user or both"),
      (`{"host":"e"}`, "names a host that has no report"),
      (`{"host":"nope"}`, "names a host that has no report"),
      (`{"host":"","user":"di"}`, "names a host that has no report"),
      (`{"user":"dii"}`, "names a user who has no range in any report"),
      (`{"host":"c","user":"fay"}`, "names a user who has no range in any report"),
    ] {
      expect drain_keeping(boss, entry).status() == 400
      refused = drain_keeping(boss, `{"host":"a"},` + entry)
      expect refused.status() == 400 and refused.text_at("field") == "keep[1]"
      expect refused.text_at("message") == "keep[1]: {why}"
    }
  })
}

test "a drain never passes over a part of the body that it can't read" with scenarios {
  with_rebuilt_fleet((boss, _) => {
    for body in [
      `{"kep":[{"user":"di"}]}`,
      `{"keep":[{"host":"a","usr":"di"}]}`,
      `{"keep":[{"user":"di","user":"bo"}]}`,
      `{"keep":[{"user":"di"}],"keep":[]}`,
      `{"keep":{"user":"di"}}`,
      `{"keep":null}`,
      `[{"user":"di"}]`,
    ] {
      expect boss.post("/drain", body).status() == 400
    }
  })
}

// The ids that the host's agent reports once these users have stopped on it.
fn owned_after(on: Host, stopped: [Text], kept: [Text]) -> List<Id> {
  on.in_use.filter(id => {
    kept.any(user => ids_of(on.file, user).has(id))
      or not stopped.any(user => ids_of(on.file, user).has(id))
  })
}

fn report_both(agent: TestClient, uids: Host, gids: Host, stopped: [Text], kept: [Text]) {
  report(
    agent,
    uids.file,
    uids.volumes.keys(),
    owned_after(uids, stopped, kept),
    subgid: gids.file,
    gids: owned_after(gids, stopped, kept),
  )
}

// A fix's files as a drain gives them.
fn without_text(fix: Reply) -> Text {
  files = List.filled_by(fix.int_at("files.size"), at => {
    ["host", "file", "changes"].map(it => "\"{it}\":{fix.json_at("files.{at}.{it}")}").join(",")
  })

  "[" + files.map(it => "\{{it}\}").join(",") + "]"
}

test "once just what's listed has stopped, the fix is the one that was promised" (seed: u64)
    with scenarios {
  var rng = random.new(seed)
  (uids, gids) = (any_fleet(edit rng), any_fleet(edit rng))
  count = min(uids.hosts.size, gids.hosts.size)
  with_server(() => {
    kill()
    start(["FIRST_FREE_ID=10"])
    boss = log_in("boss")
    for user, volume in uids.homes { set_home(boss, user, volume) }

    var agents = List<TestClient>(), kept = List<List<Text>>(), entries = List<Text>()
    for index, on in uids.hosts[..count] {
      agents.push(enroll(boss, on.name))
      report_both(agents[index], on, gids.hosts[index], [], [])
      kept.push(users.filter(user => not ids_of(on.file, user).is_empty() and rng.below(6) == 0))
      for user in kept[index] {
        entries.push(json.object().put("host", on.name).put("user", user).finish())
      }
    }

    today = boss.get("/fix")
    plan = drain_keeping(boss, entries.join(","))
    expect boss.get("/fix").body == today.body
    for index, on in uids.hosts[..count] {
      stopped = users.filter(user => stops_in(plan).any(it => it.starts_with("{on.name} {user} ")))
      expect not stopped.any(user => kept[index].has(user))
      report_both(agents[index], on, gids.hosts[index], stopped, kept[index])
    }

    fix = boss.get("/fix")
    expect plan.json_at("after.files") == without_text(fix)
    for list in ["blocked", "left_out", "unreported"] {
      expect plan.json_at("after.{list}") == fix.json_at(list)
    }

    expect totals_in(plan) == "{size_of(today)} then {size_of(fix)}"
  })
}

test "a drain that's asked for as a host reports is all of one moment" with scenarios {
  with_rebuilt_fleet((boss, agents) => {
    before = drain(boss)
    (during, _) = simulate(
      only: [],
      () => tasks.all(
        () => drain(boss),
        () => agents[2].put("/report", report_json(rebuilt_file, ["v"], [165_541])),
      ),
    )
    expect stops_in(drain(boss)) == ["c cy subuid 165541"]
    expect during.body == before.body or during.body == drain(boss).body
  })
}
