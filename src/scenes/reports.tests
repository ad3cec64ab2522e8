// What an agent may report, which report is kept, and that it outlasts failures.
import json
import tasks
import server/fakes
import server/scenarios { TestClient, day, kill, move_clock, power_loss, send_sigterm, start, wait }
import /src/ranges { Id }
import /src/reports { Report }
import ./lines { overlapping }
import ./replies { files_in }
import ./steps { enroll, log_in, report, report_json, set_home, with_server }

test "a report is kept as it was sent, and its malformed lines come back numbered" with scenarios {
  with_server(() => {
    boss = log_in("boss")
    (agent, _) = (enroll(boss, "node1"), enroll(boss, "node2"))
    sent = Report {
      subuid: "ann:1:1\n\nbo:1\n",
      subgid: "cy:1:1\r\n",
      volumes: ["v"],
      uids: [2, 1],
      gids: [],
    }

    receipt = agent.put("/report", json.encode(sent))
    expect receipt.text_at("host") == "node1" and receipt.int_at("malformed.size") == 2
    expect receipt.json_at("malformed.0")
      == `{"file":"subuid","line":3,"text":"bo:1","reason":"isn't three fields separated by colons"}`
    expect receipt.text_at("malformed.1.file") == "subgid"
      and receipt.int_at("malformed.1.line") == 1

    expect boss.get("/hosts/node1").json_at("report") == json.encode(sent)
    expect boss.get("/hosts/node2").json_at("report") == "null"
    expect boss.get("/hosts/node3").status() == 404
    expect boss.put("/report", json.encode(sent)).status() == 401
  })
}

test "a report that's incomplete or out of range is refused, and the last one stays"
    with scenarios {
  with_server(() => {
    boss = log_in("boss")
    agent = enroll(boss, "node1")
    report(agent, "ann:1:1")
    good = report_json("")
    for bad in [
      good.replace(`"uids":[],`, ""),
      good.replace(`"uids":[]`, `"uids":null`),
      good.replace(`"uids":[]`, `"uids":[-1]`),
      good.replace(`"gids":[]`, `"gids":[4294967295]`),
      good.replace(`"subgid":""`, "\"subgid\":\"{"x\\n".repeat(100_001)}\""),
      good.replace(`"volumes":[]`, `"volumes":[""]`),
      good.replace(`"subgid"`, `"host":"node2","subgid"`),
    ] {
      expect agent.put("/report", bad).status() == 400
    }

    expect boss.get("/hosts/node1").text_at("report.subuid") == "ann:1:1"
  })
}

test "a report that isn't UTF-8 is refused, and the fix goes by the last one" with scenarios {
  with_server(() => {
    boss = log_in("boss")
    agent = enroll(boss, "x")
    report(agent, overlapping, [], [200_000])
    stored = boss.get("/hosts/x")

    in_utf8 = report_json("{overlapping}# café\n")
    in_latin1 = in_utf8.bytes.replace("é", [u8(0xE9)])
    expect agent.call_with_bytes("PUT", "/report", in_latin1).status() == 400
    expect boss.get("/hosts/x").body == stored.body
    expect files_in(boss.get("/fix")) == ["x subuid ann:215536:65536\nbo:150000:65536\n"]

    // That one byte was all that was wrong.
    expect agent.call_with_bytes("PUT", "/report", in_utf8).status() == 200
  })
}

test "whatever fails while agents report at once, an acknowledged report is kept" with scenarios {
  with_server(() => {
    boss = log_in("boss")
    fleet = List.filled_by(3, i => enroll(boss, "node{i}"))
    for agent in fleet { report(agent, "old") }
    replies =
      simulate(() => tasks.map_index(3, i => fleet[i].put("/report", report_json("new{i}"))))

    for i, reply in replies {
      saved = boss.get("/hosts/node{i}").text_at("report.subuid")
      expect saved == "new{i}" or (saved == "old" and reply.end is not :status(200))
    }
  })
}

// Plays an agent as a bare client on the simulated network, and returns the raw response.
fn send_raw(key: Str, body: Str, announced_size: Int) -> Text {
  head = "PUT /report HTTP/1.1\r\nHost: 127.0.0.1\r\nAuthorization: Bearer {key}\r\n"
    + "Content-Type: application/json\r\nContent-Length: {announced_size}\r\nConnection: close\r\n\r\n"
  fakes.send_request(8090, head + body, half_close: body.size < announced_size, read_delay_ms: 0).0
}

test "reports add up across restarts, and one that's cut off changes nothing" with scenarios {
  with_server(() => {
    boss = log_in("boss")
    set_home(boss, "ann", "nfs")
    keys = List.filled_by(3, i => boss.post("/hosts", "\{\"name\":\"node{i}\"\}").text_at("key"))
    for i, file in ["ann:100000:10\n", "ann:100000:10\n", "ann:300000:10\n"] {
      body = report_json(file, ["nfs"])
      expect send_raw(keys[i], body, body.size).starts_with("HTTP/1.1 200")
      if i == 0 { send_sigterm() } else { power_loss() }
      start([])
    }

    mended = report_json("ann:100000:10\n", ["nfs"])
    expect not send_raw(keys[2], mended, mended.size + 1).starts_with("HTTP/1.1 200")
    expect boss.get("/conflicts").int_at("total") == 1
    expect boss.get("/fix").text_at("files.0.host") == "node2"
  })
}

const earlier = "2027-01-07T12:00:00Z"
const later = "2027-01-07T12:00:05Z"

// A report of Ann's and Bo's overlapping ranges.
fn dated_json(collected_at: Str?, uids: [Id] = []) -> Text {
  report_json(overlapping, uids: uids, collected_at: collected_at)
}

// Host x has just reported Bo's container, at the later time. The scene is also given its agent.
fn with_dated_report(scene: fn(TestClient, TestClient)) {
  with_server(() => {
    boss = log_in("boss")
    agent = enroll(boss, "x")
    expect agent.put("/report", dated_json(later, [200_000])).status() == 200
    scene(boss, agent)
  })
}

test "an older report doesn't replace a newer one, even after a restart" with scenarios {
  with_dated_report((boss, agent) => {
    stored = boss.get("/hosts/x")
    wait(1s)
    expect agent.put("/report", dated_json(earlier)).status() == 409
    power_loss()
    start([])
    expect agent.put("/report", dated_json(earlier)).status() == 409
    expect boss.get("/hosts/x").body == stored.body and stored.json_at("report.uids") == "[200000]"
    expect files_in(boss.get("/fix")) == ["x subuid ann:215536:65536\nbo:150000:65536\n"]
  })
}

test "an older report that's still uploading doesn't undo the newer one" with scenarios {
  with_server(() => {
    boss = log_in("boss")
    agent = enroll(boss, "x")
    (slow, quick) = tasks.all(
      () => agent.with_slow_body(3s).put("/report", dated_json(earlier)),
      () => agent.put("/report", dated_json(later, [200_000])),
    )
    expect quick.status() == 200 and slow.status() == 409
    expect boss.get("/hosts/x").json_at("report.uids") == "[200000]"
  })
}

test "a report counts if it's no older, has no time, or comes ten minutes on" with scenarios {
  (sent, delay): (Str?, Duration) =
    each((later, 0s), ("2027-01-07T12:00:06Z", 0s), (none, 0s), (earlier, 10m), (earlier, 11m))
  with_dated_report((boss, agent) => {
    expect enroll(boss, "y").put("/report", dated_json(earlier)).status() == 200
    expect agent.put("/report", dated_json("noon")).status() == 400
    wait(delay)
    expect agent.put("/report", dated_json(sent)).status() == 200
    expect boss.get("/hosts/x").json_at("report.uids") == "[]"
  })
}

test "times are compared as moments, to a fraction of a second" with scenarios {
  with_dated_report((boss, agent) => {
    expect boss.get("/hosts/x").text_at("report.collected_at") == "2027-01-07T12:00:05.000Z"
    expect agent.put("/report", dated_json("2027-01-07T13:00:00+01:00")).status() == 409
    expect agent.put("/report", dated_json("2027-01-07T07:00:05.000002-05:00")).status() == 200
    kill()
    start([])
    expect agent.put("/report", dated_json("2027-01-07T12:00:05.000001Z")).status() == 409
  })
}

test "a time at either end of the calendar outlasts a restart" with scenarios {
  time = each("0000-01-01T00:00:00+01:00", "9999-12-31T23:59:59-01:00")
  with_server(() => {
    boss = log_in("boss")
    expect enroll(boss, "x").put("/report", dated_json(time)).status() == 200
    stored = boss.get("/hosts/x")
    if each(false, true) { kill() }
    start([])
    expect boss.get("/hosts/x").body == stored.body and stored.status() == 200
  })
}

test "no wrong clock locks a host out for over ten minutes" with scenarios {
  with_dated_report((_, agent) => {
    expect agent.put("/report", dated_json("9999-12-31T23:59:59Z")).status() == 200
    wait(599s)
    expect agent.put("/report", dated_json(later)).status() == 409
    wait(1s)
    expect agent.put("/report", dated_json(later)).status() == 200

    move_clock(-day)
    expect agent.put("/report", dated_json(earlier)).status() == 200
  })
}

test "whatever fails as one host's reports cross, the newest that was acknowledged stays"
    with scenarios {
  with_server(() => {
    boss = log_in("boss")
    agent = enroll(boss, "x")
    sent = List.filled_by(3, i => dated_json("2027-01-07T12:00:0{i}Z", [i]))
    expect agent.put("/report", sent[0]).status() == 200
    replies = simulate(() => tasks.map_index(3, i => agent.put("/report", sent[i])))
    for i, reply in replies {
      if reply.end is :status(200) { expect boss.get("/hosts/x").int_at("report.uids.0") >= i }
    }
  })
}
