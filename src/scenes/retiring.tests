// Asking for a fix that takes some users' ranges out.
import codec
import json
import sha256
import tasks
import server/scenarios { TestClient, anonymous }
import /src/ranges { Id }
import ./lines { ann_line, bo_line, cy_line }
import ./replies { files_in, held_back, subuid_on }
import ./steps { drain, enroll, log_in, report, set_home, with_homes, with_server }

const three_lines: Text = ann_line + bo_line + cy_line

// Hosts a and b mount v, and have all three users in both files. The scene is also given a's agent.
fn with_twin_hosts(scene: fn(TestClient, TestClient)) {
  with_homes(["ann", "bo", "cy"], boss => {
    agents = ["a", "b"].map(name => enroll(boss, name))
    for agent in agents { report(agent, three_lines, ["v"], subgid: three_lines) }
    scene(boss, agents[0])
  })
}

fn on_twin_hosts(text: Str) -> List<Text> {
  ["a subuid", "b subuid", "a subgid", "b subgid"].map(file => "{file} {text}")
}

// The change that takes out a line.
fn removal(user: Str, line: Int, start: Id, count: Int = 65_536) -> Text {
  from = json.object().put("start", start).put("count", count).finish()
  "\{\"user\":\"{user}\",\"line\":{line},\"from\":{from},\"to\":null\}"
}

test "retiring a user takes their line out of every file, and changes nothing that's stored"
    with scenarios {
  with_twin_hosts((boss, _) => {
    paths = ["/fix", "/homes", "/hosts", "/hosts/a", "/hosts/b", "/conflicts"]
    (before, plan) = (paths.map(path => boss.get(path).body), drain(boss))
    fix = boss.get("/fix?retire=bo")
    expect files_in(fix) == on_twin_hosts(ann_line + cy_line)
    for at in 0..4 {
      expect fix.json_at("files.{at}.changes") == "[{removal("bo", 2, 165_536)}]"
      expect fix.text_at("files.{at}.replaces_sha256") == codec.hex(sha256.sha256(three_lines))
    }

    for list in ["blocked", "left_out", "unreported"] { expect fix.json_at(list) == "[]" }
    expect files_in(boss.get("/fix")) == [] and boss.get("/homes").text_at("homes.1.user") == "bo"
    expect paths.map(path => boss.get(path).body) == before and drain(boss).body == plan.body
  })
}

test "several users retire at once, and one who's named twice counts once" with scenarios {
  with_twin_hosts((boss, _) => {
    fix = boss.get("/fix?retire=cy&retire=ann&retire=cy")
    expect files_in(fix) == on_twin_hosts(bo_line)
    for at in 0..4 {
      expect fix.json_at("files.{at}.changes")
        == "[{removal("ann", 1, 100_000)},{removal("cy", 3, 231_072)}]"
    }

    expect files_in(boss.get("/fix?retire=ann&retire=bo&retire=cy")) == on_twin_hosts("")
  })
}

test "a user with no recorded home loses each line, and nothing that only has their name in it"
    with scenarios {
  with_homes(["ann", "bo", "cy"], boss => {
    (remark, dina) = ("# di leaves in June\n", "dina:200000:1000\n")
    report(enroll(boss, "x"), "{remark}di:100000:1000\n{dina}di:300000:1000\n")
    report(enroll(boss, "y"), dina)
    fix = boss.get("/fix?retire=di")
    expect files_in(fix) == ["x subuid {remark}{dina}"]
    expect fix.json_at("files.0.changes")
      == "[{removal("di", 2, 100_000, 1_000)},{removal("di", 4, 300_000, 1_000)}]"
  })
}

test "nobody moves for overlapping a retired user" with scenarios {
  with_homes(["ann", "bo", "cy"], boss => {
    report(enroll(boss, "x"), "{ann_line}bo:150000:65536\n")
    expect files_in(boss.get("/fix")) == ["x subuid {ann_line}bo:215536:65536\n"]
    fix = boss.get("/fix?retire=ann")
    expect files_in(fix) == ["x subuid bo:150000:65536\n"]
    expect fix.json_at("files.0.changes") == "[{removal("ann", 1, 100_000)}]"
  })
}

test "a host that lacks a retired user isn't given them" with scenarios {
  with_homes(["ann", "bo", "cy"], boss => {
    report(enroll(boss, "a"), three_lines, ["v"])
    report(enroll(boss, "b"), ann_line, ["v"])
    fix = boss.get("/fix?retire=bo")
    expect files_in(fix) == ["a subuid {ann_line}{cy_line}", "b subuid {ann_line}{cy_line}"]
    expect fix.json_at("files.0.changes") == "[{removal("bo", 2, 165_536)}]"
    expect fix.json_at("files.1.changes")
      == `[{"user":"cy","line":null,"from":null,"to":{"start":231072,"count":65536}}]`
  })
}

test "a change below a retired line has its number in the reported file" with scenarios {
  with_homes(["ann", "bo", "cy"], boss => {
    report(enroll(boss, "x"), "{three_lines}di:231072:65536\n")
    fix = boss.get("/fix?retire=bo")
    expect files_in(fix) == ["x subuid {ann_line}{cy_line}di:296608:65536\n"]
    expect fix.json_at("files.0.changes")
      == "[{removal("bo", 2, 165_536)},"
        + `{"user":"di","line":4,"from":{"start":231072,"count":65536},"to":{"start":296608,"count":65536}}]`
  })
}

test "a file that's left out keeps a retired user, and a host that's apart loses them"
    with scenarios {
  with_homes(["ann", "bo", "cy"], boss => {
    report(enroll(boss, "x"), "{ann_line}cy:150000:65536\nbo:300000:65536\n", [], [150_999])
    report(enroll(boss, "y"), "bo:100000:65536\n")
    fix = boss.get("/fix?retire=bo")
    expect fix.int_at("blocked.size") == 1 and fix.text_at("blocked.0.user") == "ann"
    expect fix.json_at("blocked") == boss.get("/fix").json_at("blocked")
    expect fix.json_at("left_out") == subuid_on(["x"]) and files_in(fix) == ["y subuid "]
  })
}

test "a fix says which retire has a typo, and only an administrator may ask" with scenarios {
  with_twin_hosts((boss, agent) => {
    set_home(boss, "fay", "v")
    report(enroll(boss, "c"), "fay:1\n")
    for (query, wrong) in [
      ("retire=boo", 0),
      ("retire=Bo", 0),
      ("retire=ann&retire=boo", 1),
      ("retire=ann&retire=ann&retire=boo&retire=cyy", 2),
      ("retire=", 0),
      ("retire", 0),
      ("retire=ann&retire=", 1),
      ("retire=ann,bo", 0),
      ("retire=bo%20", 0),
      ("retire=fay", 0),
    ] {
      refused = boss.get("/fix?{query}")
      expect refused.status() == 400 and refused.text_at("field") == "retire[{wrong}]"
      expect refused.text_at("message")
        == "retire[{wrong}]: names a user who has no range in any report"
    }

    for client in [agent, anonymous()] {
      for name in ["bo", "boo"] { expect client.get("/fix?retire={name}").status() == 401 }
    }
  })
}

test "a retired user is blocked until their container stops, in just that kind of file"
    with scenarios {
  with_twin_hosts((boss, agent) => {
    report(agent, three_lines, ["v"], [170_000, 165_541], subgid: three_lines)
    fix = boss.get("/fix?retire=bo&retire=cy")
    expect fix.json_at("blocked")
      == `[{"user":"bo","file":"subuid","running_on":["a"],"reason":"can't be retired while a running container owns id 165541 in their range"}]`
    expect fix.json_at("left_out") == subuid_on(["a", "b"])
    expect files_in(fix) == on_twin_hosts(ann_line)[2..]

    report(agent, three_lines, ["v"], subgid: three_lines)
    expect files_in(boss.get("/fix?retire=bo&retire=cy")) == on_twin_hosts(ann_line)
  })
}

test "an owned id that may be a retired user's blocks them, and nobody else" with scenarios {
  with_homes(["ann", "bo", "cy"], boss => {
    report(enroll(boss, "x"), "{ann_line}bo:150000:65536\n", [], [150_999])
    fix = boss.get("/fix?retire=bo")
    expect fix.int_at("blocked.size") == 1 and fix.text_at("blocked.0.user") == "bo"
    expect fix.json_at("left_out") == subuid_on(["x"]) and files_in(fix) == []
  })
}

test "a retired user's line isn't taken out of a file in doubt" with scenarios {
  with_homes(["ann", "bo", "cy"], boss => {
    report(enroll(boss, "a"), bo_line, ["v"])
    report(enroll(boss, "b"), "{bo_line}oops\n", ["v"], [900_000])
    fix = boss.get("/fix?retire=bo")
    expect fix.json_at("blocked") == "[{held_back("bo", "b", 2, 900_000)}]"
    expect fix.json_at("left_out") == subuid_on(["a", "b"]) and files_in(fix) == []
  })
}

test "a name is retired as it's spelled, even if its only range is in subgid" with scenarios {
  with_server(() => {
    boss = log_in("boss")
    subgid = "a+b&c/é:100000:10\nbo:200000:10\nbo:oops\nBo:300000:10"
    report(enroll(boss, "x"), "", subgid: subgid)
    fix = boss.get("/fix?retire=a%2Bb%26c%2F%C3%A9&retire=bo")
    expect files_in(fix) == ["x subgid bo:oops\nBo:300000:10"]
    expect fix.text_at("files.0.malformed.0.text") == "bo:oops"
  })
}

test "a byte-order mark is part of the first line's name, so that line isn't retired"
    with scenarios {
  with_homes(["ann"], boss => {
    report(enroll(boss, "a"), ann_line, ["v"])
    report(enroll(boss, "b"), "\u{feff}{ann_line}", ["v"])
    expect boss.get("/conflicts").json_at("conflicts")
      == `[{"user":"ann","host":"b","file":"subuid","line":null,"kind":"missing","detail":"has no range, but a has 100000:65536"}]`

    fix = boss.get("/fix?retire=ann")
    expect files_in(fix) == ["a subuid "] and fix.json_at("left_out") == "[]"
  })
}

test "a retirement is of one moment, and touches no other caller's fix" with scenarios {
  with_twin_hosts((boss, agent) => {
    (before, plain) = (boss.get("/fix?retire=bo"), boss.get("/fix"))
    (during, other, _) = simulate(
      only: [],
      () => tasks.all(
        () => boss.get("/fix?retire=bo"),
        () => boss.get("/fix"),
        () => report(agent, three_lines, ["v"], subgid: three_lines, gids: [165_541]),
      ),
    )
    after = boss.get("/fix?retire=bo")
    expect after.int_at("blocked.size") == 1 and other.body == plain.body
    expect during.body == before.body or during.body == after.body
  })
}
