// Asking for a fix: the files that it sends, and the users whom it blocks.
import server/scenarios { kill, start, wait }
import ./steps { enroll, log_in, report, set_home, with_server }

test "a fix is asked for, pushed out and reported back, and no conflict is left" with scenarios {
  with_server(() => {
    boss = log_in("boss")
    set_home(boss, "ann", "nfs")
    (a, b, _) = (enroll(boss, "a"), enroll(boss, "b"), enroll(boss, "new"))
    report(a, "ann:100000:65536\n", ["nfs"], [100_999])
    report(b, "bo:100000:65536\ncy:oops\n", ["nfs"])

    fix = boss.get("/fix")
    expect fix.int_at("files.size") == 1 and fix.text_at("files.0.host") == "b"
    expect fix.text_at("files.0.file") == "subuid"
    expect fix.text_at("files.0.text") == "bo:165536:65536\ncy:oops\nann:100000:65536\n"
    expect fix.json_at("files.0.changes.1")
      == `{"user":"ann","line":null,"from":null,"to":{"start":100000,"count":65536}}`
    expect fix.int_at("files.0.malformed.0.line") == 2
    expect fix.text_at("files.0.replaces_sha256")
      == "5f891785643983e88e40f6a01353b2d91993c3c33726b482e80db6173a754407"
    expect fix.json_at("blocked") == "[]" and fix.json_at("unreported") == `["new"]`
    expect boss.get("/conflicts").int_at("total") == 2

    report(b, fix.text_at("files.0.text"), ["nfs"])
    expect boss.get("/conflicts").int_at("total") == 1
    expect boss.get("/conflicts").text_at("conflicts.0.kind") == "malformed"
    expect boss.get("/fix").int_at("files.size") == 0
  })
}

test "a new file names the report that it was made from, and the file that it replaces"
    with scenarios {
  with_server(() => {
    boss = log_in("boss")
    (a, b) = (enroll(boss, "a"), enroll(boss, "b"))
    report(a, "")
    wait(1h)
    report(b, "ann:100000:10\n", subgid: "ann:100000:10\nbo:100000:10\n")
    wait(1h)

    fix = boss.get("/fix")
    expect fix.int_at("files.size") == 1
    expect fix.text_at("files.0.reported_at") == boss.get("/hosts/b").text_at("reported_at")
    expect fix.text_at("files.0.replaces_sha256")
      == "3123756920902ad17db4288e7050de8dde23e91717cddcb846ad91482803dcce"
  })
}

test "new ranges start at FIRST_FREE_ID" with scenarios {
  with_server(() => {
    boss = log_in("boss")
    report(enroll(boss, "a"), "ann:100000:10\nbo:100000:10\n")
    kill()
    start(["FIRST_FREE_ID=2000000"])
    expect boss.get("/fix").text_at("files.0.text") == "ann:100000:10\nbo:2000000:10\n"
  })
}

test "containers that block a fix are named, and each file is pinned by its own ids"
    with scenarios {
  with_server(() => {
    boss = log_in("boss")
    both = "ann:100000:10\nbo:100005:10\n"
    report(enroll(boss, "a"), both, uids: [100_007, 0], subgid: both, gids: [100_014, 100_011])

    fix = boss.get("/fix")
    expect fix.json_at("left_out") == `[{"host":"a","file":"subuid"}]`
    expect fix.int_at("blocked.size") == 1 and fix.text_at("blocked.0.user") == "ann"
    expect fix.json_at("blocked.0.running_on") == `["a"]`
    expect fix.text_at("blocked.0.reason")
      == "needs at least 10 ids, including id 100007 for running containers, but on a that runs into bo, who has to keep id 100007"
    expect fix.int_at("files.size") == 1 and fix.text_at("files.0.file") == "subgid"
    expect fix.text_at("files.0.text") == "ann:100015:10\nbo:100005:10\n"
  })
}

test "a user is blocked by the system's ids, by a stray one, or for want of room" with scenarios {
  with_server(() => {
    boss = log_in("boss")
    set_home(boss, "ann", "nfs")
    report(enroll(boss, "a"), "ann:0:65536\n", ["nfs"], [0, 5])
    report(enroll(boss, "b"), "", ["nfs"])
    report(enroll(boss, "c"), "bo:100000:10\ncy:100000:4294867295\n", [], [200_000])
    report(enroll(boss, "d"), "di:100000:10\ned:100005:10\n", [], [100_000, 100_014, 100_015])

    fix = boss.get("/fix")
    expect fix.int_at("blocked.size") == 3 and fix.int_at("left_out.size") == 4
    expect fix.json_at("files") == "[]"
    expect fix.text_at("blocked.0.reason")
      == "needs at least 65536 ids, including ids 0 to 5 for running containers, but that would take in 5, which is below FIRST_FREE_ID or is a container's outside any range"
    expect fix.json_at("blocked.1")
      == `{"user":"bo","file":"subuid","running_on":[],"reason":"needs a new range of 10 ids, but no run of unused ids is that long"}`
    expect fix.text_at("blocked.2.user") == "di"
  })
}

test "a fix makes no file that's too long for its agent to report" with scenarios {
  with_server(() => {
    boss = log_in("boss")
    set_home(boss, "ann", "nfs")
    report(enroll(boss, "a"), "ann:100000:10\n", ["nfs"])
    full = enroll(boss, "full")
    report(full, "#\n".repeat(100_000), ["nfs"])

    fix = boss.get("/fix")
    expect fix.int_at("files.size") == 0 and fix.int_at("left_out.size") == 2
    expect fix.json_at("blocked")
      == `[{"user":"ann","file":"subuid","running_on":[],"reason":"needs a line on full, whose file would then have over 100,000"}]`

    report(full, "#\n".repeat(99_999), ["nfs"])
    report(full, boss.get("/fix").text_at("files.0.text"), ["nfs"])
    expect boss.get("/conflicts").int_at("total") == 0
  })
}
