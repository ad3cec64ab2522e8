// A fix changes no file that has a malformed line and an owned id outside its ranges.
import server/scenarios
import ./lines { ann_line }
import ./replies { files_in, held_back, subuid_on }
import ./steps { enroll, log_in, report, with_homes, with_server }

const di_line_with_cr: Text = "di:100000:65536\r\n"

test "a fix holds back until a file in doubt is mended" with scenarios {
  with_homes(["ann"], boss => {
    (a, b) = (enroll(boss, "a"), enroll(boss, "b"))
    report(a, ann_line, ["v"])
    report(b, di_line_with_cr, ["v"], [100_999])
    fix = boss.get("/fix")
    expect files_in(fix) == []
    expect fix.json_at("blocked") == "[{held_back("ann", "b", 1, 100_999)}]"
    expect fix.json_at("left_out") == subuid_on(["a", "b"])

    report(b, "di:100000:65536\n", ["v"], [100_999])
    mended = boss.get("/fix")
    expect mended.json_at("blocked") == "[]"
    expect files_in(mended)
      == ["a subuid ann:165536:65536\n", "b subuid di:100000:65536\nann:165536:65536\n"]
  })
}

test "neither a malformed line nor a stray id holds a fix back by itself" with scenarios {
  with_homes(["ann"], boss => {
    (a, b) = (enroll(boss, "a"), enroll(boss, "b"))
    report(a, ann_line, ["v"])
    report(b, di_line_with_cr, ["v"])
    expect files_in(boss.get("/fix")) == ["b subuid {di_line_with_cr}{ann_line}"]
    expect boss.get("/fix").json_at("blocked") == "[]"

    report(b, "", ["v"], [100_999])
    expect files_in(boss.get("/fix")) == ["b subuid {ann_line}"]
    expect boss.get("/fix").json_at("blocked") == "[]"
  })
}

test "a file in doubt that needs no change holds nothing up" with scenarios {
  with_homes(["ann"], boss => {
    report(enroll(boss, "a"), "", ["v"])
    report(enroll(boss, "b"), "{ann_line}di:200000:65536\r\n", ["v"], [200_999])
    report(enroll(boss, "c"), ann_line, ["v"])
    fix = boss.get("/fix")
    expect files_in(fix) == ["a subuid {ann_line}"] and fix.json_at("blocked") == "[]"
  })
}

test "a file in doubt holds up neither the other kind of file nor a host that's apart"
    with scenarios {
  with_homes(["ann"], boss => {
    report(enroll(boss, "a"), ann_line, ["v"], subgid: ann_line)
    report(enroll(boss, "b"), di_line_with_cr, ["v"], [100_999])
    report(enroll(boss, "c"), "x:100000:10\ny:100000:10\n")
    fix = boss.get("/fix")
    expect fix.json_at("left_out") == subuid_on(["a", "b"])
    expect files_in(fix) == ["c subuid x:100000:10\ny:100010:10\n", "b subgid {ann_line}"]
  })
}

test "a subgid file is put in doubt by a stray gid, and not by a uid" with scenarios {
  with_server(() => {
    boss = log_in("boss")
    agent = enroll(boss, "b")
    subgid = "x:100000:10\ny:100000:10\noops\n"
    report(agent, "", uids: [0], subgid: subgid)
    expect files_in(boss.get("/fix")) == ["b subgid x:100000:10\ny:100010:10\noops\n"]

    report(agent, "", uids: [0], subgid: subgid, gids: [0])
    expect boss.get("/fix").json_at("blocked")
      == "[{held_back("y", "b", 3, 0).replace("subuid", "subgid")}]"
  })
}

test "a local user isn't moved into the ids of a malformed line" with scenarios {
  with_homes(["ann"], boss => {
    report(enroll(boss, "b"), "di:165536:65536\r\n{ann_line}bo:100000:65536\n", [], [165_536])
    fix = boss.get("/fix")
    expect files_in(fix) == [] and fix.json_at("left_out") == subuid_on(["b"])
    expect fix.json_at("blocked") == "[{held_back("bo", "b", 1, 165_536)}]"
  })
}

test "a file isn't in doubt while its ranges have every id that's owned" with scenarios {
  with_homes(["ann"], boss => {
    report(enroll(boss, "b"), "{ann_line}bo:150000:65536\noops\n", [], [100_999])
    expect files_in(boss.get("/fix")) == ["b subuid {ann_line}bo:215536:65536\noops\n"]
  })
}

test "each linked file in doubt is named, with its first malformed line and its lowest stray id"
    with scenarios {
  with_homes(["ann"], boss => {
    report(enroll(boss, "a"), ann_line, ["v"])
    report(enroll(boss, "b"), "# note\noops\ndi:1\n", ["v"], [500_007, 500_003])
    report(enroll(boss, "c"), "oops\n", ["v"], [700_000])
    fix = boss.get("/fix")
    expect fix.json_at("blocked")
      == "[{held_back("ann", "b", 2, 500_003)},{held_back("ann", "c", 1, 700_000)}]"
    expect fix.json_at("left_out") == subuid_on(["a", "b", "c"])
  })
}

test "a full file's block is enough, before or after a file in doubt" with scenarios {
  with_homes(["ann"], boss => {
    report(enroll(boss, "a"), ann_line, ["v"])
    report(enroll(boss, "c"), di_line_with_cr, ["v"], [100_999])
    report(enroll(boss, each("b", "d")), "#\n".repeat(100_000), ["v"])
    fix = boss.get("/fix")
    expect fix.int_at("blocked.size") == 1 and fix.int_at("left_out.size") == 3
    expect fix.text_at("blocked.0.reason").ends_with("would then have over 100,000")
  })
}
