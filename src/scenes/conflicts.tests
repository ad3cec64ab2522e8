// Listing conflicts, as JSON and as a sheet.
import csv
import server/scenarios
import ./steps { enroll, log_in, report, set_home, with_homes, with_server }

test "conflicts are listed by user and host, and can be filtered and paged" with scenarios {
  with_server(() => {
    boss = log_in("boss")
    set_home(boss, "ann", "nfs")
    report(enroll(boss, "b"), "bo:100000:10\nann:100005:10\n", ["nfs"])
    report(enroll(boss, "a"), "", ["nfs"], subgid: "oops\n")

    expect boss.get("/conflicts").json_at("conflicts")
      == "["
        + [
          `{"user":null,"host":"a","file":"subgid","line":1,"kind":"malformed","detail":"isn't three fields separated by colons: oops"}`,
          `{"user":"ann","host":"a","file":"subuid","line":null,"kind":"missing","detail":"has no range, but b has 100005:10"}`,
          `{"user":"ann","host":"b","file":"subuid","line":2,"kind":"overlap","detail":"100005:10 overlaps bo:100000:10 on line 1"}`,
          `{"user":"bo","host":"b","file":"subuid","line":1,"kind":"overlap","detail":"100000:10 overlaps ann:100005:10 on line 2"}`,
        ].join(",")
        + "]"
    expect boss.get("/conflicts?user=ann").int_at("total") == 2
    expect boss.get("/conflicts?user=ann&host=b").int_at("total") == 1

    page = boss.get("/conflicts?offset=2&limit=1")
    expect page.int_at("total") == 4 and page.int_at("conflicts.size") == 1
    expect page.text_at("conflicts.0.kind") == "overlap"
    expect boss.get("/conflicts?offset=9").int_at("conflicts.size") == 0
  })
}

test "a page has 1,000 conflicts or up to 10,000, and the sheet has them all" with scenarios {
  with_server(() => {
    boss = log_in("boss")
    report(enroll(boss, "x"), "oops\n".repeat(1_001))
    for (query, size, first_line) in [
      ("", 1_000, 1),
      ("?offset=1000", 1, 1_001),
      ("?limit=10000", 1_001, 1),
    ] {
      page = boss.get("/conflicts{query}")
      expect page.int_at("total") == 1_001 and page.int_at("conflicts.size") == size
      expect page.int_at("conflicts.0.line") == first_line
    }

    rows = csv.rows(boss.get("/conflicts.csv").body.trim_prefix("\u{feff}"), ',')
    expect rows.size == 1_002 and rows[0][0] == "user"
    for query in ["limit=0", "limit=10001", "offset=-1"] {
      expect boss.get("/conflicts?{query}").status() == 400
    }
  })
}

test "a conflict's detail names ten ranges, and counts the rest" with scenarios {
  with_homes(["ann"], boss => {
    twelve = List.filled_by(12, at => "{100_000 + at * 100}:10")
    report(enroll(boss, "a"), twelve.map(range => "ann:{range}\n").join(""), ["v"])
    report(enroll(boss, "b"), "", ["v"])
    found = boss.get("/conflicts")
    expect found.int_at("total") == 1 and found.text_at("conflicts.0.host") == "b"
    expect found.text_at("conflicts.0.kind") == "missing"
    expect found.text_at("conflicts.0.detail")
      == "has no range, but a has {twelve[..10].join(" and ")} and 2 more"
  })
}

test "the sheet has each conflict, and no cell that would run as a formula" with scenarios {
  with_server(() => {
    boss = log_in("boss")
    report(enroll(boss, "a"), "=cmd():1,\"x\n")
    report(enroll(boss, "b"), "oops\n")
    sheet = boss.get("/conflicts.csv?host=a")
    expect sheet.header("content-disposition").contains("conflicts.csv")
    expect csv.rows(sheet.body.trim_prefix("\u{feff}"), ',') == [
      ["user", "host", "file", "line", "kind", "detail"],
      [
        "'=cmd()",
        "a",
        "subuid",
        "1",
        "malformed",
        "isn't three fields separated by colons: =cmd():1,\"x",
      ],
    ]
  })
}
