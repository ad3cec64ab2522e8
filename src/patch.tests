fn rewritten(file: Str, wanted: Str) -> Patch { rewrite(file, subid_file.entries(wanted)) }

test "a file that already has its entries is left alone" (file: Text) {
  whole = "ann:1:1\n{file}"
  if Set.of(subid_file.entries(whole)).size < subid_file.entries(whole).size { return }
  expect rewritten(whole, whole) == Patch { text: whole, changes: [] }
}

test "a range is changed on its own line, and malformed lines stay on theirs" {
  patch = rewritten("# users\nann:1:1\n\nann:oops\nbo:2:2", "bo:2:2\nann:5:5")
  expect patch.text == "# users\nann:5:5\n\nann:oops\nbo:2:2"
  expect patch.changes == [
    Change {
      user: "ann",
      line: 2,
      from: Range { start: 1, count: 1 },
      to: Range { start: 5, count: 5 },
    },
  ]
}

test "a new line goes at the end, whether or not that had a line break" {
  expect rewritten(each("oops", "oops\n"), "ann:1:1\nann:5:1").text == "oops\nann:1:1\nann:5:1\n"
  expect rewritten("", "ann:1:1").text == "ann:1:1\n"
}

test "a repeated line is removed, and listed as a change" {
  patch = rewritten("ann:1:1\nann:1:1\nann:7:1\n", "ann:1:1\nann:7:1")
  expect patch.text == "ann:1:1\nann:7:1\n"
  expect patch.changes
    == [Change { user: "ann", line: 2, from: Range { start: 1, count: 1 }, to: none }]
}

test "a blank line stays when the last line is removed, even if that had no line break" {
  file = each("ann:1:1\n\nann:1:1", "ann:1:1\n\nann:1:1\n")
  expect rewritten(file, "ann:1:1").text == "ann:1:1\n\n"
  expect rewritten(file, "ann:1:1\nbo:5:1").text == "ann:1:1\n\nbo:5:1\n"
}
