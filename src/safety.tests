import ./samples { fleet_of, host }
import ./subid_file { entries }

fn allows(before: Str, in_use: [Id], after: Str, retired: [Text] = []) -> Bool {
  (current, file) = (host("a", before, in_use), host("a", after).file)
  is_safe_on_host(current, file, entries(current.file), entries(file), Set.of(retired))
}

test "ranges may touch, but not overlap" {
  expect allows("", [], "bo:20:10 ann:10:10")
  expect not allows(
    "",
    [],
    each("bo:19:10 ann:10:10", "ann:10:1 ann:10:1", "bo:15:1 cy:50:1 ann:10:10"),
  )
}

test "a range in use may slide or grow, but keeps its user, its size and its ids" {
  expect allows(
    "ann:10:10",
    [9, 12, 15, 20],
    each("ann:10:10", "ann:12:10", "ann:6:10", "ann:0:99"),
  )
  expect not allows(
    "ann:10:10",
    [12, 15],
    each("ann:13:10", "ann:5:10", "ann:10:9", "bo:10:10 ann:30:10", ""),
  )
}

test "a range that replaces several in use is as large as all of them" {
  expect allows(
    "ann:10:10 ann:20:5",
    [19, 20],
    each("ann:10:15", "ann:19:15", "ann:10:10 ann:20:5"),
  )
  expect not allows(
    "ann:10:10 ann:20:5",
    [19, 20],
    each("ann:15:10", "ann:10:14", "ann:15:10 ann:50:5"),
  )
  expect allows("ann:10:10 ann:20:5", [19], "ann:15:10")
}

test "an id that a user has twice counts once" {
  expect allows("ann:10:10 ann:15:10 ann:10:10", [17], "ann:10:15")
  expect not allows("ann:10:10 ann:15:10 ann:10:10", [17], "ann:10:14")
}

test "an idle range may move or shrink, but its user keeps one" {
  expect allows("ann:10:10", [9, 20], "ann:50:5")
  expect not allows("ann:10:10", [], "bo:10:10")
}

test "a retired user keeps no range, and nobody else goes with them" {
  file = "ann:10:10 bo:20:10 bo:40:5"
  expect allows(file, [19, 30], "ann:10:10", ["bo"]) and allows(file, [], "", ["ann", "bo"])
  expect not allows(file, [], each(file, "ann:10:10 bo:40:5", "ann:10:10 bo:90:1", ""), ["bo"])
}

test "a retired user's range can't go while it's in use, even if the id is in another's too" {
  expect not allows("ann:10:15 bo:20:10", [Id(each(20, 29))], "ann:10:15", ["bo"])
}

test "malformed lines and remarks stay" {
  expect allows("oops #note ann:10:10", [], "oops #note ann:20:10 bo:1:1")
  expect not allows("oops #note", [], each("oops", "#note", "oops! #note"))
}

test "blank lines stay, though the last line may gain a break" {
  current = Host { ..host("a", ""), file: "\noops" }
  expect is_safe_on_host(current, each("\noops", "\noops\n"), [], [])
  expect not is_safe_on_host(current, each("oops", "oops\n", "\noops\n\n"), [], [])
}

fn agrees(take hosts: List<Host>) -> Bool {
  is_same_where_shared(fleet_of(hosts), hosts.map(it => entries(it.file)))
}

test "hosts that mount a home give its user the same ranges" {
  a = host("a", "ann:10:10 cy:20:10 di:30:10")
  expect agrees([a, host("b", "di:50:1 ann:10:10"), host("c", "ann:1:1", volumes: ["lab2"])])
  expect not agrees([a, host("b", each("", "ann:11:10", "ann:10:11", "ann:10:10 ann:50:1"))])
}
