import ./fleet { Host }
import ./samples { fleet_of, host }
import ./subid_file { entries }

// Whether the first host may be given these lines. Ids below 10 are the system's.
fn allows(take hosts: List<Host>, lines: Str) -> Bool {
  before = hosts.map(it => entries(it.file))
  var after = copy before
  after[0] = entries(host("", lines).file)
  gives_no_reserved_id(fleet_of(hosts), before, after, 10)
}

test "a system id stays with the user who has it on that host" {
  hosts: List<Host> = [host("a", "ann:2:2 ann:4:2 ann:7:1 di:8:9"), host("b", "ann:0:65536")]
  expect allows(hosts, each("ann:2:4", "ann:3:1 ann:7:1", "di:8:99", "ann:10:5"))
  expect not allows(hosts, each("ann:0:65536", "ann:1:2", "ann:2:5", "ann:2:6", "di:7:9", "bo:9:5"))
}

test "an id that a container owns outside every range isn't handed out" {
  hosts: List<Host> = [host("a", "ann:10:10", [12, 25])]
  expect allows(hosts, each("ann:10:15", "ann:10:10 di:26:5"))
  expect not allows(hosts, each("ann:10:16", "ann:10:10 di:25:1", "ann:10:10 di:20:10"))
}

test "such an id goes to a user who has it on a host that shares their home" {
  (lost, other) = (host("a", "", [25]), "ann:20:10 di:20:10 cy:20:10")
  expect allows([lost, host("b", other)], "ann:20:10")
  expect not allows([lost, host("b", other)], each("bo:20:10", "di:20:10", "cy:20:10"))
  expect not allows([lost, host("b", other, volumes: [])], "ann:20:10")
  expect not allows([host("a", "", [25], []), host("b", other)], "ann:20:10")
}

fn keeps(before: Str, after: Str, retired: [Text] = []) -> Bool {
  takes_no_login(entries(host("", before).file), entries(host("", after).file), 10, Set.of(retired))
}

test "a login id stays with its user, on any line, unless they're retired" {
  expect keeps("ann:9:1", each("ann:9:1", "ann:5:20", "ann:20:5 ann:8:2"))
  expect not keeps("ann:9:1", each("", "ann:8:1", "ann:10:1", "bo:9:1 ann:20:1"), ["bo"])
  expect keeps("ann:9:1", "", ["ann"]) and keeps("ann:10:1 bo:2:2", "")
}
