import ./fleet { Host }
import ./samples { fleet_of, host }
import ./subid_file { entries }

fn allows(take hosts: List<Host>, left_out: [Int], blocked: [Int], retired: [Text] = []) -> Bool {
  before = less_retired(hosts.map(it => entries(it.file)), Set.of(left_out), Set.of(retired))
  is_justified(fleet_of(hosts), before, Set.of(left_out), Set.of(blocked), Set.of(retired))
}

test "just the hosts that homes link to a blocked user are left out" {
  hosts: List<Host> = [
    host("stuck", "ann:10:10 di:15:10"),
    host("apart", "di:10:10 ed:10:10", volumes: []),
    host("far", "cy:30:10", volumes: ["lab"]),
    host("near", "", volumes: ["nfs", "lab"]),
  ]

  expect allows(hosts, [], []) and allows(hosts, [0, 2, 3], [0]) and allows(hosts, [1], [1])
  expect not allows(hosts, [0, 1, 2, 3], [])
  expect not allows(hosts, [0, 1, 2, 3], [0])
  expect not allows(hosts, [0, 3], [0])
  expect not allows(hosts, [], [0])
}

test "a volume links no hosts if nobody with a home on it has a range there" {
  hosts: List<Host> = [host("a", "di:10:10 ed:10:10 cy:30:5"), host("b", "")]
  expect allows(hosts, [0], [0]) and not allows(hosts, [0, 1], [0])
}

test "nobody is blocked where there's no conflict" {
  (a, apart) = (host("a", "ann:10:10"), host("c", "di:10:10 ed:10:10", volumes: []))
  expect not allows([a, host("b", "ann:10:10 oops"), apart], [0, 1, 2], [0, 2])
  expect allows([a, host("b", each("", "ann:10:9", "ann:10:10 di:19:1")), apart], [0, 1, 2], [0, 2])
}

test "a line that has to be retired is a reason to be blocked" {
  hosts: List<Host> = [host("a", "di:10:10"), host("b", "ed:10:10")]
  expect allows(hosts, [0], [0], ["di"]) and not allows(hosts, [1], [1], ["di"])
}

test "a retired user links hosts just while a file that's left out has their line" {
  (stuck, other) = ("di:10:10 ed:10:10", host("b", "bo:30:10"))
  expect allows([host("a", stuck), other], [0], [0], ["bo"])
  expect not allows([host("a", "{stuck} bo:30:10"), other], [0], [0], ["bo"])
  expect allows([host("a", "{stuck} bo:30:10"), other], [0, 1], [0], ["bo"])
}
