import ./ranges { Id }
import ./samples { fleet_of, host }

fn only(on: Str, user: Str) -> Containers {
  var containers = Containers {}
  containers.add(on, user)
  containers
}

// On both hosts, 17 is in two users' ranges, and 5 and 45 are in nobody's.
fn ids_left(stop: Containers, keep: Containers = Containers {}) -> List<List<Id>> {
  (lines, in_use) = ("ann:10:10 bo:15:10 ann:30:10 ann:40:oops", [Id(5), 10, 17, 24, 39, 45])
  fleet = fleet_of([host("a", lines, in_use), host("b", lines, in_use)])
  once_stopped(fleet, stop, keep).hosts.map(on => on.in_use)
}

test "stopping a user frees the ids in all their ranges on that host, even a shared one" {
  expect ids_left(only("a", "ann")) == [[5, 24, 45], [5, 10, 17, 24, 39, 45]]
}

test "an id outside every range stays owned, whoever stops" {
  expect ids_left(Containers { hosts: Set.of(["a", "b"]) }) == [[5, 45], [5, 45]]
}

test "an id in a kept user's range stays owned" {
  everyone = Containers { hosts: Set.of(["a", "b"]) }
  expect ids_left(everyone, only("b", "bo")) == [[5, 45], [5, 17, 24, 45]]
  expect ids_left(everyone, Containers { users: Set.of(["bo"]) })
    == [[5, 17, 24, 45], [5, 17, 24, 45]]
  expect ids_left(everyone, Containers { hosts: Set.of(["a"]) })
    == [[5, 10, 17, 24, 39, 45], [5, 45]]
}
