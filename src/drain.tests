// The model here goes id by id, from the words of NOTES.md. It asks the real planner for each fix.
import random
import ./samples { any_fleet, fleet_of, host, ids_of, linked_with, users }

// Each stop as "host user id", with only subuid files.
fn stops_on(take hosts: List<Host>) -> List<Text> {
  plan(fleet_of(hosts), fleet_of([]), Containers {}, 10).stops
    .map(it => "{it.host} {it.user} {it.id}")
}

test "nobody stops if there's no host, no conflict or no container" {
  expect stops_on([]) == []
  expect stops_on([host("a", "ann:10:10", [11]), host("b", "ann:10:10", [12])]) == []
  expect stops_on([host("a", "ann:10:10"), host("b", "ann:30:10")]) == []
}

test "each set of linked hosts is judged by itself, and nobody stops in a tie" {
  usual = "ann:10:10"
  expect stops_on([
    host("a", usual),
    host("b", usual),
    host("c", "ann:30:10", [35, 31]),
    host("tie1", "cy:10:10", volumes: ["lab"]),
    host("tie2", "cy:30:10", [31], ["lab"]),
  ]) == ["c ann 31"]
}

test "a range that would shrink is in the way, even if it would keep its owned ids" {
  usual = "ann:10:10"
  expect stops_on([host("a", usual), host("b", usual), host("c", "ann:10:11", [11])])
    == ["c ann 11"]
}

test "a user's id is from a range that's in the way, and not from a lower one that stays" {
  usual = "ann:10:10 ann:30:10"
  expect stops_on([host("a", usual), host("b", usual), host("c", "ann:10:10 ann:50:10", [11, 51])])
    == ["c ann 51"]
}

// The hosts and users that are kept.
type Kept = Set<(Text, Text)>

fn quiet_fleet(take fleet: Fleet, kept: Kept) -> Fleet {
  for edit on in fleet.hosts {
    on.in_use = on.in_use.filter(id => {
      owners = users.filter(user => ids_of(on.file, user).has(id))
      owners.is_empty() or owners.any(user => kept.has((on.name, user)))
    })
  }

  fleet
}

// None if the hosts are left out.
fn changes_on(proposed: Fix, hosts: Set<Int>) -> Int? {
  var total = 0
  for index in hosts { total += (try proposed.patches[index]).changes.size }
  total
}

// The owned ids in the user's ranges that are in the way on this host.
fn ids_in_the_way(fleet: Fleet, today: Fix, quiet: Fix, index: Int, user: Str) -> List<Id> {
  linked = linked_with(fleet, index)
  quiet_changes = changes_on(quiet, linked) else return []
  if changes_on(today, linked) is some(count) and count <= quiet_changes { return [] }

  on = fleet.hosts[index]
  left = entries(quiet.patches[index]?.text else panic("it isn't left out"))
  var found = List<Id>()
  for current in entries(on.file).filter(it => it.user == user) {
    had = ids_of(current.line().text, user)
    owned = on.in_use.filter(id => had.has(id))
    is_spared = left.any(new => {
      has = ids_of(new.line().text, user)
      owned.all(id => has.has(id)) and has.size >= had.size
    })

    if not is_spared { found.extend(owned) }
  }

  found
}

fn model(uids: Fleet, gids: Fleet, kept: Kept, first_free: Id) -> Drain {
  var found = Map<(Text, Text), Stop>(), now = Totals {}
  for file in FileKind.all {
    fleet = if file is :subuid { uids } else { gids }
    today = fix.propose(fleet, first_free)
    quiet = fix.propose(quiet_fleet(fleet, kept), first_free)
    now.files += today.patches.count(it => it?.changes.first() is not none)
    now.changes += today.patches.sum(it => it?.changes.size else 0)
    now.left_out += today.patches.count(it => it is none)
    for index, on in fleet.hosts {
      for user in users {
        id = ids_in_the_way(fleet, today, quiet, index, user).min() else continue
        _ = found.get_or_insert((on.name, user), Stop { host: on.name, user, file, id })
      }
    }
  }

  Drain { stops: found.values().sorted_by(it => "{it.host} {it.user}"), now }
}

test "a drain stops just the users whose ranges are in the way" (seed: u64) {
  var rng = random.new(seed)
  (uids, gids) = (any_fleet(edit rng), any_fleet(edit rng))
  var keep = Containers {}, kept = Kept()
  for name in ["h0", "h1", "h2", "h3"] {
    for user in users.filter(_ => rng.below(6) == 0) {
      keep.add(name, user)
      kept.add((name, user))
    }
  }

  first_free = Id([0, 10, 25][rng.below(3)])
  expect plan(uids, gids, keep, first_free) == model(uids, gids, kept, first_free)
}
