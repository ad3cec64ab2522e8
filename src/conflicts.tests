import random
import ./samples { crowded_fleet, fleet_of, host, ragged_fleet }

fn found_in(take hosts: List<Host>) -> List<Text> {
  find(fleet_of(hosts)).map(it => "{it.user else "?"} {it.host} {it.kind.name} {it.line else 0}")
}

test "ranges that only touch, and local users who differ, are no conflict" {
  expect found_in([]) == []
  expect found_in([host("a", "ann:10:10 di:20:10"), host("b", "di:50:5 ann:10:10")]) == []
  expect found_in([host("a", "ann:10:10"), host("b", "ann:50:10", volumes: [])]) == []
  expect found_in([host("a", "ann:10:5 ann:30:5"), host("b", "ann:30:5 ann:10:5")]) == []
}

test "each line that overlaps another is reported once" {
  expect found_in([host("a", "di:50:5 ann:10:100 bo:20:5 cy:110:5")])
    == ["ann a overlap 2", "bo a overlap 3", "di a overlap 1"]
  expect found_in([host("a", "di:10:5 di:10:5")]) == ["di a overlap 1", "di a overlap 2"]
}

test "the host that drifted is blamed, or all of them in a tie" {
  (a, b, c) = (host("a", "ann:10:9"), host("b", "ann:10:10"), host("c", "ann:10:10"))
  expect found_in([a, b, c]) == ["ann a mismatch 1"]
  expect found_in([a, b]) == ["ann a mismatch 1", "ann b mismatch 1"]
  expect find(fleet_of([a, b, c]))[0].detail == "has 10:9, but b has 10:10"
}

test "a rebuilt host is missing the users whose homes it mounts" {
  expect found_in([host("a", "ann:10:10 cy:20:10 di:30:10"), host("b", "")]) == ["ann b missing 0"]
}

test "a malformed line is listed under its user, if it names one" {
  expect found_in([host("a", "#x ann:10 nonsense :1:1")])
    == ["ann a malformed 2", "? a malformed 3", "? a malformed 4"]
}

fn ranges_of(on: Host, user: Str) -> List<Range> {
  subid_file.parse(on.file)
    .filter_map(line => if line.meaning is :entry(it) and it.user == user {
      it.range
    } else {
      none
    })
    .sorted()
}

test "conflicts match a comparison of every pair of lines and hosts" (seed: u64) {
  var rng = random.new(seed)
  fleet = if each(false, true) { ragged_fleet(edit rng, 0) } else { crowded_fleet(edit rng) }
  found = find(fleet)
  for each_host in fleet.hosts {
    lines = subid_file.parse(each_host.file)
    for index, line in lines {
      :entry(entry) = line.meaning else continue
      var is_shared = false
      for id in entry.range.start..entry.range.start + entry.range.count {
        owners =
          lines.count(it => it.meaning is :entry(e) and 0 <= id - e.range.start < e.range.count)
        if owners > 1 { is_shared = true }
      }

      expect found.count(
        it => it.kind is :overlap and it.host == each_host.name and it.line == index + 1
      ) == if is_shared { 1 } else { 0 }
    }
  }

  for user, volume in fleet.homes {
    grants = fleet.hosts.filter(it => it.volumes.has(volume)).map(it => ranges_of(it, user))
    expect found.any(it => it.user == user and it.kind is :mismatch | :missing)
      == grants.any(ranges => ranges != grants[0])
  }

  // Just the right hosts are blamed, and each only once.
  var blamed = List<Text>()
  for user, volume in fleet.homes {
    mounting = fleet.hosts.filter(it => it.volumes.has(volume))
    grants = mounting.map(it => ranges_of(it, user)).filter(ranges => not ranges.is_empty())
    for on in mounting {
      own = ranges_of(on, user)
      votes = grants.count(ranges => ranges == own)
      if grants.any(other => other != own and grants.count(ranges => ranges == other) >= votes) {
        blamed.push("{user} {on.name} {if own.is_empty() { "missing" } else { "mismatch" }}")
      }
    }
  }

  expect found
      .filter(it => it.kind is :mismatch | :missing)
      .map(it => "{it.user else "?"} {it.host} {it.kind.name}")
      .sorted()
    == blamed.sorted()
}
