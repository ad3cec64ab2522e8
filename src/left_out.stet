// The rules about which hosts a fix may leave out, and their check. Without them, a fix that did
// nothing would follow all the others. `before` has each host's entries as it reported them,
// less those that the fix retires.
import ./fleet { Fleet }
import ./safety { mounts_home, none_overlap, none_retired }
import ./subid_file { Entry }

// A retired user's line links hosts only if it stays, which it does in a file that's left out.
pub fn less_retired(
  take reported: List<List<Entry>>,
  left_out: Set<Int>,
  retired: Set<Text>,
) -> List<List<Entry>> {
  claim result.size == (old reported).size
  claim every host, lines in old reported {
    result[host]
      == if left_out.has(host) { lines } else { lines.filter(it => not retired.has(it.user)) }
  }

  for host, edit lines in reported {
    if not left_out.has(host) { lines.retain(it => not retired.has(it.user)) }
  }

  reported
}

// The volume holds the home of a user who has a range on a host that mounts it.
spec fn links_hosts(fleet: Fleet, before: [List<Entry>], volume: Text) -> Bool {
  any host in 0..before.size {
    any entry in before[host] {
      mounts_home(fleet, host, entry.user) and fleet.homes.get(entry.user) == volume
    }
  }
}

// No such volume is mounted both in the group and outside it.
pub spec fn stands_apart(fleet: Fleet, before: [List<Entry>], group: Set<Int>) -> Bool {
  every i, inside in fleet.hosts {
    every j, other in fleet.hosts {
      every volume in inside.volumes {
        if group.has(i) and other.volumes.has(volume) and links_hosts(fleet, before, volume) {
          group.has(j)
        }
      }
    }
  }
}

pub proof fn keeps_sharers_together(fleet: Fleet, before: [List<Entry>], group: Set<Int>) {
  require stands_apart(fleet, before, group)
  claim every i, lines in before {
    every j in 0..before.size {
      every entry in lines {
        if mounts_home(fleet, i, entry.user) and mounts_home(fleet, j, entry.user) {
          group.has(i) == group.has(j)
        }
      }
    }
  }
}

// Two of the host's ranges overlap, one is a retired user's, or it lacks one that another host
// gives a user whose home they both mount.
spec fn has_conflict(fleet: Fleet, before: [List<Entry>], retired: Set<Text>, host: Int) -> Bool {
  0 <= host < before.size
    and (not none_overlap(before[host])
      or not none_retired(before[host], retired)
      or any other in 0..before.size {
        any entry in before[other] {
          mounts_home(fleet, other, entry.user)
            and mounts_home(fleet, host, entry.user)
            and not before[host].has(entry)
        }
      })
}

// The hosts where a user is blocked are left out, along with those that homes link to them. And a
// group of hosts that stands apart has one left out only if it has a blocked user and a conflict.
pub spec fn leaves_out_fairly(
  fleet: Fleet,
  before: [List<Entry>],
  left_out: Set<Int>,
  blocked: Set<Int>,
  retired: Set<Text>,
) -> Bool {
  (every host in blocked { left_out.has(host) })
    and stands_apart(fleet, before, left_out)
    and every group: Set<Int> {
      if stands_apart(fleet, before, group) and (any host in group { left_out.has(host) }) {
        (any host in group { blocked.has(host) })
          and any host in group { has_conflict(fleet, before, retired, host) }
      }
    }
}

pub fn is_justified(
  fleet: Fleet,
  before: [List<Entry>],
  left_out: Set<Int>,
  blocked: Set<Int>,
  retired: Set<Text> = Set(),
) -> Bool {
  require before.size == fleet.hosts.size
  claim if result { leaves_out_fairly(fleet, before, left_out, blocked, retired) }

  if left_out.is_empty() { return blocked.is_empty() }

  granted = safety.granted_by_volume(fleet, before)
  var in_conflict = Set<Int>()
  for index, host in fleet.hosts {
    invariant every it in in_conflict { has_conflict(fleet, before, retired, it) }

    if not safety.has_no_overlap(before[index])
        or before[index].any(entry => retired.has(entry.user))
        or not safety.grants_all(host, before[index], granted) {
      in_conflict.add(index)
    }
  }

  linking = Set.of(granted.keys())
  prove every volume: Text { linking.has(volume) == links_hosts(fleet, before, volume) }
  linked_to(blocked, fleet, before, linking) == left_out
    and linked_to(in_conflict, fleet, before, linking).has_all(left_out)
}

// The smallest group that has these hosts and stands apart.
fn linked_to(hosts: Set<Int>, fleet: Fleet, before: [List<Entry>], linking: Set<Text>) -> Set<Int> {
  proved require every volume: Text { linking.has(volume) == links_hosts(fleet, before, volume) }
  claim every host in hosts { result.has(host) }
  claim stands_apart(fleet, before, result)
  claim is_reached(result, hosts, fleet, before)

  var found = copy hosts
  loop {
    invariant every host in hosts { found.has(host) }
    invariant is_reached(found, hosts, fleet, before)

    next = neighbors(found, fleet, linking)
    if next.is_empty() { return found }

    // A group that stands apart and has a neighbor also has the host that it's next to.
    prove every group: Set<Int> {
      every j in next {
        if stands_apart(fleet, before, group) and group.has(j) {
          any host in group { found.has(host) }
        }
      }
    }

    found.add_all(next)
  }
}

spec fn is_reached(found: Set<Int>, from: Set<Int>, fleet: Fleet, before: [List<Entry>]) -> Bool {
  every group: Set<Int> {
    if stands_apart(fleet, before, group) and (any host in group { found.has(host) }) {
      any host in group { from.has(host) }
    }
  }
}

spec fn is_mounted_in(group: Set<Int>, fleet: Fleet, volume: Text) -> Bool {
  any i in 0..fleet.hosts.size { group.has(i) and fleet.hosts[i].volumes.has(volume) }
}

// The hosts outside the group that mount one of its linking volumes.
fn neighbors(group: Set<Int>, fleet: Fleet, linking: Set<Text>) -> Set<Int> {
  claim every j: Int {
    result.has(j)
      == (0 <= j < fleet.hosts.size and not group.has(j) and any volume in fleet.hosts[j].volumes {
        linking.has(volume) and is_mounted_in(group, fleet, volume)
      })
  }

  var mounted = Set<Text>()
  for index, host in fleet.hosts {
    invariant every volume: Text {
      mounted.has(volume)
        == any i in 0..index { group.has(i) and fleet.hosts[i].volumes.has(volume) }
    }

    if group.has(index) { mounted.add_all(host.volumes) }
  }

  var found = Set<Int>()
  for index, host in fleet.hosts {
    invariant every j: Int {
      found.has(j)
        == (0 <= j < index
          and not group.has(j)
          and any volume in fleet.hosts[j].volumes { linking.has(volume) and mounted.has(volume) })
    }

    if not group.has(index) and host.volumes.any(it => linking.has(it) and mounted.has(it)) {
      found.add(index)
    }
  }

  found
}
