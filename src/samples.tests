// Small fleets for tests. Ann and Bo have their homes on the volume "nfs", and Cy on "lab".
import random
import ./fleet { Fleet, Host }
import ./ranges { Id }
import ./subid_file { entries }

// `lines` has spaces in place of line breaks.
pub fn host(name: Str, lines: Str, in_use: [Id] = [], volumes: [Text] = ["nfs"]) -> Host {
  file = lines.words().map(line => "{line}\n").join("")
  Host { name, file, in_use: in_use.sorted(), volumes: Set.of(volumes) }
}

pub fn fleet_of(take hosts: List<Host>) -> Fleet {
  Fleet { hosts, homes: Map.of_pairs([("ann", "nfs"), ("bo", "nfs"), ("cy", "lab")]) }
}

// Draws a fleet whose ids are so few that ranges often collide. They're between 10 and 70.
pub fn crowded_fleet(edit rng: random.Rng) -> Fleet {
  var hosts = List<Host>()
  for index in 0..1 + rng.below(4) {
    var lines = ""
    for user in ["ann", "bo", "cy", "di"] {
      for _ in 0..[0, 1, 1, 1, 1, 1, 1, 2][rng.below(8)] {
        start = if rng.below(2) == 0 { 10 + (user[0] - 'a') * 10 } else { 10 + rng.below(50) }
        lines.add("{user}:{start}:{[8, 8, 10, 1 + rng.below(10)][rng.below(4)]} ")
      }

      if rng.below(20) == 0 { lines.add("{user}:oops #remark ") }
    }

    in_use = List.filled_by(rng.below(3), _ => Id(10 + rng.below(60)))
    volumes: List<Text> = ["nfs", "lab"]
    hosts.push(host("h{index}", lines, in_use, volumes.filter(_ => rng.below(3) > 0)))
  }

  fleet_of(hosts)
}

// Draws a fleet in which users have several lines, files have blank ones, and more containers run.
// Its ids are the 120 from `lowest`, so that they can be the first or the last of all.
pub fn ragged_fleet(edit rng: random.Rng, lowest: Int) -> Fleet {
  var hosts = List<Host>(), lines = List<Text>()
  for index in 0..1 + rng.below(4) {
    // A host is often a copy of the last one, with a few edits.
    lines.retain(_ => rng.below(4) > 0)
    for _ in 0..rng.below(6) {
      user = ["ann", "ann", "bo", "cy", "di"][rng.below(5)]
      range = if rng.below(2) == 0 {
        "{lowest + rng.below(20) * 6}:6"
      } else {
        "{lowest + rng.below(109)}:{1 + rng.below(12)}"
      }

      lines.push("{user}:{range}")
      if rng.below(6) == 0 { lines.push(["", " ", "# remark", "ann:1:1\r"][rng.below(4)]) }
    }

    rng.shuffle(edit lines)
    in_use = List.filled_by(rng.below(9), _ => Id(lowest + rng.below(120)))
    volumes: List<Text> = ["nfs", "lab"]
    on = host("h{index}", "", in_use, volumes.filter(_ => rng.below(3) > 0))
    hosts.push(Host { ..on, file: lines.join("\n") + ["", "\n"][rng.below(2)] })
  }

  fleet_of(hosts)
}

// Draws a fleet whose users have ranges side by side, as useradd gives them. Some lines have been
// edited, and on some hosts most users have a container running.
pub fn packed_fleet(edit rng: random.Rng) -> Fleet {
  var hosts = List<Host>()
  for index in 0..2 + rng.below(2) {
    var lines = "", in_use = List<Id>()
    is_busy = rng.below(2) == 0
    for place, user in ["ann", "bo", "cy", "di"] {
      var start = 30 + place * 10, count = 10
      if rng.below(6) == 0 { count = 1 + rng.below(30) }
      if rng.below(12) == 0 { start += rng.below(11) - 5 }
      lines.add("{user}:{start}:{count} ")
      if is_busy and rng.below(3) > 0 { in_use.push(start + rng.below(count)) }
    }

    hosts.push(host("h{index}", lines, in_use))
  }

  fleet_of(hosts)
}

// Draws a fleet in which many lines are for a single id, often inside a longer range. They're
// between 0 and 40, and its hosts mostly agree.
pub fn login_fleet(edit rng: random.Rng) -> Fleet {
  var hosts = List<Host>(), lines = List<Text>()
  for index in 0..1 + rng.below(3) {
    lines.retain(_ => rng.below(10) > 0)
    for _ in 0..if index == 0 { 2 + rng.below(4) } else { rng.below(2) } {
      count = if rng.below(2) == 0 { 1 } else { 2 + rng.below(18) }
      lines.push("{users[rng.below(4)]}:{rng.below(22)}:{count}")
    }

    in_use = List.filled_by(rng.below(3), _ => Id(rng.below(40)))
    hosts.push(host("h{index}", lines.join(" "), in_use))
  }

  fleet_of(hosts)
}

pub fn any_fleet(edit rng: random.Rng) -> Fleet {
  match rng.below(4) {
    0 => crowded_fleet(edit rng)
    1 => ragged_fleet(edit rng, 0)
    2 => login_fleet(edit rng)
    else => packed_fleet(edit rng)
  }
}

pub const users: List<Text> = ["ann", "bo", "cy", "di"]

pub fn ids_of(file: Str, user: Str) -> Set<Int> {
  var ids = Set<Int>()
  for entry in entries(file).filter(it => it.user == user) {
    for id in entry.range.start..entry.range.start + entry.range.count { ids.add(id) }
  }

  ids
}

// The hosts where the user's ranges have to be the same as on this one.
pub fn peers(fleet: Fleet, of: Host, user: Str) -> List<Host> {
  volume = fleet.homes.get(user) else return [of]
  if of.volumes.has(volume) { fleet.hosts.filter(it => it.volumes.has(volume)) } else { [of] }
}

// The positions of this host, and of those that shared homes link to it.
pub fn linked_with(fleet: Fleet, first: Int) -> Set<Int> {
  var found = Set.of([first])
  for _ in fleet.hosts {
    for user in users {
      for index in found.keys() {
        sharers = peers(fleet, fleet.hosts[index], user)
        if sharers.all(it => ids_of(it.file, user).is_empty()) { continue }
        for at, on in fleet.hosts {
          if sharers.any(it => it.name == on.name) { found.add(at) }
        }
      }
    }
  }

  found
}
