import random
import tasks
import ./reports { Report, VolumeName }
import ./samples { any_fleet, users }
import ./state { Home, Received }

fn state_of(fleet: Fleet) -> State {
  var state = State {}
  for user, volume in fleet.homes { state.homes.put(user, Home { volume }) }
  for on in fleet.hosts {
    volumes = on.volumes.map(volume => VolumeName(volume))
    report = Report { subuid: on.file, subgid: on.file, volumes, uids: [], gids: [] }
    state.reports.put(on.name, Received { at: Moment.epoch(), report })
  }

  state
}

test "a filter gives just its part of the whole list, in the same order" (seed: u64) {
  var rng = random.new(seed)
  state = state_of(any_fleet(edit rng))
  all = rows(state, Filter {})
  for user in users.map(it => some(it)) + [none, "nobody"] {
    for host in ["h0", "h1", "h3"].map(it => some(Text(it))) + [none] {
      expect rows(state, Filter { user, host }) == all.filter(
        row => (user is none or row.user == user) and (host is none or row.host == host)
      )
    }
  }
}

const host_count = 100
const user_count = 300

// Nearly every user has a conflict of this kind on nearly every host.
fn flooded_with(kind: conflicts.Kind) -> Fleet {
  names = List.filled_by(user_count, user => "u{user}")
  hosts = List.filled_by(host_count, at => {
    lines = List.filled_by(user_count, user => match kind {
      :malformed => "u{user}:100000:65536:\n"
      :overlap => "u{user}:100000:65536\n"
      :mismatch => "u{user}:{100_000 * (user + 1)}:{1 + at}\n"
      :missing => if at == 0 { "u{user}:{100_000 * (user + 1)}:65536\n" } else { "" }
    })

    samples.host("h{at}", lines.join(""))
  })

  Fleet { hosts, homes: Map.of(names, name => (name, "nfs")) }
}

test "a filtered list needs memory for the files and its own conflicts, and not for the others" {
  fleet = flooded_with(each(conflicts.Kind.all))
  state = Frozen.of(state_of(fleet))
  filter = each(Filter { host: "h1" }, Filter { user: "u1" }, Filter { user: "u1", host: "h1" })
  own = 2
    * if filter.user is none { user_count } else if filter.host is none { host_count } else { 1 }
  memory = 4 * fleet.hosts.sum(on => on.file.size) + 500 * (own + host_count + user_count)
  found =
    tasks.isolated(tasks.Limits { memory }, count_frozen: false, () => rows(state, filter).size)
  expect own - 2 <= found <= own
}
