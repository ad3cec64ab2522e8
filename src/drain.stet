// Plans a drain: which containers have to stop, to let a better fix through.
import json { Json }
import ./fix
import ./fleet { Fleet, Host, link_hosts }
import ./patch { Patch }
import ./proposal { Fix }
import ./ranges { Id, has_id }
import ./reports { FileKind }
import ./safety { none_overlap, stands_in_for }
import ./stopping { Containers, once_stopped }
import ./subid_file { Entry, entries }

// `id` is the lowest that's owned in the user's ranges that are in the way in `file`.
pub data Stop is Json { host: Text, user: Text, file: FileKind, id: Id }

// The size of a fix, or of its part on some hosts.
pub data Totals is Json { files: Int = 0, changes: Int = 0, left_out: Int = 0 }

fn Totals.add(edit self, proposed: Patch?) {
  match proposed {
    none => @left_out += 1
    some(it) => if not it.changes.is_empty() {
      @files += 1
      @changes += it.changes.size
    }
  }
}

// `stops` is in order of host and user, and `now` is the size of today's fix.
pub data Drain { stops: List<Stop>, now: Totals }

// `uids` and `gids` are the fleet as it's seen through subuid and subgid.
pub fn plan(uids: Fleet, gids: Fleet, keep: Containers, first_free: Id) -> Drain {
  claim every it in result.stops { not keep.has(it.host, it.user) }

  var now = Totals {}
  var stops = stops_for(uids, :subuid, keep, first_free, edit now)
  stops.append(stops_for(gids, :subgid, keep, first_free, edit now))
  stops.sort_by(it => (it.host[..], it.user[..], Int(it.file), it.id))
  stops.dedup_by(it => (it.host[..], it.user[..]))
  Drain { stops, now }
}

// Gives a stop for each range that's in the way, and adds the size of today's fix to `now`.
fn stops_for(
  fleet: Fleet,
  file: FileKind,
  keep: Containers,
  first_free: Id,
  edit now: Totals,
) -> List<Stop> {
  claim every it in result { not keep.has(it.host, it.user) }

  labels = link_hosts(fleet.hosts.size, fleet.accounts())
  today = fix.propose(fleet, first_free)
  for proposed in today.patches { now.add(proposed) }
  today_by_set = totals_by_label(today, labels)

  everyone = Containers { hosts: Set.of(fleet.hosts.map(host => host.name)) }
  quiet = fix.propose(once_stopped(fleet, everyone, keep), first_free)
  quiet_by_set = totals_by_label(quiet, labels)

  var stops = List<Stop>()
  for index, host in fleet.hosts {
    label = labels[index]
    if quiet.patches[index] is some(it) and is_better(quiet_by_set[label], today_by_set[label]) {
      // A kept user's ids stay owned, so the quiet fix protects their ranges.
      prove every current in entries(host.file) {
        if keep.has(host.name, current.user) {
          any new in entries(it.text) { stands_in_for(new, current, host.in_use) }
        }
      }

      stops.append(in_the_way(host, file, entries(it.text)))
    }
  }

  stops
}

// The fix's part on each set of linked hosts. A label is the position of one of its set's hosts.
fn totals_by_label(proposed: Fix, labels: [Size]) -> List<Totals> {
  var totals = List.filled(labels.size, Totals {})
  for index, label in labels { totals[label].add(proposed.patches[index]) }
  totals
}

// Both are for one set of linked hosts, which the quiet fix doesn't leave out.
fn is_better(quiet: Totals, today: Totals) -> Bool {
  today.left_out > 0 or today.changes > quiet.changes
}

spec fn is_in_the_way(current: Entry, quiet: [Entry], in_use: [Id]) -> Bool {
  (any id in in_use { has_id(current.range, id) })
    and not any new in quiet { stands_in_for(new, current, in_use) }
}

// `quiet` is the entries that the quiet fix gives the host.
fn in_the_way(host: Host, file: FileKind, quiet: [Entry]) -> List<Stop> {
  proved require none_overlap(quiet)
  claim every it in result {
    it.host == host.name and any current in entries(host.file) {
      current.user == it.user and is_in_the_way(current, quiet, host.in_use)
    }
  }

  claim every current in entries(host.file) {
    if is_in_the_way(current, quiet, host.in_use) {
      any it in result { it.user == current.user }
    }
  }

  var by_start = copy quiet, stops = List<Stop>()
  by_start.sort_by_int(entry => entry.range.start)
  for current in entries(host.file) {
    owned = current.range.select(host.in_use)
    id = owned.first() else continue
    can_run_on = entry_with(by_start, id) is some(new)
      and new.user == current.user
      and owned[owned.size - 1] < new.range.end()
      and new.range.count >= current.range.count
    prove can_run_on == not is_in_the_way(current, quiet, host.in_use)
    if not can_run_on {
      stops.push(Stop { host: host.name, user: current.user, file, id })
    }
  }

  stops
}

fn entry_with(by_start: [Entry], id: Id) -> read Entry? {
  proved require every i in 0..by_start.size {
    every j in 0..i { by_start[j].range.end() <= by_start[i].range.start }
  }

  claim every entry in by_start {
    if has_id(entry.range, id) { result == entry }
  }

  entry = try by_start.get(by_start.partition_point(it => it.range.end() <= id))
  if entry.range.start <= id { entry } else { none }
}
