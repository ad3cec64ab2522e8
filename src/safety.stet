// The rules that a fix has to follow, and the check that every fix passes before it's sent. The
// check reads the proposed text itself, and takes nothing from the planner on trust.
import ./fleet { Fleet, Host }
import ./id_set { IdSet }
import ./ranges { Id, Range, has_id, id_limit }
import ./subid_file { Entry, other_lines }

spec fn are_apart(a: Range, b: Range) -> Bool {
  a.start + a.count <= b.start or b.start + b.count <= a.start
}

// The harm that an overlap does, said without comparing ranges.
pub proof fn apart_ranges_share_no_id(a: Range, b: Range, id: Int) {
  claim if are_apart(a, b) { not (has_id(a, id) and has_id(b, id)) }
}

pub spec fn none_overlap(lines: [Entry]) -> Bool {
  every i in 0..lines.size {
    every j in 0..i { are_apart(lines[j].range, lines[i].range) }
  }
}

// `new` is the same user's. If `current` is in use, it's as large, and has each id that's in use.
pub spec fn stands_in_for(new: Entry, current: Entry, in_use: [Id]) -> Bool {
  new.user == current.user and every id in in_use {
    if has_id(current.range, id) {
      has_id(new.range, id) and new.range.count >= current.range.count
    }
  }
}

// Only a retired user's range may go with nothing in its place, and only if it's idle.
spec fn may_go(current: Entry, in_use: [Id], retired: Set<Text>) -> Bool {
  retired.has(current.user) and every id in in_use { not has_id(current.range, id) }
}

pub spec fn protects_use(
  before: [Entry],
  after: [Entry],
  in_use: [Id],
  retired: Set<Text>,
) -> Bool {
  every current in before {
    may_go(current, in_use, retired) or any new in after { stands_in_for(new, current, in_use) }
  }
}

// The harm that those two rules prevent: a container's id never passes to another user.
pub proof fn owned_ids_keep_their_user(
  before: [Entry],
  after: [Entry],
  in_use: [Id],
  retired: Set<Text>,
) {
  require none_overlap(after), protects_use(before, after, in_use, retired)
  claim every id in in_use {
    every current in before {
      every new in after {
        if has_id(current.range, id) and has_id(new.range, id) { new.user == current.user }
      }
    }
  }
}

spec fn takes_over(new: Entry, current: Entry, in_use: [Id]) -> Bool {
  any id in in_use { has_id(current.range, id) and has_id(new.range, id) }
}

spec fn is_taken_over(id: Int, new: Entry, before: [Entry], in_use: [Id]) -> Bool {
  any current in before {
    has_id(current.range, id) and takes_over(new, current, in_use)
  }
}

// A range that takes over several in use has as many ids as they have between them.
pub spec fn none_shrinks(before: [Entry], after: [Entry], in_use: [Id]) -> Bool {
  every new in after {
    range_list(0, id_limit).count(id => is_taken_over(id, new, before, in_use)) <= new.range.count
  }
}

pub spec fn none_retired(lines: [Entry], retired: Set<Text>) -> Bool {
  every entry in lines { not retired.has(entry.user) }
}

// `before` and `after` are the entries of the host's file and of `file`.
pub fn is_safe_on_host(
  host: Host,
  file: Str,
  before: [Entry],
  after: [Entry],
  retired: Set<Text> = Set(),
) -> Bool {
  claim if result {
    none_overlap(after) and protects_use(before, after, host.in_use, retired)
  }

  claim if result { none_retired(after, retired) }
  claim if result { none_shrinks(before, after, host.in_use) }
  claim if result { other_lines(file) == other_lines(host.file) }

  has_no_overlap(after)
    and keeps_use(before, after, host.in_use, retired)
    and not after.any(entry => retired.has(entry.user))
    and other_lines(file) == other_lines(host.file)
}

pub fn has_no_overlap(lines: [Entry]) -> Bool {
  claim result == none_overlap(lines)

  var sorted = lines.map(entry => entry.range)
  sorted.sort_by_int(range => range.start)
  var end = 0
  for index, range in sorted {
    invariant end == if index == 0 { 0 } else { sorted[index - 1].start + sorted[index - 1].count }
    invariant every i in 0..index {
      every j in 0..i { are_apart(sorted[j], sorted[i]) }
    }

    if range.start < end { return false }
    end = range.end()
  }

  true
}

fn keeps_use(before: [Entry], after: [Entry], in_use: [Id], retired: Set<Text>) -> Bool {
  require in_use.is_sorted()
  proved require none_overlap(after)
  claim if result { protects_use(before, after, in_use, retired) }
  claim if result { none_shrinks(before, after, in_use) }

  // These two only say where to look.
  var by_start = List.filled_by(after.size, index => index), by_user = Map<Str, Int>()
  by_start.sort_by_int(index => after[index].range.start)
  for index, entry in after { by_user[entry.user] = index }

  var taken_over = List.filled(after.size, List<Range>())  // By each new range.
  for done, current in before {
    invariant every it in before[..done] {
      every at, new in after {
        if takes_over(new, it, in_use) { taken_over[at].has(it.range) }
      }
    }

    used = current.range.select(in_use)
    if used.is_empty() and retired.has(current.user) { continue }
    found = match used.first() {
      some(id) => by_start.get(by_start.partition_point(at => after[at].range.end() <= id))
      none => by_user.get(current.user)
    }

    index = found else return false
    new = after.get(index) else return false
    if new.user != current.user { return false }
    if not used.is_empty() {
      covers = new.range.start <= used[0] and used[used.size - 1] < new.range.end()
      if not covers or new.range.count < current.range.count { return false }
      taken_over[index].push(current.range)
    }
  }

  for index, new in after {
    ids = IdSet.of(taken_over[index])
    if ids.size() > new.range.count { return false }
    prove every id in 0..id_limit {
      if is_taken_over(id, new, before, in_use) { ids.has(id) }
    }
  }

  true
}

// If one host that mounts a user's home gives them a range, so does every other.
pub spec fn homes_agree(fleet: Fleet, after: [List<Entry>]) -> Bool {
  after.size == fleet.hosts.size and every i in 0..after.size {
    every entry in after[i] {
      every j in 0..after.size {
        if mounts_home(fleet, i, entry.user) and mounts_home(fleet, j, entry.user) {
          after[j].has(entry)
        }
      }
    }
  }
}

pub spec fn mounts_home(fleet: Fleet, host: Int, user: Str) -> Bool {
  0 <= host < fleet.hosts.size
    and fleet.homes.get(user) is some(volume)
    and fleet.hosts[host].volumes.has(volume)
}

// `after` has each host's entries.
pub fn is_same_where_shared(fleet: Fleet, after: [List<Entry>]) -> Bool {
  require after.size == fleet.hosts.size
  claim if result { homes_agree(fleet, after) }

  granted = granted_by_volume(fleet, after)
  for index, host in fleet.hosts {
    if not grants_all(host, after[index], granted) { return false }
  }

  true
}

// The entries that users have on hosts that mount their homes, by the volume that holds the home.
pub fn granted_by_volume(fleet: Fleet, files: [List<Entry>]) -> Map<Text, Set<Entry>> {
  require files.size == fleet.hosts.size
  claim every i in 0..files.size { is_recorded(fleet, i, files[i], result) }
  claim are_all_given(fleet, files, result)

  var granted = Map<Text, Set<Entry>>()
  for index, host in fleet.hosts {
    invariant every i in 0..index { is_recorded(fleet, i, files[i], granted) }
    invariant are_all_given(fleet, files, granted)

    for done, entry in files[index] {
      invariant every i in 0..index { is_recorded(fleet, i, files[i], granted) }
      invariant is_recorded(fleet, index, files[index][..done], granted)
      invariant are_all_given(fleet, files, granted)

      if fleet.homes.get(entry.user) is some(volume) and host.volumes.has(volume) {
        granted.get_or_insert(volume, Set()).add(entry)
      }
    }
  }

  granted
}

spec fn are_all_given(fleet: Fleet, files: [List<Entry>], granted: Map<Text, Set<Entry>>) -> Bool {
  every volume, set in granted {
    not set.is_empty() and every entry in set {
      fleet.homes.get(entry.user) == volume
        and any i in 0..files.size { mounts_home(fleet, i, entry.user) and files[i].has(entry) }
    }
  }
}

spec fn is_recorded(
  fleet: Fleet,
  host: Int,
  lines: [Entry],
  granted: Map<Text, Set<Entry>>,
) -> Bool {
  every entry in lines {
    if mounts_home(fleet, host, entry.user) and fleet.homes.get(entry.user) is some(volume) {
      granted.get(volume) is some(set) and set.has(entry)
    }
  }
}

spec fn has_all_granted(host: Host, lines: [Entry], granted: Map<Text, Set<Entry>>) -> Bool {
  every volume in host.volumes {
    if granted.get(volume) is some(set) {
      every entry in set { lines.has(entry) }
    }
  }
}

pub fn grants_all(host: Host, lines: [Entry], granted: Map<Text, Set<Entry>>) -> Bool {
  claim result == has_all_granted(host, lines, granted)

  own = Set.of(lines)
  for volume in host.volumes {
    if granted.get(volume) is some(set) and not own.has_all(set) { return false }
  }

  true
}
