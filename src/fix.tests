// The models here go id by id, from the words of SPEC.md and NOTES.md.
import random
import ./conflicts
import ./doubt { Doubt }
import ./fleet { Host }
import ./obstacles { Obstacle }
import ./patch { Change }
import ./ranges { Range }
import ./samples {
  any_fleet, crowded_fleet, fleet_of, host, ids_of, linked_with, login_fleet, packed_fleet, peers,
  ragged_fleet, users,
}

fn files_after(take hosts: List<Host>, retired: [Text] = []) -> List<Text> {
  propose(fleet_of(hosts), 10, Set.of(retired)).patches.map(it => it?.text else "left out")
}

test "a rebuilt host gets its shared users back" {
  expect files_after([]) == []
  expect files_after([host("a", "ann:10:10 di:20:10"), host("b", "oops")])
    == ["ann:10:10\ndi:20:10\n", "oops\nann:10:10\n"]
}

test "a refusal leaves out the hosts that homes link to it, and no others" {
  expect files_after([
    host("stuck", "ann:10:10 di:15:10", [17]),
    host("apart", "di:10:10 ed:10:10", volumes: []),
    host("far", "cy:30:10", volumes: ["lab"]),
    host("near", "", volumes: ["nfs", "lab"]),
  ]) == ["left out", "di:10:10\ned:20:10\n", "left out", "left out"]
}

fn may_have(fleet: Fleet, on: Host, user: Str, id: Int, first_free: Int) -> Bool {
  if ids_of(on.file, user).has(id) { return true }
  if id < first_free { return false }
  if not on.in_use.any(it => it == id) { return true }
  is_stray = not users.any(it => ids_of(on.file, it).has(id))
  is_stray and peers(fleet, on, user).any(peer => ids_of(peer.file, user).has(id))
}

test "a fix ends every conflict, harms no container, and is stable" (seed: u64) {
  var rng = random.new(seed)
  expect_good_fix(crowded_fleet(edit rng), Id(each(0, 10, 25)))
}

test "a fix is safe and stable for users with several lines, at either end of the ids" (seed: u64) {
  var rng = random.new(seed)
  lowest = each(0, ranges.id_limit - 120)
  expect_good_fix(ragged_fleet(edit rng, lowest), Id(lowest + rng.below(3) * 20))
}

// The ids that the user has a line of their own for, below `first_free`.
fn logins_of(file: Str, user: Str, first_free: Int) -> List<Int> {
  ids_of(file, user).filter(id => id < first_free and lines_of(file).has("{user}:{id}:1")).keys()
}

test "a fix is safe and stable where many lines are for a login id" (seed: u64) {
  var rng = random.new(seed)
  for _ in 0..10 {
    expect_good_fix(login_fleet(edit rng), Id([10, 20, 50][rng.below(3)]))
  }
}

// Makes the changes as someone would by hand.
fn lines_after(file: Str, changes: [Change]) -> List<Text> {
  var lines = List<Text>()
  for index, line in lines_of(file) {
    if changes.first_where(it => it.line == index + 1) is some(change) {
      expect change.from is some(from) and line == "{change.user}:{from.start}:{from.count}"
      if change.to is some(to) { lines.push("{change.user}:{to.start}:{to.count}") }
    } else {
      lines.push(line)
    }
  }

  for change in changes.filter(it => it.line is none) {
    to = change.to else panic("a line that's added has a range")
    lines.push("{change.user}:{to.start}:{to.count}")
  }

  lines
}

fn lines_of(file: Str) -> List<Text> {
  if file.is_empty() { [] } else { file.trim_suffix("\n").split('\n').map(line => Text(line)) }
}

fn expect_good_fix(before: Fleet, first_free: Id) {
  fix = propose(before, first_free)
  expect fix.refusals.is_empty() == fix.patches.all(it => it is not none)

  var after = fleet_of([])
  for index, old_host in before.hosts {
    Patch { text, changes } = fix.patches[index] else continue
    expect lines_of(text) == lines_after(old_host.file, changes)
    after.hosts.push(Host { ..old_host, file: text })
    for user in users {
      (had, has) = (ids_of(old_host.file, user), ids_of(text, user))
      expect old_host.in_use.all(id => has.has(id) or not had.has(id))
      expect logins_of(old_host.file, user, first_free).all(id => has.has(id))
      expect has.is_empty()
        == peers(before, old_host, user).all(it => ids_of(it.file, user).is_empty())
      expect has.all(id => may_have(before, old_host, user, id, first_free))
      busy = entries(old_host.file)
        .filter(it => it.user == user and not it.range.select(old_host.in_use).is_empty())
      expect has.size >= ids_of(busy.map(it => it.line().text).join("\n"), user).size
    }
  }

  expect conflicts.find(after).all(it => it.kind is :malformed)
  expect propose(after, first_free).patches.all(it => it?.changes == [])
}

// A user's range in use or login id, with every range that would do in its place.
data Demand { user: Text, hosts: List<Text>, options: List<Range> }

fn demand_of(fleet: Fleet, user: Str, hosts: [Host], first_free: Int) -> Demand? {
  var owned = List<Int>(), size = 0
  for on in hosts {
    ids = ids_of(on.file, user)
    for id in on.in_use.filter(id => ids.has(id)) {
      owned.push(id)
      size = max(size, ids.size)
    }
  }

  (low, high) = (try owned.min(), try owned.max())
  count = max(size, high - low + 1)
  var options = List<Range>()
  for start in max(high + 1 - count, 0)..=low {
    ids = List.filled_by(count, offset => start + offset)
    if hosts.all(on => ids.all(id => may_have(fleet, on, user, id, first_free))) {
      options.push(Range { start, count })
    }
  }

  Demand { user, hosts: hosts.map(on => on.name), options }
}

fn login_demands(fleet: Fleet, user: Str, hosts: [Host], first_free: Int) -> List<Demand> {
  hosts.flat_map(on => logins_of(on.file, user, first_free)).map(id => {
    is_allowed = hosts.all(on => may_have(fleet, on, user, id, first_free))
    options: List<Range> = if is_allowed { [Range { start: id, count: 1 }] } else { [] }
    Demand { user, hosts: hosts.map(on => on.name), options }
  })
}

fn can_meet(demands: [Demand], chosen: [Range]) -> Bool {
  next = demands.get(chosen.size) else return true
  next.options.any(option => {
    for index, other in chosen {
      if other.overlaps(option)
          and demands[index].user != next.user
          and demands[index].hosts.any(name => next.hosts.has(name)) {
        return false
      }
    }

    can_meet(demands, chosen + [option])
  })
}

fn with_first_lines(take fleet: Fleet) -> Fleet {
  for edit on in fleet.hosts {
    var seen = Set<Text>()
    on.file = entries(on.file).filter(it => seen.add(it.user)).map(it => it.line().text).join("\n")
  }

  fleet
}

fn expect_refusal_only_if_needed(fleet: Fleet, first_free: Id) {
  var demands = List<Demand>(), for_logins = List<Demand>()
  for on in fleet.hosts {
    for user in users {
      hosts = peers(fleet, on, user)
      if hosts[0].name != on.name { continue }
      if demand_of(fleet, user, hosts, first_free) is some(demand) { demands.push(demand) }
      for_logins.append(login_demands(fleet, user, hosts, first_free))
    }
  }

  refusals = propose(fleet, first_free).refusals
  expect refusals.is_empty() == can_meet(for_logins + demands, [])

  // If the containers alone would have fitted, each reason names a login id.
  if can_meet(demands, []) {
    for refusal in refusals {
      id = match refusal.obstacle {
        :login_missing(it) => it
        :login_shared(it) | :login_in_the_way(it) => it.id
        else => panic("something else is blamed")
      }

      expect fleet.hosts.any(on => users.any(user => logins_of(on.file, user, first_free).has(id)))
    }
  }
}

test "with one line for each user, a fix is refused only if a full search finds none" (seed: u64) {
  var rng = random.new(seed)
  expect_refusal_only_if_needed(with_first_lines(crowded_fleet(edit rng)), Id(each(10, 25, 70)))
}

test "with many login ids, a fix is refused only if a full search finds none" (seed: u64) {
  var rng = random.new(seed)
  for _ in 0..10 {
    var fleet = login_fleet(edit rng)
    first_free = Id([10, 20, 50][rng.below(3)])
    expect_refusal_only_if_needed(with_first_lines(fleet), first_free)

    // With no containers, the search covers users with several lines too.
    for edit on in fleet.hosts { on.in_use = [] }
    expect_refusal_only_if_needed(fleet, first_free)
  }
}

test "a longer range gives way to a login id, by moving or by sliding" {
  shared = host("b", "bo:5:10")
  expect files_after([host("a", "di:7:1 bo:5:10"), shared]) == ["di:7:1\nbo:15:10\n", "bo:15:10\n"]
  expect files_after([host("a", "di:7:1 bo:5:10", [12]), shared])
    == ["di:7:1\nbo:8:10\n", "bo:8:10\n"]
}

test "a login id stays in its user's longer range, and gets a line if that moves" {
  expect files_after([host("a", "ann:7:1 ann:5:10")]) == ["ann:5:10\n"]
  expect files_after([host("a", "ann:7:1"), host("b", "ann:5:10"), host("c", "ann:5:10")])
    == List.filled(3, Text("ann:7:1\nann:15:10\n"))
}

test "a single id from the first free one on is no login id" {
  expect files_after([host("a", "di:10:1 ed:10:1")]) == ["di:10:1\ned:11:1\n"]
  expect files_after([host("a", "di:9:1 ed:9:1")]) == ["left out"]
}

// Each refusal's user, and the login id that's in their way.
fn in_the_way_on(on: Host) -> List<Text> {
  propose(fleet_of([on]), 10).refusals.map(refusal => {
    :login_in_the_way(it) = refusal.obstacle else panic("something else is blamed")
    "{refusal.block.user} {it.id}"
  })
}

test "a login id is named if it leaves a range no room, even by way of another" {
  expect in_the_way_on(host("a", "di:2:1 ed:0:4 ann:8:1 bo:6:10", [3, 12])) == ["ed 2"]
  expect in_the_way_on(host("a", "ann:8:1 bo:6:10 cy:16:10", [12, 16])) == ["bo 8"]
  expect in_the_way_on(host("a", "ann:8:1 bo:0:5 cy:5:4 cy:2:3", [0, 5])) == ["cy 8"]
}

test "a range below the first free id stays, when one host's copy of it is longer" {
  in_use = Id(each(3, 99))
  (good, longer) = (host("a", "ann:2:4", [in_use]), host("c", "ann:2:6"))
  expect files_after([good, good, longer]) == ["ann:2:4\n", "ann:2:4\n", "ann:2:4\n"]
}

// Draws a file with this many of Ann's ranges, which are apart and often touch.
fn lines_of_ann(edit rng: random.Rng, count: Int) -> Text {
  var lines = "", start = 10
  for _ in 0..count {
    start += [0, 0, 2, 20][rng.below(4)]
    size = [5, 10, 20][rng.below(3)]
    lines.add("ann:{start}:{size} ")
    start += size
  }

  lines
}

test "an idle user keeps what most hosts agree on, unless it has a reserved id" (seed: u64) {
  var rng = random.new(seed)
  first_free = Id(each(10, 25, 200))
  usual = host("usual", lines_of_ann(edit rng, 1 + rng.below(3)))
  var hosts = List.filled(3, usual)
  for _ in 0..1 + rng.below(2) {
    hosts.push(host("drifted", lines_of_ann(edit rng, rng.below(5))))
  }

  rng.shuffle(edit hosts)

  fleet = fleet_of(hosts)
  fix = propose(fleet, first_free)
  for entry in entries(usual.file) {
    ids = ids_of(entry.line().text, "ann")
    if hosts.all(on => ids.all(id => may_have(fleet, on, "ann", id, first_free))) {
      expect fix.patches.all(it => entries_in(it).has(entry))
    }
  }
}

test "one host's edits don't cost a user a range that all the others agree on" {
  (two, one) = (host("b", "ann:10:10 ann:20:10"), host("b", "ann:10:10"))
  expect files_after([host("a", "ann:10:20 ann:90:1"), two, two])
    == List.filled(3, Text("ann:10:10\nann:20:10\n"))
  expect files_after([host("a", "ann:10:4 ann:14:6"), one, one])
    == List.filled(3, Text("ann:10:10\n"))
}

test "a user's own ranges don't block them, when one host has two of them as one" {
  expect files_after([
    host("a", "ann:10:10 ann:20:10", [11, 21]),
    host("b", "ann:10:10 ann:20:10"),
    host("c", "ann:10:20", [11]),
  ]) == List.filled(3, Text("ann:10:20\n"))
}

test "joining two of a user's ranges leaves a third alone, whether it's in use or not" {
  three = "ann:10:10 ann:20:10 ann:90:10"
  expect files_after([
    host("a", "{three} di:50:10", [11, 21, 51, Id(each(5, 91))]),
    host("b", three),
    host("c", "ann:10:20 ann:90:10", [11, 22]),
  ]) == ["ann:10:20\nann:90:10\ndi:50:10\n", "ann:10:20\nann:90:10\n", "ann:10:20\nann:90:10\n"]
}

test "a user with several lines keeps distant ranges in use apart" {
  expect files_after([
    host("a", "ann:10:10 ann:30:10 di:50:10", [11, 51]),
    host("b", "ann:70:10", [71]),
  ]) == ["ann:10:10\nann:30:10\ndi:50:10\nann:70:10\n", "ann:70:10\nann:10:10\nann:30:10\n"]
}

// Puts one range in place of any two that share an id, until none do.
fn joined(all: [Range]) -> List<Range> {
  var apart = List<Range>()
  for range in all {
    touched = apart.filter(it => it.overlaps(range)) + [range]
    apart.retain(it => not it.overlaps(range))
    apart.push(ranges.span(touched) else panic("it has the range itself"))
  }

  apart
}

fn ranges_of(file: Str, user: Str) -> List<Range> {
  joined(entries(file).filter(it => it.user == user).map(it => it.range))
}

fn is_in_use(on: Host, range: Range) -> Bool {
  on.in_use.any(id => range.start <= id < range.end())
}

// What the host would have to give the user, for each of their ranges in use to stay whole.
fn where_they_run(fleet: Fleet, on: Host, user: Str) -> List<Range> {
  hosts = peers(fleet, on, user)
  busy = hosts.flat_map(it => ranges_of(it.file, user).filter(range => is_in_use(it, range)))
  if hosts.any(it => ranges_of(it.file, user).size > 1) { return joined(busy) }
  [ranges.span(busy) else return []]
}

fn can_all_stay(fleet: Fleet, first_free: Id) -> Bool {
  for on in fleet.hosts {
    var taken = Set<Int>()
    for user in users {
      var ids = Set.of(peers(fleet, on, user).flat_map(it => logins_of(it.file, user, first_free)))
      for range in where_they_run(fleet, on, user) {
        for id in range.start..range.end() { ids.add(id) }
      }

      for id in ids {
        if not taken.add(id) or not may_have(fleet, on, user, id, first_free) { return false }
      }
    }
  }

  true
}

// Draws hosts that give Ann a few ranges each, and often agree on the last. Di has one of her own.
fn fleet_of_ann(edit rng: random.Rng) -> Fleet {
  last = ["", "ann:150:10 ", "ann:150:10 di:140:5"][rng.below(3)]
  fleet_of(List.filled_by(2 + rng.below(2), index => {
    on = host("h{index}", lines_of_ann(edit rng, 1 + rng.below(3)) + last)
    var in_use = List<Id>()
    for entry in entries(on.file) {
      for _ in 0..rng.below(3) {
        in_use.push(entry.range.start + rng.below(entry.range.count))
      }
    }

    Host { ..on, in_use: in_use.sorted() }
  }))
}

test "nobody is blocked if the ranges in use and the login ids can stay where they are" (
  seed: u64,
) {
  var rng = random.new(seed)
  fleet = if each(false, true) { ragged_fleet(edit rng, 0) } else { fleet_of_ann(edit rng) }
  first_free = Id([0, 10, 200][rng.below(3)])
  if can_all_stay(fleet, first_free) {
    expect propose(without_doubt(fleet), first_free).refusals.is_empty()
    expect propose(fleet, first_free).refusals.all(it => it.obstacle is :in_doubt(_, _))
  }
}

test "if the ranges in use can all stay, one changes only if its user's hosts disagree" (
  seed: u64,
) {
  var rng = random.new(seed)
  for _ in 0..10 {
    fleet = if rng.below(2) == 0 { crowded_fleet(edit rng) } else { packed_fleet(edit rng) }
    if not can_all_stay(fleet, 10) { continue }
    fix = propose(without_doubt(fleet), 10)
    for index, on in fleet.hosts {
      for user in users {
        own = ranges_of(on.file, user)
        if peers(fleet, on, user).any(it => ranges_of(it.file, user) != own) { continue }
        for range in own.filter(range => is_in_use(on, range)) {
          expect entries_in(fix.patches[index]).has(Entry { user, range })
        }
      }
    }
  }
}

test "a range that's the same on every host isn't joined to its user's others" (seed: u64) {
  var rng = random.new(seed)
  fleet = fleet_of_ann(edit rng)
  expect_good_fix(fleet, 10)

  grants = fleet.hosts.map(on => ranges_of(on.file, "ann"))
  all = grants.flat_map(own => own)
  settled = grants[0].count(range => {
    grants.all(own => own.has(range)) and all.all(it => it == range or not it.overlaps(range))
  })

  has_others = all.size > settled * grants.size
  for patch in propose(fleet, 10).patches {
    text = patch?.text else continue
    expect ranges_of(text, "ann").size >= settled + if has_others { 1 } else { 0 }
  }
}

test "an idle copy with a mistyped count doesn't move the ranges in use" {
  others = "cy:90:10 bo:110:10"
  mended = Text("ann:100:10\ncy:90:10\nbo:110:10\n")
  expect files_after([
    host("a", "ann:100:10 {others}", [101, 111]),
    host("b", "ann:100:80 {others}"),
  ]) == [mended, mended]
}

// What Ann is blamed for, when one host has 1,002 login ids of hers that 1,000 give her in one
// range.
fn obstacles_to_many_logins(other_line: Str) -> List<Obstacle> {
  logins = List.filled_by(1_002, id => "ann:{id}:1").join(" ")
  hosts =
    List.filled(1_000, host("b", "ann:0:2000")) + [host("a", "ann:0:2000 {logins} {other_line}")]
  propose(fleet_of(hosts), 2_000).refusals.map(it => it.obstacle)
}

test "login ids count toward the limit on lines, and the first does if its user is alone" {
  expect obstacles_to_many_logins("di:5000:10") == [:too_many_lines(1_001_000)]
  expect obstacles_to_many_logins("") == [:too_many_lines(1_002_000)]
}

// The samples' malformed lines are all those that name a user and aren't an entry.
fn is_garbled(line: Str) -> Bool { line.contains(":") and entries(line).is_empty() }

// Makes a comment of each malformed line, so that no file is in doubt.
fn without_doubt(take fleet: Fleet) -> Fleet {
  for edit on in fleet.hosts {
    on.file =
      on.file.split('\n').map(it => if is_garbled(it) { "#{it}" } else { Text(it) }).join("\n")
  }

  fleet
}

// The file's first malformed line and the lowest id outside its ranges, if it has both.
fn doubt_about(on: Host) -> (Int, Int)? {
  strays = on.in_use.filter(id => not users.any(user => ids_of(on.file, user).has(id)))
  (1 + try lines_of(on.file).find_where(line => is_garbled(line)), try strays.min())
}

test "a malformed line holds back just the fixes that would change a file in doubt" (seed: u64) {
  var rng = random.new(seed)
  fleet = if each(false, true) { ragged_fleet(edit rng, 0) } else { crowded_fleet(edit rng) }
  (fix, otherwise) = (propose(fleet, 10), propose(without_doubt(fleet), 10))

  var held = List<Int>()
  for index, on in fleet.hosts {
    would_change = otherwise.patches[index] is some(it) and not it.changes.is_empty()
    if would_change and doubt_about(on) is not none { held.push(index) }
  }

  for index, proposed in fix.patches {
    is_left_out = linked_with(fleet, index).any(it => held.has(it))
    expect proposed?.changes == if is_left_out { none } else { otherwise.patches[index]?.changes }
  }

  expect fix.refusals.size == otherwise.refusals.size + held.size
  expect otherwise.refusals.all(it => fix.refusals.has(it))
  for index in held {
    expect fix.refusals.any(refusal => {
      refusal.obstacle is :in_doubt(at, Doubt { line, id })
        and at == index
        and doubt_about(fleet.hosts[index]) == (line, id)
        and refusal.block.hosts.has(at)
        and (otherwise.patches[index]?.changes else []).any(it => it.user == refusal.block.user)
    })
  }
}

test "a retired user's lines go, and their malformed ones stay" {
  file = "bo:10:10 bo:oops di:15:10 bo:40:5"
  expect files_after([host("a", file), host("b", ""), host("c", "bo:1:1", volumes: [])], ["bo"])
    == ["bo:oops\ndi:15:10\n", "", ""]
}

test "a retired user's container leaves out the hosts that mount their home, and no others" {
  hosts: List<Host> = [
    host("a", "bo:10:10 bo:40:5", [12, 41]),
    host("b", each("", "bo:10:10")),
    host("c", "bo:10:10", volumes: []),
  ]

  expect files_after(hosts, ["bo"]) == ["left out", "left out", ""]
  expect propose(fleet_of(hosts), 10, Set.of([Text("bo")])).refusals.map(it => it.obstacle)
    == [:still_owned(12)]
}

test "a retired user's line that has to stay leaves out the others that mount their home" {
  (stuck, in_doubt) = ("di:10:10 ed:10:10", "di:20:10 ed:20:10 oops")
  (own, other) = (each(stuck, in_doubt), host("b", "bo:50:10"))
  expect files_after([host("a", "{own} bo:50:10", [12]), other], ["bo"]) == ["left out", "left out"]
  expect files_after([host("a", own, [12]), other], ["bo"]) == ["left out", ""]
}

test "a retired user's line that has to stay can make another retired user's stay too" {
  expect files_after(
    [
      host("far", "cy:30:10", volumes: ["lab"]),
      host("near", "cy:30:10", volumes: ["nfs", "lab"]),
      host("stuck", "bo:50:10 di:10:10 ed:10:10", [12]),
    ],
    ["bo", "cy"],
  ) == ["left out", "left out", "left out"]
}

fn blocked_users(take hosts: List<Host>, retired: [Text]) -> List<Text> {
  propose(fleet_of(hosts), 10, Set.of(retired)).refusals.map(it => it.block.user)
}

test "refusals go from placing to retiring to doubt, and those for doubt go by linked hosts" {
  expect blocked_users(
    [
      host("retiring_in_doubt", "di:10:10 gone:20:10 oops", [99], []),
      host("in_doubt", "di:10:10 moved:10:10 oops", [99], []),
      host("retiring", "busy:10:10", [12], []),
      host("stuck", "first:10:10 second:10:10", [12], []),
    ],
    ["gone", "busy"],
  ) == ["first", "busy", "gone", "moved"]
}

test "where a retired user's line leaves a host out, a full file is named but one in doubt isn't" {
  stuck = host("stuck", "bo:50:10 di:10:10 ed:10:10", [12])
  in_doubt = host("in_doubt", "bo:50:10 oops", [99])
  expect blocked_users([stuck, in_doubt], ["bo"]) == ["di"]

  full = Host { ..host("full", "", volumes: ["nfs", "lab"]), file: "#\n".repeat(100_000) }
  other = host("other", "cy:30:10", volumes: ["lab"])
  expect blocked_users([stuck, full, other], ["bo"]) == ["di", "cy"]
}

test "a range that moves keeps clear of no host that only a retired user links it to" {
  expect files_after(
    [host("a", "di:10:10 ed:10:10 bo:20:10"), host("b", "bo:20:10 di:90:10")],
    ["bo"],
  ) == ["di:10:10\ned:20:10\n", "di:90:10\n"]
}

// The fleet once these users' lines have been deleted by hand.
fn without_lines(take fleet: Fleet, retired: [Text]) -> Fleet {
  for edit on in fleet.hosts {
    on.file = on.file.split('\n')
      .filter(line => is_garbled(line) or not retired.any(user => line.starts_with("{user}:")))
      .join("\n")
  }

  fleet
}

fn is_running(on: Host, user: Str) -> Bool { on.in_use.any(id => ids_of(on.file, user).has(id)) }

// The hosts that retiring has to leave out. `otherwise` is the fix with the lines already gone, and
// no file in doubt.
fn left_out_by(fleet: Fleet, retired: [Text], otherwise: Fix) -> Set<Int> {
  var found = Set<Int>()
  for index, on in fleet.hosts {
    would_change = otherwise.patches[index]?.changes != []
      or retired.any(user => not ids_of(on.file, user).is_empty())
    if otherwise.patches[index] is none
        or retired.any(user => is_running(on, user))
        or (would_change and doubt_about(on) is not none) {
      found.add(index)
    }
  }

  gone = without_lines(fleet, retired)
  for _ in fleet.hosts {
    for index in found.keys() {
      found.add_all(linked_with(gone, index))
      on = fleet.hosts[index]
      sharers = retired
        .filter(user => not ids_of(on.file, user).is_empty())
        .flat_map(user => peers(fleet, on, user))
      for at, other in fleet.hosts {
        if sharers.any(it => it.name == other.name) { found.add(at) }
      }
    }
  }

  found
}

test "retiring gives the fix that there'd be with the lines gone, unless a rule holds it back" (
  seed: u64,
) {
  var rng = random.new(seed)
  for _ in 0..5 {
    (fleet, retired) = (any_fleet(edit rng), users.filter(_ => rng.below(3) == 0))
    fix = propose(fleet, 10, Set.of(retired))
    otherwise = propose(without_doubt(without_lines(fleet, retired)), 10)
    expect fix.left_out() == left_out_by(fleet, retired, otherwise)

    for index, on in fleet.hosts {
      for user in retired.filter(user => is_running(on, user)) {
        expect fix.refusals.count(it => {
          it.block.user == user and (it.block.pin?.running_on else []).any(at => at == index)
        }) == 1
      }

      Patch { text, changes } = fix.patches[index] else continue
      expect entries(text) == entries_in(otherwise.patches[index])
      expect lines_of(text) == lines_after(on.file, changes)
    }
  }
}

test "once it's pushed, no container has lost an id, and no later fix gives a retired range back" (
  seed: u64,
) {
  var rng = random.new(seed)
  (before, retired) = (any_fleet(edit rng), users.filter(_ => rng.below(2) == 0))
  fix = propose(before, 10, Set.of(retired))
  var after = copy before
  for index, edit on in after.hosts {
    if fix.patches[index] is some(it) { on.file = it.text }
  }

  later = propose(after, 10)
  for index, on in before.hosts {
    for user in users {
      (had, has) = (ids_of(on.file, user), ids_of(after.hosts[index].file, user))
      expect on.in_use.all(id => has.has(id) or not had.has(id))
      if retired.has(user) and fix.patches[index] is not none {
        expect has.is_empty() and not entries_in(later.patches[index]).any(it => it.user == user)
      }
    }
  }
}
