// Finds what's wrong with the files as they stand.
import json { Json }
import server/http
import ./fleet { Account, Fleet, Host }
import ./ranges { Range }
import ./subid_file { BadLine, Entry, is_malformed }

pub type Kind = malformed | overlap | mismatch | missing
pub Kind is Json

// `user` is none for a malformed line that doesn't begin with a name, and `line` is none for a
// range that's missing.
pub data Conflict { user: Text?, host: Text, kind: Kind, line: Int?, detail: Text }

pub data Filter { user: Text? = none, host: Text? = none }
pub Filter is http.Query

pub spec fn Filter.keeps_all_of(self, host: Text) -> Bool {
  @user is none and (@host is none or @host == host)
}

fn Filter.admits_host(self, host: Host) -> Bool { @host is none or @host == host.name }

// Each of the host's malformed lines is there, with its number and its text.
pub spec fn lists_bad_lines(found: [Conflict], host: Host) -> Bool {
  every index, line in host.file.parts('\n') {
    if is_malformed(line) {
      any it in found {
        it.kind is :malformed
          and it.host == host.name
          and it.line == index + 1
          and it.detail.ends_with(line)
      }
    }
  }
}

// It filters as it goes, since a fleet may have more conflicts than fit in memory.
pub fn find(fleet: Fleet, filter: Filter = Filter {}) -> List<Conflict> {
  claim every host in fleet.hosts {
    if filter.keeps_all_of(host.name) { lists_bad_lines(result, host) }
  }

  var found = List<Conflict>()
  for done, host in fleet.hosts {
    invariant every it in fleet.hosts[..done] {
      if filter.keeps_all_of(it.name) { lists_bad_lines(found, it) }
    }

    if not filter.admits_host(host) { continue }
    var own = within_host(host)
    if filter.user is not none { own.retain(it => it.user == filter.user) }
    found.append(own)
  }

  for account in shared_accounts(fleet, filter) {
    found.append(between_hosts(fleet.hosts, account, filter))
  }

  found
}

// The filter's users, if their homes are on a volume that one of its hosts mounts.
fn shared_accounts(fleet: Fleet, filter: Filter) -> List<Account> {
  var volumes = Set<Text>()
  for host in fleet.hosts {
    if filter.admits_host(host) { volumes.add_all(host.volumes) }
  }

  fleet.accounts_where((host, user) => {
    (filter.user is none or filter.user == user)
      and fleet.homes.get(user) is some(volume)
      and volumes.has(volume)
      and host.volumes.has(volume)
  })
}

data Numbered { line: Int, entry: Entry }

fn within_host(host: Host) -> List<Conflict> {
  claim lists_bad_lines(result, host)

  lines = subid_file.parse(host.file)
  var entries = List<Numbered>()
  for index, line in lines {
    if line.meaning is :entry(entry) { entries.push(Numbered { line: index + 1, entry }) }
  }

  subid_file.bad_lines(lines).map(bad => malformed(host, bad)) + overlaps(host, entries)
}

fn malformed(host: Host, bad: BadLine) -> Conflict {
  (before_colon, rest) = bad.text.cut(':')
  name = before_colon.trim()
  Conflict {
    user: if rest is not none and subid_file.is_user_name(name) { name } else { none },
    host: host.name,
    kind: :malformed,
    line: bad.number,
    detail: "{bad.fault.reason}: {bad.text}",
  }
}

// A line gets one conflict however many others it overlaps, or a thousand copies of one range
// would make a million.
fn overlaps(host: Host, take entries: List<Numbered>) -> List<Conflict> {
  entries.sort_by_int(numbered => numbered.entry.range.start)
  var found = List<Conflict>(), furthest = 0  // Of the entries so far, the one that ends last.
  for index, numbered in entries {
    range = numbered.entry.range
    if index > 0 and entries[furthest].entry.range.overlaps(range) {
      found.push(overlap(host, numbered, entries[furthest]))
    } else if entries.get(index + 1) is some(next) and next.entry.range.overlaps(range) {
      found.push(overlap(host, numbered, next))
    }

    if range.end() > entries[furthest].entry.range.end() { furthest = index }
  }

  found
}

fn overlap(host: Host, own: Numbered, other: Numbered) -> Conflict {
  Conflict {
    user: own.entry.user,
    host: host.name,
    kind: :overlap,
    line: own.line,
    detail: "{own.entry.range.text()} overlaps {other.entry.line().text} on line {other.line}",
  }
}

// What one host gives a user, and the first line that does.
data Grant { host: Size, line: Int, ranges: List<Range> }

// Blames the hosts that differ from the most common ranges, or every host if there's a tie.
fn between_hosts(hosts: [Host], account: Account, filter: Filter) -> List<Conflict> {
  grants = account.holdings.chunks_by(holding => holding.host).map(run => {
    Grant {
      host: run[0].host,
      line: run[0].line,
      ranges: run.map(holding => holding.range).sorted(),
    }
  })

  camps = grants.group_by(grant => grant.ranges).values().sorted_by(camp => -camp.size)
  usual = camps[0][0]
  is_tied = camps.size > 1 and camps[1].size == camps[0].size

  var found = List<Conflict>()
  for rank, camp in camps {
    if rank == 0 and not is_tied { continue }
    other = if rank == 0 { camps[1][0] } else { usual }
    for grant in camp {
      if not filter.admits_host(hosts[grant.host]) { continue }
      found.push(Conflict {
        user: account.user,
        host: hosts[grant.host].name,
        kind: :mismatch,
        line: grant.line,
        detail: "has {grant.text()}, but {hosts[other.host].name} has {other.text()}",
      })
    }
  }

  granting = Set.of(grants.map(grant => grant.host))
  for host in account.hosts {
    if not filter.admits_host(hosts[host]) or granting.has(host) { continue }
    found.push(Conflict {
      user: account.user,
      host: hosts[host].name,
      kind: :missing,
      line: none,
      detail: "has no range, but {hosts[usual.host].name} has {usual.text()}",
    })
  }

  found
}

const most_ranges_shown = 10

fn Grant.text(self) -> Text {
  shown = @ranges.first_items(most_ranges_shown).map(range => range.text()).join(" and ")
  hidden = @ranges.size - most_ranges_shown
  if hidden > 0 { "{shown} and {hidden} more" } else { shown }
}
