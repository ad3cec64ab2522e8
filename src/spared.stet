// The rules about reserved ids and login ids, and their checks. They share no code with the
// planner.
import ./fleet { Fleet }
import ./id_set { IdSet }
import ./ranges { Id, Range, has_id }
import ./safety { mounts_home }
import ./subid_file { Entry }

spec fn gives(lines: [Entry], user: Str, id: Int) -> Bool {
  any entry in lines { entry.user == user and has_id(entry.range, id) }
}

// Here and below, `before` has each host's entries as it reported them.
spec fn has_at_home(fleet: Fleet, before: [List<Entry>], user: Str, id: Int) -> Bool {
  any host in 0..before.size {
    mounts_home(fleet, host, user) and gives(before[host], user, id)
  }
}

// An id below `first_free` goes only to a user who has it on this host. One that a container owns
// goes only to a user who has it here, or else on a host that shares their home with this one.
spec fn may_have(
  fleet: Fleet,
  before: [List<Entry>],
  host: Int,
  new: Entry,
  first_free: Int,
) -> Bool {
  0 <= host < min(before.size, fleet.hosts.size)
    and (every id in 0..first_free {
      if has_id(new.range, id) { gives(before[host], new.user, id) }
    })
    and every id in fleet.hosts[host].in_use {
      if has_id(new.range, id) and not gives(before[host], new.user, id) {
        mounts_home(fleet, host, new.user) and has_at_home(fleet, before, new.user, id)
      }
    }
}

pub spec fn spares_reserved(
  fleet: Fleet,
  before: [List<Entry>],
  after: [List<Entry>],
  first_free: Int,
) -> Bool {
  every host, lines in after {
    every new in lines { may_have(fleet, before, host, new, first_free) }
  }
}

// A line for a single id below `first_free` names a login id, and its user goes on having that id.
pub spec fn keeps_logins(
  before: [Entry],
  after: [Entry],
  first_free: Int,
  retired: Set<Text>,
) -> Bool {
  every line in before {
    if line.range.count == 1 and line.range.start < first_free and not retired.has(line.user) {
      gives(after, line.user, line.range.start)
    }
  }
}

pub fn gives_no_reserved_id(
  fleet: Fleet,
  before: [List<Entry>],
  after: [List<Entry>],
  first_free: Id,
) -> Bool {
  require before.size == fleet.hosts.size, after.size == fleet.hosts.size
  claim if result { spares_reserved(fleet, before, after, first_free) }

  at_home = ids_at_home(fleet, before)
  for index, host in fleet.hosts {
    invariant every i in 0..index {
      every new in after[i] { may_have(fleet, before, i, new, first_free) }
    }

    at_stake = with_reserved_ids(after[index], host.in_use, first_free)
    users = Set.of(at_stake.map(new => new.user))
    here = ids_by_user(before[index].filter(entry => users.has(entry.user)))
    prove every user: Text {
      every id: Int {
        if holds(here, user, id) { gives(before[index], user, id) }
      }
    }

    for done, new in at_stake {
      invariant every it in at_stake[..done] { may_have(fleet, before, index, it, first_free) }

      if not has_low_ids(here, new, first_free) { return false }
      is_home = fleet.is_home_on(host, new.user)
      if not has_owned_ids(here, at_home, is_home, new, host.in_use) { return false }
    }
  }

  true
}

pub fn takes_no_login(before: [Entry], after: [Entry], first_free: Id, retired: Set<Text>) -> Bool {
  claim if result { keeps_logins(before, after, first_free, retired) }

  low = ids_by_user(after.filter(new => new.range.start < first_free))
  before.all(line => {
    line.range.count > 1
      or line.range.start >= first_free
      or retired.has(line.user)
      or holds_all(low, line.user, line.range.start, line.range.end())
  })
}

// The entries that have a low id, or one that's in use. Most have neither.
fn with_reserved_ids(lines: [Entry], in_use: [Id], first_free: Id) -> List<Entry> {
  proved require in_use.is_sorted()
  claim every new in lines {
    result.has(new)
      or (new.range.start >= first_free and every id in in_use { not has_id(new.range, id) })
  }

  lines.filter(new => new.range.start < first_free or not new.range.select(in_use).is_empty())
}

spec fn holds(by_user: Map<Text, IdSet>, user: Str, id: Int) -> Bool {
  by_user.get(user) is some(ids) and ids.has(id)
}

fn holds_all(by_user: Map<Text, IdSet>, user: Str, start: Int, end: Int) -> Bool {
  claim if result {
    every id in start..end { holds(by_user, user, id) }
  }

  start >= end or (by_user.get(user) is some(ids) and ids.has_all(start, end))
}

fn has_low_ids(here: Map<Text, IdSet>, new: Entry, first_free: Id) -> Bool {
  claim if result {
    every id in 0..first_free {
      if has_id(new.range, id) { holds(here, new.user, id) }
    }
  }

  holds_all(here, new.user, new.range.start, min(new.range.end(), first_free))
}

fn has_owned_ids(
  here: Map<Text, IdSet>,
  at_home: Map<Text, IdSet>,
  is_home: Bool,
  new: Entry,
  in_use: [Id],
) -> Bool {
  proved require in_use.is_sorted()
  claim if result {
    every id in in_use {
      if has_id(new.range, id) {
        holds(here, new.user, id) or (is_home and holds(at_home, new.user, id))
      }
    }
  }

  new.range.select(in_use).all(id => {
    holds_all(here, new.user, id, id + 1) or (is_home and holds_all(at_home, new.user, id, id + 1))
  })
}

fn ids_by_user(lines: [Entry]) -> Map<Text, IdSet> {
  claim every user: Text {
    every id: Int {
      if holds(result, user, id) { gives(lines, user, id) }
    }
  }

  var found = Map<Text, List<Range>>()
  for entry in lines {
    invariant every user, own in found {
      every range in own {
        any it in lines { it.user == user and it.range == range }
      }
    }

    found.get_or_insert(entry.user, []).push(entry.range)
  }

  var sets = Map<Text, IdSet>()
  for user, own in found { sets[user] = IdSet.of(own) }
  sets
}

fn ids_at_home(fleet: Fleet, before: [List<Entry>]) -> Map<Text, IdSet> {
  require before.size == fleet.hosts.size
  claim every user: Text {
    every id: Int {
      if holds(result, user, id) { has_at_home(fleet, before, user, id) }
    }
  }

  granted = safety.granted_by_volume(fleet, before)
  ids_by_user(granted.values().flat_map(set => set.keys()))
}
