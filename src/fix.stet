// Proposes a fix for one kind of file, and says what's proved of it. The planner's choice of ranges
// isn't proved, so it goes through the proved checks in safety.stet, spared.stet and left_out.stet.
import ./fleet { Fleet }
import ./left_out { leaves_out_fairly, less_retired }
import ./patch { Patch }
import ./planner
import ./proposal { Fix, heeds_doubt, tells_of_change }
import ./ranges { Id }
import ./safety { homes_agree, mounts_home, none_overlap, none_retired, none_shrinks, protects_use }
import ./spared { keeps_logins, spares_reserved }
import ./subid_file { Entry, entries, other_lines }

// The fix takes out the ranges of the users in `retired`.
pub fn propose(fleet: Fleet, first_free: Id, retired: Set<Text> = Set()) -> Fix {
  claim result.patches.size == fleet.hosts.size
  claim every index, host in fleet.hosts {
    if result.patches[index] is some(Patch { text, .. }) {
      none_overlap(entries(text))
        and protects_use(entries(host.file), entries(text), host.in_use, retired)
        and none_shrinks(entries(host.file), entries(text), host.in_use)
        and none_retired(entries(text), retired)
        and keeps_logins(entries(host.file), entries(text), first_free, retired)
        and other_lines(text) == other_lines(host.file)
    }
  }

  // A file that has no changes isn't sent, so it has to be the one that the host has.
  claim every index, host in fleet.hosts { tells_of_change(result.patches[index], host.file) }
  claim every index, host in fleet.hosts { heeds_doubt(result.patches[index], host) }
  claim homes_agree(fleet, result.patches.map(it => entries_in(it)))
  claim spares_reserved(
    fleet,
    fleet.hosts.map(host => entries(host.file)),
    result.patches.map(it => entries_in(it)),
    first_free,
  )

  claim leaves_out_fairly(
    fleet,
    less_retired(fleet.hosts.map(host => entries(host.file)), result.left_out(), retired),
    result.left_out(),
    result.blocked(),
    retired,
  )

  // A fix can't take in just one of two hosts that share a user, whichever has the range.
  claim every i, host in fleet.hosts {
    every j in 0..fleet.hosts.size {
      every entry in entries(result.patches[i]?.text else host.file) {
        if mounts_home(fleet, i, entry.user) and mounts_home(fleet, j, entry.user) {
          (result.patches[i] is none) == (result.patches[j] is none)
            and (result.patches[i] is none or entries_in(result.patches[j]).has(entry))
        }
      }
    }
  }

  fix = planner.plan(fleet, first_free, retired)
  before = fleet.hosts.map(host => entries(host.file))
  after = fix.patches.map(it => entries_in(it))
  for index, host in fleet.hosts {
    if fix.patches[index] is some(it)
        and not safety.is_safe_on_host(host, it.text, before[index], after[index], retired) {
      panic("the plan breaks a rule on a host")
    }

    if fix.patches[index] is not none
        and not spared.takes_no_login(before[index], after[index], first_free, retired) {
      panic("the plan takes a login id from its user")
    }
  }

  if not safety.is_same_where_shared(fleet, after) {
    panic("the plan gives a shared home different ranges")
  }

  if not spared.gives_no_reserved_id(fleet, before, after, first_free) {
    panic("the plan hands out a reserved id")
  }

  linking = less_retired(before, fix.left_out(), retired)
  if not left_out.is_justified(fleet, linking, fix.left_out(), fix.blocked(), retired) {
    panic("the plan leaves out the wrong hosts")
  }

  proof takes_in_all_sharers(fleet, fix, linking, after)
  fix
}

// A file that's left out links hosts by all its lines, even a retired user's. Any other file has
// only ranges that its user's other hosts are given too.
proof fn takes_in_all_sharers(
  fleet: Fleet,
  fix: Fix,
  linking: [List<Entry>],
  after: [List<Entry>],
) {
  require fix.patches.size == fleet.hosts.size, linking.size == fleet.hosts.size
  require after == fix.patches.map(it => entries_in(it)), homes_agree(fleet, after)
  require left_out.stands_apart(fleet, linking, fix.left_out())
  require every i, host in fleet.hosts {
    if fix.patches[i] is none { linking[i] == entries(host.file) }
  }

  claim every i, host in fleet.hosts {
    every j in 0..fleet.hosts.size {
      every entry in entries(fix.patches[i]?.text else host.file) {
        if mounts_home(fleet, i, entry.user) and mounts_home(fleet, j, entry.user) {
          (fix.patches[i] is none) == (fix.patches[j] is none)
        }
      }
    }
  }

  // This settles the files that are left out, and `homes_agree` the others.
  left_out.keeps_sharers_together(fleet, linking, fix.left_out())
}

// A host that's left out counts as having no entries. So the rule about homes also says that a fix
// can't take in just some of the hosts that share a user.
fn entries_in(proposed: Patch?) -> List<Entry> {
  if proposed is some(it) { entries(it.text) } else { [] }
}
