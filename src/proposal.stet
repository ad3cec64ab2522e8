// A fix for one kind of file, and the two rules that are proved of the planner itself.
import ./doubt { is_in_doubt }
import ./fleet { Host }
import ./obstacles { Refusal }
import ./patch { Patch }

// `patches` has an item for each host. It's none if the host is left out, because a block was
// refused on it or on a host that shared homes link it to.
pub data Fix { patches: List<Patch?>, refusals: List<Refusal> }

pub fn Fix.left_out(self) -> Set<Int> {
  claim every host: Int {
    result.has(host) == (0 <= host < @patches.size and @patches[host] is none)
  }

  var hosts = Set<Int>()
  for index, it in @patches {
    if it is none { hosts.add(index) }
  }

  hosts
}

// The hosts where some user is blocked.
pub fn Fix.blocked(self) -> Set<Int> {
  claim every host: Int {
    result.has(host) == any refusal in @refusals {
      any it in refusal.block.hosts { it == host }
    }
  }

  var hosts = Set<Int>()
  for refusal in @refusals {
    for host in refusal.block.hosts { hosts.add(host) }
  }

  hosts
}

pub spec fn tells_of_change(proposed: Patch?, file: Str) -> Bool {
  if proposed is some(it) and it.changes.is_empty() { it.text == file } else { true }
}

pub spec fn heeds_doubt(proposed: Patch?, host: Host) -> Bool {
  if proposed is some(it) and is_in_doubt(host) { it.text == host.file } else { true }
}
