// Plans a fix. Only the claims of `plan` are proved, and fix.stet checks the rest of its answer.
import ./doubt { Doubt }
import ./fleet { Fleet, Host }
import ./needs { Needs, Retiree }
import ./obstacles { Refusal }
import ./patch { Patch }
import ./placement
import ./proposal { Fix, heeds_doubt, tells_of_change }
import ./ranges { Id }
import ./subid_file { Entry }

pub fn plan(fleet: Fleet, first_free: Id, retired: Set<Text>) -> Fix {
  claim result.patches.size == fleet.hosts.size
  claim every index, host in fleet.hosts { tells_of_change(result.patches[index], host.file) }
  claim every index, host in fleet.hosts { heeds_doubt(result.patches[index], host) }

  needs = Needs.of(fleet, first_free, retired)
  labels = needs.labels
  var wanted = List.filled(fleet.hosts.size, List<Entry>())
  var refusals = List<Refusal>(), refused_labels = Set<Size>()
  for label, group in needs.groups {
    match take placement.place(group.blocks, group.login_lines, needs.reserved) {
      :granted(grants) => for grant in grants.sorted_by(it => it.range) {
        for host in grant.block.hosts {
          wanted[host].push(Entry { user: grant.block.user, range: grant.range })
        }
      }
      :refused(refused) => {
        refused_labels.add(label)
        refusals.append(refused)
      }
    }
  }

  // A retired user's lines go because they aren't wanted, unless a container is running in one.
  for retiree in needs.retirees {
    block = retiree.block
    if block.pin is some(pin) {
      refusals.push(Refusal { block, obstacle: :still_owned(pin.core.start) })
      for host in block.hosts { refused_labels.add(labels[host]) }
    }
  }

  var patches = List<Patch?>()
  for index, own in take wanted {
    label = labels[index]
    var proposed: Patch? = none
    if not refused_labels.has(label) {
      proposed = patch.rewrite(fleet.hosts[index].file, own) catch full {
        block = needs.block_of(full.user, index) else panic("each new line is a block's")
        refusals.push(Refusal { block, obstacle: :file_full(index) })
        refused_labels.add(label)
        none
      }
    }

    patches.push(proposed)
  }

  spread(edit refused_labels, labels, needs.retirees)

  // A full file also leaves out the linked hosts that came before it.
  for index, edit proposed in patches {
    if refused_labels.has(labels[index]) { proposed = none }
  }

  // This comes last, since any other refusal of the same hosts is enough.
  held_back = hold_back(edit patches, fleet.hosts, labels, needs.retirees)
  Fix { patches, refusals: refusals + refusals_for(held_back, needs) }
}

// If a host that's left out has a retired user's line, each host that mounts their home is left out
// too. Otherwise those hosts would disagree, and the next fix would give the range back.
fn spread(edit refused_labels: Set<Size>, labels: [Size], retirees: [Retiree]) {
  loop {
    size_before = refused_labels.size
    for retiree in retirees {
      if retiree.block.hosts.size > 1
          and retiree.lines_on.any(host => refused_labels.has(labels[host])) {
        for host in retiree.block.hosts { refused_labels.add(labels[host]) }
      }
    }

    if refused_labels.size == size_before { return }
  }
}

// A file in doubt, and a user whose lines in it would have changed.
data HeldBack { user: Text, doubt: Doubt }

// Drops each patch that changes a file in doubt, and those of the hosts that are linked to it.
fn hold_back(
  edit patches: List<Patch?>,
  hosts: [Host],
  labels: [Size],
  retirees: [Retiree],
) -> Map<Size, HeldBack> {
  proved require patches.size == hosts.size
  proved require every index, host in hosts { tells_of_change(patches[index], host.file) }
  claim patches.size == hosts.size
  claim every index, host in hosts { tells_of_change(patches[index], host.file) }
  claim every index, host in hosts { heeds_doubt(patches[index], host) }

  var held_back = Map<Size, HeldBack>()
  for index, edit proposed in patches {
    if proposed?.changes.first() is some(change) and doubt.find(hosts[index]) is some(found) {
      held_back[index] = HeldBack { user: change.user, doubt: found }
      proposed = none
    }
  }

  var held_labels = Set.of(held_back.map((index, _) => labels[index]))
  spread(edit held_labels, labels, retirees)
  for index, edit proposed in patches {
    if held_labels.has(labels[index]) { proposed = none }
  }

  held_back
}

// Gives each host one refusal. A search for each one's block could take quadratic time.
fn refusals_for(take held_back: Map<Size, HeldBack>, needs: Needs) -> List<Refusal> {
  var refusals = List<Refusal>()
  needs.each_block(block => {
    if held_back.is_empty() { return }
    for host in block.hosts {
      if held_back.get(host) is some(it) and it.user == block.user {
        refusals.push(Refusal { block, obstacle: :in_doubt(host, it.doubt) })
        _ = held_back.swap_remove(host)
      }
    }
  })

  refusals
}
