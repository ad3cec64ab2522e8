// Plans a fix. Only the claims of `plan` are proved, and fix.stet checks the rest of its answer.
import ./blocks { Block, LoginLine }
import ./doubt { Doubt }
import ./fleet { Account, Fleet, Host, link_hosts }
import ./obstacles { Refusal }
import ./patch { Patch }
import ./placement
import ./proposal { Fix, heeds_doubt, tells_of_change }
import ./ranges { Id }
import ./reserved { Reserved }
import ./subid_file { Entry }

pub fn plan(fleet: Fleet, first_free: Id, retired: Set<Text>) -> Fix {
  claim result.patches.size == fleet.hosts.size
  claim every index, host in fleet.hosts { tells_of_change(result.patches[index], host.file) }
  claim every index, host in fleet.hosts { heeds_doubt(result.patches[index], host) }

  var accounts = fleet.accounts()
  reserved = Reserved.of(fleet.hosts, accounts, first_free)

  // Everyone else is placed as if the retired users' lines were gone. That comes after `reserved`,
  // so that a retired user's container blocks just them, and isn't also taken for a stray.
  leaving = accounts.filter(account => retired.has(account.user))
  accounts.retain(account => not retired.has(account.user))
  labels = link_hosts(fleet.hosts.size, accounts)
  var linked = Map<Size, List<Block>>(), login_lines = Map<Size, List<LoginLine>>()
  for account in take accounts {
    label = labels[account.hosts[0]]
    linked.get_or_insert(label, []).append(blocks.needed_by(account, fleet.hosts))
    login_lines.get_or_insert(label, [])
      .append(blocks.login_lines_of(account, fleet.hosts, first_free))
  }

  var wanted = List.filled(fleet.hosts.size, List<Entry>())
  var refusals = List<Refusal>(), refused_labels = Set<Size>()
  for label, all in linked {
    match take placement.place(
      all,
      login_lines.get(label) else panic("both have every label"),
      reserved,
    ) {
      :granted(grants) => for grant in grants.sorted_by(it => it.range) {
        for host in grant.block.hosts {
          wanted[host].push(Entry { user: grant.block.user, range: grant.range })
        }
      }
      :refused(refused) => {
        refused_labels.add(label)
        refusals.append(refused)
      }
    }
  }

  // A retired user's lines go because they aren't wanted, unless a container is running in one.
  for account in leaving {
    block = blocks.given_up_by(account, fleet.hosts)
    if block.pin is some(pin) {
      refusals.push(Refusal { block, obstacle: :still_owned(pin.core.start) })
      for host in block.hosts { refused_labels.add(labels[host]) }
    }

    // A file in doubt may yet refuse it.
    linked.get_or_insert(labels[account.hosts[0]], []).push(block)
  }

  var patches = List<Patch?>()
  for index, own in take wanted {
    label = labels[index]
    var proposed: Patch? = none
    if not refused_labels.has(label) {
      proposed = patch.rewrite(fleet.hosts[index].file, own) catch full {
        block = linked.get(label)?.first_where(it => it.user == full.user and it.hosts.has(index))
          else panic("each new line is a block's")
        refusals.push(Refusal { block, obstacle: :file_full(index) })
        refused_labels.add(label)
        none
      }
    }

    patches.push(proposed)
  }

  spread(edit refused_labels, labels, leaving)

  // A full file also leaves out the linked hosts that came before it.
  for index, edit proposed in patches {
    if refused_labels.has(labels[index]) { proposed = none }
  }

  // This comes last, since any other refusal of the same hosts is enough.
  held_back = hold_back(edit patches, fleet.hosts, labels, leaving)
  Fix { patches, refusals: refusals + refusals_for(held_back, linked) }
}

// If a host that's left out has a retired user's line, each host that mounts their home is left out
// too. Otherwise those hosts would disagree, and the next fix would give the range back.
fn spread(edit refused_labels: Set<Size>, labels: [Size], leaving: [Account]) {
  loop {
    size_before = refused_labels.size
    for account in leaving {
      if account.hosts.size > 1
          and account.holdings.any(it => refused_labels.has(labels[it.host])) {
        for host in account.hosts { refused_labels.add(labels[host]) }
      }
    }

    if refused_labels.size == size_before { return }
  }
}

// A file in doubt, and a user whose lines in it would have changed.
data HeldBack { user: Text, doubt: Doubt }

// Drops each patch that changes a file in doubt, and those of the hosts that are linked to it.
fn hold_back(
  edit patches: List<Patch?>,
  hosts: [Host],
  labels: [Size],
  leaving: [Account],
) -> Map<Size, HeldBack> {
  proved require patches.size == hosts.size
  proved require every index, host in hosts { tells_of_change(patches[index], host.file) }
  claim patches.size == hosts.size
  claim every index, host in hosts { tells_of_change(patches[index], host.file) }
  claim every index, host in hosts { heeds_doubt(patches[index], host) }

  var held_back = Map<Size, HeldBack>()
  for index, edit proposed in patches {
    if proposed?.changes.first() is some(change) and doubt.find(hosts[index]) is some(found) {
      held_back[index] = HeldBack { user: change.user, doubt: found }
      proposed = none
    }
  }

  var held_labels = Set.of(held_back.map((index, _) => labels[index]))
  spread(edit held_labels, labels, leaving)
  for index, edit proposed in patches {
    if held_labels.has(labels[index]) { proposed = none }
  }

  held_back
}

// Gives each host one refusal. A search for each one's block could take quadratic time.
fn refusals_for(
  take held_back: Map<Size, HeldBack>,
  linked: Map<Size, List<Block>>,
) -> List<Refusal> {
  var refusals = List<Refusal>()
  for _, all in linked {
    for block in all {
      if held_back.is_empty() { return refusals }
      for host in block.hosts {
        if held_back.get(host) is some(it) and it.user == block.user {
          refusals.push(Refusal { block, obstacle: :in_doubt(host, it.doubt) })
          _ = held_back.swap_remove(host)
        }
      }
    }
  }

  refusals
}
