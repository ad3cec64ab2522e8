// Takes a fix through its steps. All that's proved here is the claims of `plan`: a patch with no
// changes has the host's own text, and none changes a file in doubt. fix.stet checks the rest.
import ./doubt { Doubt }
import ./fleet { Fleet, Host }
import ./needs { Needs, Retiree }
import ./obstacles { Refusal }
import ./patch { Patch }
import ./placement
import ./proposal { Fix, heeds_doubt, tells_of_change }
import ./ranges { Id }
import ./subid_file { Entry }

pub fn plan(fleet: Fleet, first_free: Id, retired: Set<Text>) -> Fix {
  claim result.patches.size == fleet.hosts.size
  claim every index, host in fleet.hosts { tells_of_change(result.patches[index], host.file) }
  claim every index, host in fleet.hosts { heeds_doubt(result.patches[index], host) }

  needs = Needs.of(fleet, first_free, retired)
  var draft = Draft { labels: needs.labels }
  wanted = draft.place_groups(needs)
  draft.refuse_running(needs.retirees)
  var patches = draft.rewrite_files(fleet.hosts, wanted, needs)
  draft.spread(needs.retirees)

  // This comes last, since any other refusal of the same hosts is enough.
  draft.hold_back(fleet.hosts, patches, needs)
  draft.spread(needs.retirees)

  for index, edit proposed in patches {
    if draft.leaves_out(index) { proposed = none }
  }

  Fix { patches, refusals: take draft.refusals }
}

// The refusals so far. `left_out` has the labels of the hosts that are to get no patch.
data Draft { labels: [Size], refusals: List<Refusal> = [], left_out: Set<Size> = Set() }

fn Draft.leaves_out(self, host: Size) -> Bool { @left_out.has(@labels[host]) }

// The hosts that are linked to this one go with it.
fn Draft.leave_out(edit self, host: Size) { @left_out.add(@labels[host]) }

// Returns the entries that each host's file is to have.
fn Draft.place_groups(edit self, needs: Needs) -> List<List<Entry>> {
  var wanted = List.filled(@labels.size, List<Entry>())
  for label, group in needs.groups {
    match take placement.place(group.blocks, group.login_lines, needs.reserved) {
      :granted(grants) => for grant in grants.sorted_by(it => it.range) {
        for host in grant.block.hosts {
          wanted[host].push(Entry { user: grant.block.user, range: grant.range })
        }
      }
      :refused(refusals) => {
        @refusals.append(refusals)
        @left_out.add(label)
      }
    }
  }

  wanted
}

// A retired user's lines go because they aren't wanted, unless a container is running in one.
fn Draft.refuse_running(edit self, retirees: [Retiree]) {
  for retiree in retirees {
    pin = retiree.block.pin else continue
    @refusals.push(Refusal { block: retiree.block, obstacle: :still_owned(pin.core.start) })
    for host in retiree.block.hosts { @leave_out(host) }
  }
}

// Returns a patch for each host that isn't left out by its turn. One that's full leaves out the
// hosts that are linked to it, and those that came before it still have a patch here.
fn Draft.rewrite_files(
  edit self,
  hosts: [Host],
  take wanted: List<List<Entry>>,
  needs: Needs,
) -> List<Patch?> {
  require wanted.size == hosts.size
  claim result.size == hosts.size
  claim every index, host in hosts { tells_of_change(result[index], host.file) }

  var patches = List<Patch?>()
  for index, own in take wanted {
    var proposed: Patch? = none
    if not @leaves_out(index) {
      proposed = patch.rewrite(hosts[index].file, own) catch full {
        block = needs.block_of(full.user, index) else panic("each new line is a block's")
        @refusals.push(Refusal { block, obstacle: :file_full(index) })
        @leave_out(index)
        none
      }
    }

    patches.push(proposed)
  }

  patches
}

// If a host that's left out has a retired user's line, each host that mounts their home is left out
// too. Otherwise those hosts would disagree, and the next fix would give the range back.
fn Draft.spread(edit self, retirees: [Retiree]) {
  claim @left_out.has_all(old @left_out)

  loop {
    size_before = @left_out.size
    for retiree in retirees {
      if retiree.block.hosts.size > 1 and retiree.lines_on.any(host => @leaves_out(host)) {
        for host in retiree.block.hosts { @leave_out(host) }
      }
    }

    if @left_out.size == size_before { return }
  }
}

// A file in doubt, and a user whose lines in it would have changed.
data HeldBack { user: Text, doubt: Doubt }

// Leaves out each host whose patch would change a file in doubt.
fn Draft.hold_back(edit self, hosts: [Host], patches: [Patch?], needs: Needs) {
  require @labels.size == hosts.size
  proved require patches.size == hosts.size
  proved require every index, host in hosts { tells_of_change(patches[index], host.file) }
  claim every index, host in hosts { @leaves_out(index) or heeds_doubt(patches[index], host) }

  // They're all found before any is left out, so that each of several linked files is named.
  var held_back = Map<Size, HeldBack>()
  for index, proposed in patches {
    if @leaves_out(index) { continue }
    if proposed?.changes.first() is some(change) and doubt.find(hosts[index]) is some(found) {
      held_back[index] = HeldBack { user: change.user, doubt: found }
    }
  }

  for index, _ in held_back {
    invariant every i, host in hosts {
      _rest.has(i) or @leaves_out(i) or heeds_doubt(patches[i], host)
    }

    @leave_out(index)
  }

  @refusals.append(refusals_for(held_back, needs))
}

// Gives each host one refusal. A search for each one's block could take quadratic time.
fn refusals_for(take held_back: Map<Size, HeldBack>, needs: Needs) -> List<Refusal> {
  var refusals = List<Refusal>()
  needs.each_block(block => {
    if held_back.is_empty() { return }
    for host in block.hosts {
      if held_back.get(host) is some(it) and it.user == block.user {
        refusals.push(Refusal { block, obstacle: :in_doubt(host, it.doubt) })
        _ = held_back.swap_remove(host)
      }
    }
  })

  refusals
}
