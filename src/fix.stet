// Proposes a fix for one kind of file. The planner isn't proved, so its answer goes through the
// proved checks in safety.stet, spared.stet and left_out.stet.
import ./blocks { Block }
import ./doubt { Doubt, is_in_doubt }
import ./fleet { Account, Fleet, Host, link_hosts }
import ./idle
import ./left_out { leaves_out_fairly, less_retired }
import ./logins { Logins }
import ./obstacles { Refusal }
import ./outcome { Outcome, Stuck }
import ./patch { Patch }
import ./pinned
import ./ranges { Id }
import ./reserved { Reserved }
import ./safety { homes_agree, mounts_home, none_overlap, none_retired, none_shrinks, protects_use }
import ./spared { keeps_logins, spares_reserved }
import ./subid_file { Entry, entries, other_lines }

// `patches` has an item for each host. It's none if the host is left out, because a block was
// refused on it or on a host that shared homes link it to.
pub data Fix { patches: List<Patch?>, refusals: List<Refusal> }

fn Fix.left_out(self) -> Set<Int> {
  claim every host: Int {
    result.has(host) == (0 <= host < @patches.size and @patches[host] is none)
  }

  var hosts = Set<Int>()
  for index, it in @patches {
    if it is none { hosts.add(index) }
  }

  hosts
}

// The hosts where some user is blocked.
fn Fix.blocked(self) -> Set<Int> {
  claim every host: Int {
    result.has(host) == any refusal in @refusals {
      any it in refusal.block.hosts { it == host }
    }
  }

  var hosts = Set<Int>()
  for refusal in @refusals {
    for host in refusal.block.hosts { hosts.add(host) }
  }

  hosts
}

// The fix takes out the ranges of the users in `retired`.
pub fn propose(fleet: Fleet, first_free: Id, retired: Set<Text> = Set()) -> Fix {
  claim result.patches.size == fleet.hosts.size
  claim every index, host in fleet.hosts {
    if result.patches[index] is some(Patch { text, .. }) {
      none_overlap(entries(text))
        and protects_use(entries(host.file), entries(text), host.in_use, retired)
        and none_shrinks(entries(host.file), entries(text), host.in_use)
        and none_retired(entries(text), retired)
        and keeps_logins(entries(host.file), entries(text), first_free, retired)
        and other_lines(text) == other_lines(host.file)
    }
  }

  // A file that has no changes isn't sent, so it has to be the one that the host has.
  claim every index, host in fleet.hosts { tells_of_change(result.patches[index], host.file) }
  claim every index, host in fleet.hosts { heeds_doubt(result.patches[index], host) }
  claim homes_agree(fleet, result.patches.map(it => entries_in(it)))
  claim spares_reserved(
    fleet,
    fleet.hosts.map(host => entries(host.file)),
    result.patches.map(it => entries_in(it)),
    first_free,
  )

  claim leaves_out_fairly(
    fleet,
    less_retired(fleet.hosts.map(host => entries(host.file)), result.left_out(), retired),
    result.left_out(),
    result.blocked(),
    retired,
  )

  // A fix can't take in just one of two hosts that share a user, whichever has the range.
  claim every i, host in fleet.hosts {
    every j in 0..fleet.hosts.size {
      every entry in entries(result.patches[i]?.text else host.file) {
        if mounts_home(fleet, i, entry.user) and mounts_home(fleet, j, entry.user) {
          (result.patches[i] is none) == (result.patches[j] is none)
            and (result.patches[i] is none or entries_in(result.patches[j]).has(entry))
        }
      }
    }
  }

  fix = plan(fleet, first_free, retired)
  before = fleet.hosts.map(host => entries(host.file))
  after = fix.patches.map(it => entries_in(it))
  for index, host in fleet.hosts {
    if fix.patches[index] is some(it)
        and not safety.is_safe_on_host(host, it.text, before[index], after[index], retired) {
      panic("the plan breaks a rule on a host")
    }

    if fix.patches[index] is not none
        and not spared.takes_no_login(before[index], after[index], first_free, retired) {
      panic("the plan takes a login id from its user")
    }
  }

  if not safety.is_same_where_shared(fleet, after) {
    panic("the plan gives a shared home different ranges")
  }

  if not spared.gives_no_reserved_id(fleet, before, after, first_free) {
    panic("the plan hands out a reserved id")
  }

  linking = less_retired(before, fix.left_out(), retired)
  if not left_out.is_justified(fleet, linking, fix.left_out(), fix.blocked(), retired) {
    panic("the plan leaves out the wrong hosts")
  }

  proof takes_in_all_sharers(fleet, fix, linking, after)
  fix
}

// A file that's left out links hosts by all its lines, even a retired user's. Any other file has
// only ranges that its user's other hosts are given too.
proof fn takes_in_all_sharers(
  fleet: Fleet,
  fix: Fix,
  linking: [List<Entry>],
  after: [List<Entry>],
) {
  require fix.patches.size == fleet.hosts.size, linking.size == fleet.hosts.size
  require after == fix.patches.map(it => entries_in(it)), homes_agree(fleet, after)
  require left_out.stands_apart(fleet, linking, fix.left_out())
  require every i, host in fleet.hosts {
    if fix.patches[i] is none { linking[i] == entries(host.file) }
  }

  claim every i, host in fleet.hosts {
    every j in 0..fleet.hosts.size {
      every entry in entries(fix.patches[i]?.text else host.file) {
        if mounts_home(fleet, i, entry.user) and mounts_home(fleet, j, entry.user) {
          (fix.patches[i] is none) == (fix.patches[j] is none)
        }
      }
    }
  }

  // This settles the files that are left out, and `homes_agree` the others.
  left_out.keeps_sharers_together(fleet, linking, fix.left_out())
}

// A host that's left out counts as having no entries. So the rule about homes also says that a fix
// can't take in just some of the hosts that share a user.
fn entries_in(proposed: Patch?) -> List<Entry> {
  if proposed is some(it) { entries(it.text) } else { [] }
}

spec fn tells_of_change(proposed: Patch?, file: Str) -> Bool {
  if proposed is some(it) and it.changes.is_empty() { it.text == file } else { true }
}

spec fn heeds_doubt(proposed: Patch?, host: Host) -> Bool {
  if proposed is some(it) and is_in_doubt(host) { it.text == host.file } else { true }
}

fn plan(fleet: Fleet, first_free: Id, retired: Set<Text>) -> Fix {
  claim result.patches.size == fleet.hosts.size
  claim every index, host in fleet.hosts { tells_of_change(result.patches[index], host.file) }
  claim every index, host in fleet.hosts { heeds_doubt(result.patches[index], host) }

  var accounts = fleet.accounts()
  barred = reserved.find(fleet.hosts, accounts, first_free)

  // Everyone else is placed as if the retired users' lines were gone. That comes after `barred`, so
  // that a retired user's container blocks just them, and isn't also taken for a stray.
  leaving = accounts.filter(account => retired.has(account.user))
  accounts.retain(account => not retired.has(account.user))
  labels = link_hosts(fleet.hosts.size, accounts)
  var linked = Map<Size, List<Block>>(), login_blocks = Map<Size, List<Block>>()
  for account in take accounts {
    label = labels[account.hosts[0]]
    linked.get_or_insert(label, []).append(blocks.needed_by(account, fleet.hosts))
    login_blocks.get_or_insert(label, []).append(blocks.logins_of(account, fleet.hosts, first_free))
  }

  var wanted = List.filled(fleet.hosts.size, List<Entry>())
  var refusals = List<Refusal>(), refused_labels = Set<Size>()
  for label, edit all in linked {
    first_login = all.size
    all.append(login_blocks.swap_remove(label) else panic("both have every label"))
    match place(all, first_login, barred) {
      :placed(placed) => for it in placed.sorted_by(it => it.range) {
        block = all[it.block]
        for host in block.hosts {
          wanted[host].push(Entry { user: block.user, range: it.range })
        }
      }
      :stuck(stuck) => {
        refused_labels.add(label)
        for it in stuck {
          refusals.push(Refusal { block: all[it.block], obstacle: it.obstacle })
        }
      }
    }
  }

  // A retired user's lines go because they aren't wanted, unless a container is running in one.
  for account in leaving {
    block = blocks.given_up_by(account, fleet.hosts)
    if block.pin is some(pin) {
      refusals.push(Refusal { block, obstacle: :still_owned(pin.core.start) })
      for host in block.hosts { refused_labels.add(labels[host]) }
    }

    // A file in doubt may yet refuse it.
    linked.get_or_insert(labels[account.hosts[0]], []).push(block)
  }

  var patches = List<Patch?>()
  for index, own in take wanted {
    label = labels[index]
    var proposed: Patch? = none
    if not refused_labels.has(label) {
      proposed = patch.rewrite(fleet.hosts[index].file, own) catch full {
        block = linked.get(label)?.first_where(it => it.user == full.user and it.hosts.has(index))
          else panic("each new line is a block's")
        refusals.push(Refusal { block, obstacle: :file_full(index) })
        refused_labels.add(label)
        none
      }
    }

    patches.push(proposed)
  }

  spread(edit refused_labels, labels, leaving)

  // A full file also leaves out the linked hosts that came before it.
  for index, edit proposed in patches {
    if refused_labels.has(labels[index]) { proposed = none }
  }

  // This comes last, since any other refusal of the same hosts is enough.
  held_back = hold_back(edit patches, fleet.hosts, labels, leaving)
  Fix { patches, refusals: refusals + refusals_for(held_back, linked) }
}

// If a host that's left out has a retired user's line, each host that mounts their home is left out
// too. Otherwise those hosts would disagree, and the next fix would give the range back.
fn spread(edit refused_labels: Set<Size>, labels: [Size], leaving: [Account]) {
  loop {
    size_before = refused_labels.size
    for account in leaving {
      if account.hosts.size > 1
          and account.holdings.any(it => refused_labels.has(labels[it.host])) {
        for host in account.hosts { refused_labels.add(labels[host]) }
      }
    }

    if refused_labels.size == size_before { return }
  }
}

// A file in doubt, and a user whose lines in it would have changed.
data HeldBack { user: Text, doubt: Doubt }

// Drops each patch that changes a file in doubt, and those of the hosts that are linked to it.
fn hold_back(
  edit patches: List<Patch?>,
  hosts: [Host],
  labels: [Size],
  leaving: [Account],
) -> Map<Size, HeldBack> {
  proved require patches.size == hosts.size
  proved require every index, host in hosts { tells_of_change(patches[index], host.file) }
  claim patches.size == hosts.size
  claim every index, host in hosts { tells_of_change(patches[index], host.file) }
  claim every index, host in hosts { heeds_doubt(patches[index], host) }

  var held_back = Map<Size, HeldBack>()
  for index, edit proposed in patches {
    if proposed?.changes.first() is some(change) and doubt.find(hosts[index]) is some(found) {
      held_back[index] = HeldBack { user: change.user, doubt: found }
      proposed = none
    }
  }

  var held_labels = Set.of(held_back.map((index, _) => labels[index]))
  spread(edit held_labels, labels, leaving)
  for index, edit proposed in patches {
    if held_labels.has(labels[index]) { proposed = none }
  }

  held_back
}

// Gives each host one refusal. A search for each one's block could take quadratic time.
fn refusals_for(
  take held_back: Map<Size, HeldBack>,
  linked: Map<Size, List<Block>>,
) -> List<Refusal> {
  var refusals = List<Refusal>()
  for _, all in linked {
    for block in all {
      if held_back.is_empty() { return refusals }
      for host in block.hosts {
        if held_back.get(host) is some(it) and it.user == block.user {
          refusals.push(Refusal { block, obstacle: :in_doubt(host, it.doubt) })
          _ = held_back.swap_remove(host)
        }
      }
    }
  }

  refusals
}

// Each of a shared user's ranges is copied to all their hosts, so one report could ask for more
// lines than fit in memory. A user's first range doesn't count, since administrators record the
// homes.
pub const max_extra_lines = 1_000_000

// Blames the user who needs the most extra lines, if they come to over `limit` in all.
fn find_flood(all: [Block], limit: Int) -> Stuck? {
  var extra = Map<Size, Int>(), first = 0  // By the position of a user's first block.
  for index, block in all {
    if block.user != all[first].user { first = index }
    if index > first { extra.get_or_insert(first, 0) += block.new_lines() }
  }

  if extra.values().sum() <= limit { return none }
  worst = try extra.entry_list().max_by(it => it.value)
  Stuck { block: worst.key, obstacle: :too_many_lines(worst.value) }
}

// The blocks from `first_login` on are for login ids.
fn place(all: [Block], first_login: Size, barred: Reserved) -> Outcome {
  missing = logins.find_missing(all, first_login, barred)
  if not missing.is_empty() { return :stuck(missing) }
  if find_flood(all, max_extra_lines) is some(stuck) { return :stuck([stuck]) }

  login_ids = Logins.of(all, first_login)
  contested = login_ids.find_shared()
  if not contested.is_empty() { return :stuck(contested) }

  match take place_around(all[..first_login], barred, login_ids) {
    :placed(placed) => :placed(login_ids.add_lines(all, first_login, placed))
    :stuck(stuck) => :stuck(stuck)
  }
}

// It first tries without regard to the login ids, so that one is blamed only if it's in the way.
fn place_around(all: [Block], barred: Reserved, login_ids: Logins) -> Outcome {
  unhindered = place_ranges(all, barred, Logins.empty())
  :placed(placed) = unhindered else return unhindered
  takers = placed.filter_map(it => {
    taken = try login_ids.taken_by(all[it.block], it.range)
    Stuck { block: it.block, obstacle: :login_in_the_way(taken) }
  })

  if takers.is_empty() { return unhindered }

  outcome = place_ranges(all, barred, login_ids)
  :stuck(stuck) = outcome else return outcome

  // If none of those is stuck itself, one has crowded another block by sliding.
  stuck_blocks = Set.of(stuck.map(it => it.block))
  stuck_takers = takers.filter(it => stuck_blocks.has(it.block))
  :stuck(if stuck_takers.is_empty() { takers } else { stuck_takers })
}

fn place_ranges(all: [Block], barred: Reserved, avoided: Logins) -> Outcome {
  match take pinned.place(all, barred, avoided) {
    :placed(in_use) => idle.place(all, in_use, barred, avoided)
    :stuck(stuck) => :stuck(stuck)
  }
}
