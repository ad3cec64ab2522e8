// Gathers what a fix has to do, before any range is chosen. Nothing here is proved.
import ./blocks { Block, LoginLine }
import ./fleet { Account, Fleet, Host, link_hosts }
import ./ranges { Id }
import ./reserved { Reserved }

// A user whose lines are to go. `block` has all their ranges, and `lines_on` each line's host.
pub data Retiree { block: Block, lines_on: List<Size> }

fn Retiree.of(account: Account, hosts: [Host]) -> Retiree {
  Retiree {
    block: blocks.given_up_by(account, hosts),
    lines_on: account.holdings.map(holding => holding.host),
  }
}

// The users of one set of linked hosts. `retirees` has positions in `Needs.retirees`. A retiree's
// hosts may be in several groups, and they're listed in that of the first.
pub data Group {
  blocks: List<Block> = [],
  login_lines: List<LoginLine> = [],
  retirees: List<Size> = [],
}

// `labels` has each host's key in `groups`. Only the users who stay link hosts.
pub data Needs {
  labels: List<Size>,
  groups: Map<Size, Group>,
  retirees: List<Retiree>,
  reserved: Reserved,
}

pub fn Needs.of(fleet: Fleet, first_free: Id, retired: Set<Text>) -> Needs {
  // A retired user's ranges still count here, so that their container blocks just them, and isn't
  // also taken for a stray.
  var accounts = fleet.accounts()
  reserved = Reserved.of(fleet.hosts, accounts, first_free)

  // Everyone else is placed as if the retired users' lines were gone.
  retirees = accounts.filter_map(account => {
    if retired.has(account.user) { Retiree.of(account, fleet.hosts) } else { none }
  })

  accounts.retain(account => not retired.has(account.user))
  labels = link_hosts(fleet.hosts.size, accounts)

  var groups = Map<Size, Group>()
  for account in take accounts {
    edit group = groups.get_or_insert(labels[account.hosts[0]], Group {})
    group.blocks.append(blocks.needed_by(account, fleet.hosts))
    group.login_lines.append(blocks.login_lines_of(account, fleet.hosts, first_free))
  }

  for index, retiree in retirees {
    groups.get_or_insert(labels[retiree.block.hosts[0]], Group {}).retirees.push(index)
  }

  Needs { labels, groups, retirees, reserved }
}

// The first block that's to be placed for this user on this host.
pub fn Needs.block_of(self, user: Str, host: Size) -> read Block? {
  from self

  (try @groups.get(@labels[host])).blocks.first_where(it => it.user == user and it.hosts.has(host))
}

// Visits the blocks of those who stay and of those who retire, a group at a time.
pub fn Needs.each_block(self, visit: fn(Block)) {
  for _, group in @groups {
    for block in group.blocks { visit(block) }
    for index in group.retirees { visit(@retirees[index].block) }
  }
}
