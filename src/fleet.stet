// The fleet as it's seen through one kind of file, subuid or subgid.
import ./ranges { Id, Range }
import ./subid_file

// `in_use` is the ids that running containers own.
pub data Host { name: Text, file: Text, in_use: List<Id>, volumes: Set<Text> }
  where in_use.is_sorted()

// `homes` gives the volume that holds each user's home.
pub data Fleet { hosts: List<Host>, homes: Map<Text, Text> }

pub spec fn Fleet.has_distinct_names(self) -> Bool {
  every i in 0..@hosts.size {
    every j in 0..i { @hosts[j].name != @hosts[i].name }
  }
}

pub fn Fleet.is_home_on(self, host: Host, user: Str) -> Bool {
  @homes.get(user) is some(volume) and host.volumes.has(volume)
}

// One line's range. Here and below, a host is its position in `Fleet.hosts`.
pub data Holding { host: Size, line: Int, range: Range }

// A user on the hosts where their ranges have to be the same. Those are all the hosts that mount
// their home, or else just one. `hosts` is in order, and `holdings` is in order of host.
pub data Account { user: Text, hosts: Frozen<List<Size>>, holdings: List<Holding> }

// Every well-formed line is in exactly one account, and every account has a line.
pub fn Fleet.accounts(self) -> List<Account> { @accounts_where((_, _) => true) }

// Takes in a user's lines on a host only if they're wanted.
pub fn Fleet.accounts_where(self, is_wanted: fn(Host, Str) -> Bool) -> List<Account> {
  mounters = @mounters()
  var by_home = Map<Text, Account>(), local = List<Account>()
  for index, host in @hosts {
    alone = Frozen.of(List.filled(1, Size(index)))
    for user, holdings in take holdings_by_user(host, index) {
      if not is_wanted(host, user) { continue }
      if @homes.get(user) is some(volume) and host.volumes.has(volume) {
        hosts = mounters.get(volume) else panic("this host mounts the volume")
        by_home
          .get_or_insert_by(user, () => Account { user, hosts, holdings: [] }).holdings
          .append(holdings)
      } else {
        local.push(Account { user, hosts: alone, holdings })
      }
    }
  }

  var found = List<Account>()
  for _, account in take by_home { found.push(account) }  // `values` would copy every line.
  found.append(local)
  found
}

fn holdings_by_user(host: Host, index: Size) -> Map<Text, List<Holding>> {
  var found = Map<Text, List<Holding>>()
  for at, line in subid_file.parse(host.file) {
    if line.meaning is :entry(entry) {
      found.get_or_insert(entry.user, [])
        .push(Holding { host: index, line: at + 1, range: entry.range })
    }
  }

  found
}

// The hosts that mount each volume. All the accounts on a volume share one list.
fn Fleet.mounters(self) -> Map<Text, Frozen<List<Size>>> {
  var found = Map<Text, List<Size>>()
  for index, host in @hosts {
    for volume in host.volumes { found.get_or_insert(volume, []).push(index) }
  }

  Map.of_pairs(found.map((volume, hosts) => (volume, Frozen.of(hosts))))
}

// Labels each host, so that two have the same label if a chain of accounts links them.
pub fn link_hosts(host_count: Size, accounts: [Account]) -> List<Size> {
  var labels = List.filled_by(host_count, host => Size(host))
  for account in accounts {
    first = labels[account.hosts[0]]
    others = Set.of(account.hosts.map(host => labels[host]))
    if others.size == 1 { continue }
    for edit label in labels {
      if others.has(label) { label = first }
    }
  }

  labels
}
