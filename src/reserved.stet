// Ids that are in nobody's range, but that a fix still mustn't hand out.
// - Those below `first_free` are the system's and people's own. A user keeps one only if every host
//   of their block gives it to them already, so one host's `ann:0:65536` can't spread.
// - A stray is an id that a container owns outside every range on its host. It goes only to a user
//   who has it on another host of their block, as when their line here was lost.
import ./blocks { Block }
import ./fleet { Account, Host }
import ./ranges { Id, Range, id_limit }

// `strays` has a sorted list for each host. For each account that has a low id, `everywhere` has
// what all its hosts give, by its user and first host.
pub data Reserved {
  first_free: Id,
  strays: List<List<Range>>,
  everywhere: Map<(Text, Size), List<Range>>,
}

pub fn Reserved.of(hosts: [Host], accounts: [Account], first_free: Id) -> Reserved {
  var granted = List.filled(hosts.size, List<Range>())
  var everywhere = Map<(Text, Size), List<Range>>()
  for account in accounts {
    for holding in account.holdings { granted[holding.host].push(holding.range) }
    if account.holdings.any(holding => holding.range.start < first_free) {
      everywhere[(account.user, account.hosts[0])] = given_by_every_host(account)
    }
  }

  strays = List.filled_by(hosts.size, index => {
    covered = ranges.merged(granted[index])
    owned = ranges.merged(hosts[index].in_use.map(id => Range { start: id, count: 1 }))
    owned.filter(id => ranges.find_overlap(covered, id) is none)
  })

  Reserved { first_free, strays, everywhere }
}

// The ids that all the account's hosts give its user, on whichever lines. No two runs touch.
fn given_by_every_host(account: Account) -> List<Range> {
  var steps = Map<Int, Int>()  // How many more hosts give each id than give the one below it.
  for own in account.holdings.chunks_by(holding => holding.host) {
    for range in ranges.merged(own.map(holding => holding.range)) {
      steps.get_or_insert(range.start, 0) += 1
      steps.get_or_insert(range.end(), 0) -= 1
    }
  }

  var runs = List<Range>(), givers = 0, from = 0
  for (id, step) in steps.map((id, step) => (id, step)).sorted() {
    if step == 0 { continue }
    if givers == account.hosts.size { runs.push(ranges.between(from, id)) }
    givers += step
    from = id
  }

  runs
}

// Has each id below `first_free` that the block may keep.
fn Reserved.exempt_for(self, block: Block) -> [Range] {
  @everywhere.get((block.user, block.hosts[0])) else return []
}

// Whether a block may take a range that some of its hosts give it now.
pub fn Reserved.lets_keep(self, block: Block, range: Range) -> Bool {
  if range.start >= @first_free { return true }
  run = range_with(@exempt_for(block), range.start) else return false
  run.end() >= min(range.end(), @first_free)
}

// The ids from `low` up to `high`, which isn't included.
pub data Window { low: Int, high: Int }

// How far a block may reach on either side of `core`. If the core itself has a reserved id, `low`
// is just above it.
pub fn Reserved.window(self, block: Block, core: Range) -> Window {
  var window = Window { low: 0, high: id_limit }
  if @first_free > 0 {
    window.narrow(core, [ranges.between(0, @first_free)], @exempt_for(block))
  }

  anywhere = ranges.merged(block.held.map(held => held.range))
  for host in block.hosts { window.narrow(core, @strays[host], anywhere) }
  window
}

// Both lists are sorted, and their ranges are apart.
fn Window.narrow(edit self, core: Range, barred: [Range], exempt: [Range]) {
  for range in reverse barred[..barred.partition_point(it => it.start < core.end())] {
    var id = min(range.end(), core.end()) - 1
    while id >= range.start and range_with(exempt, id) is some(skipped) { id = skipped.start - 1 }
    if id >= range.start {
      @low = max(@low, id + 1)
      break
    }
  }

  for range in barred[barred.partition_point(it => it.end() <= core.end())..] {
    var id = max(range.start, core.end())
    while id < range.end() and range_with(exempt, id) is some(skipped) { id = skipped.end() }
    if id < range.end() {
      @high = min(@high, id)
      break
    }
  }
}

fn range_with(sorted: [Range], id: Id) -> Range? {
  sorted[try ranges.find_overlap(sorted, Range { start: id, count: 1 })]
}
