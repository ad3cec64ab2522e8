// Places the blocks that no running container uses, around those that are in use.
import ./blocks { Block, Held }
import ./outcome { Outcome, Placed, Stuck }
import ./ranges { Layout, Range, id_limit }
import ./reserved { Reserved }

// Returns a place for every block, given those of the blocks in use, in ascending order.
// `may_keep` says whether a block may take a range that some of its hosts give it now.
pub fn place(
  all: [Block],
  take placed: List<Placed>,
  reserved: Reserved,
  may_keep: fn(Block, Range) -> Bool,
) -> Outcome {
  keep_in_place(all, edit placed, may_keep)
  is_placed = Set.of(placed.map(it => it.block))
  if is_placed.size == all.size { return :placed(placed) }

  // Taking from the longest run usually means going above every range, as useradd does.
  var runs = Heap.of(unused_runs(all, placed, reserved), is_longer), stuck = List<Stuck>()
  for index, block in all {
    if is_placed.has(index) { continue }
    count = block.usual_count()
    if runs.peek() is some(longest) and longest.count >= count {
      (start, end) = (longest.start, longest.end())
      runs.pop(is_longer)
      placed.push(Placed { block: index, range: Range { start, count } })
      if start + count < end { runs.push(ranges.between(start + count, end), is_longer) }
    } else {
      stuck.push(Stuck { block: index, obstacle: :out_of_ids })
    }
  }

  if stuck.is_empty() { :placed(placed) } else { :stuck(stuck) }
}

fn is_longer(a: Range, b: Range) -> Bool { a.count > b.count }

data Bid { block: Size, held: Held, is_unanimous: Bool }

// Gives each block a range that it already has, if one is free. The range that more hosts give goes
// first, and among equals the one that ends sooner, which keeps the most in place.
fn keep_in_place(all: [Block], edit placed: List<Placed>, may_keep: fn(Block, Range) -> Bool) {
  var bids = List<Bid>()
  for index, block in all {
    if block.pin is not none { continue }
    for held in block.held {
      if held.range.count >= block.usual_count() and may_keep(block, held.range) {
        bids.push(Bid { block: index, held, is_unanimous: block.is_on_every_host(held) })
      }
    }
  }

  bids.sort_by(bid => (-bid.held.holders, not bid.is_unanimous, bid.held.range.end()))

  var taken = Taken {}, winners = Set<Size>()
  for it in placed { taken.add(all[it.block].hosts, it.range) }
  for bid in bids {
    hosts = all[bid.block].hosts
    if winners.has(bid.block) or not taken.is_free(hosts, bid.held.range) { continue }
    taken.add(hosts, bid.held.range)
    winners.add(bid.block)
    placed.push(Placed { block: bid.block, range: bid.held.range })
  }
}

// The ranges that have been given out on each host.
type Taken { by_host: Map<Size, Layout> = Map() }

fn Taken.is_free(self, hosts: [Size], range: Range) -> Bool {
  not hosts.any(host => @by_host.get(host) is some(own) and not own.is_free(range))
}

fn Taken.add(edit self, hosts: [Size], range: Range) {
  for host in hosts { @by_host.get_or_insert_by(host, () => Layout()).add(range) }
}

// The runs of ids that nobody has on any of these hosts. A range that the fix vacates isn't reused,
// since files on disk may still be owned by its ids.
fn unused_runs(all: [Block], placed: [Placed], reserved: Reserved) -> List<Range> {
  var used = placed.map(it => it.range), hosts = Set<Size>()
  for block in all {
    for held in block.held { used.push(held.range) }
    hosts.extend(block.hosts)
  }

  for host in hosts { used.extend(reserved.strays[host]) }

  var runs = List<Range>(), from: Int = reserved.first_free
  for range in ranges.merged(used) {
    if from < range.start { runs.push(ranges.between(from, range.start)) }
    from = max(from, range.end())
  }

  if from < id_limit { runs.push(ranges.between(from, id_limit)) }
  runs
}
