// Works out what each user needs from a fix. A block is the ranges that a user has now, on some
// hosts, that a fix deals with as one. It gives one range in their place, the same on each of those
// hosts, or none if the user is retired. Most users have one block.
import ./fleet { Account, Host }
import ./ranges { Count, Id, Range }

// A range that the user has now, and how many of the block's hosts give it to them.
pub data Held { range: Range, holders: Int }

// What running containers ask of a block.
pub data Pin {
  core: Range,        // From the lowest id in use to the highest.
  min_count: Count,   // The block has to contain the core, and have at least this many ids.
  full_count: Count,  // It gets this many if there's room.
  span: Range,        // Contains the whole of each range that's in use.
  running_on: List<Size>,
}

// `held` begins with the range that the most hosts give, and in a tie the largest.
pub data Block { user: Text, hosts: Frozen<List<Size>>, held: List<Held>, pin: Pin? }
  where held.size > 0

// The size that an idle block gets. It keeps one host's slip from shrinking the rest.
pub fn Block.usual_count(self) -> Count { @held[0].range.count }

pub fn Block.is_on_every_host(self, held: Held) -> Bool { held.holders == @hosts.size }

// How many lines a fix adds for this block.
pub fn Block.new_lines(self) -> Int { max(@hosts.size - @held.sum(held => held.holders), 0) }

data Piece { host: Size, range: Range }

fn Piece.ids_in_use(self, hosts: [Host]) -> [Id] { @range.select(hosts[@host].in_use) }

pub fn needed_by(account: Account, hosts: [Host]) -> List<Block> {
  by_host = pieces_by_host(account)

  // A user who has just one range on each host gets just one, wherever they're running.
  var slots = match_up(by_host)
  if by_host.any(own => own.size > 1) { slots = regroup_by_use(slots, hosts) }
  slots.map(pieces => block_of(account, pieces, hosts))
}

// All of a retired user's ranges as one block. It's never placed, but it can be refused.
pub fn given_up_by(account: Account, hosts: [Host]) -> Block {
  pieces = pieces_by_host(account).flat_map(own => own)
  block_of(account, pieces, hosts)
}

// One of a user's login ids. `block` is for a line with just that id, which they get unless one of
// their other blocks has it.
pub data LoginLine { id: Id, block: Block }

pub fn LoginLine.range(self) -> Range { Range { start: @id, count: 1 } }

pub fn login_lines_of(account: Account, hosts: [Host], first_free: Id) -> List<LoginLine> {
  account.holdings
    .filter(holding => holding.range.count == 1 and holding.range.start < first_free)
    .map(holding => Piece { host: holding.host, range: holding.range })
    .group_by(piece => piece.range.start)
    .map((id, pieces) => LoginLine { id, block: block_of(account, pieces, hosts) })
}

fn pieces_by_host(account: Account) -> List<List<Piece>> {
  account.holdings.chunks_by(holding => holding.host).map(run => {
    ranges.merged(run.map(holding => holding.range))
      .map(range => Piece { host: run[0].host, range })
  })
}

fn block_of(account: Account, pieces: [Piece], hosts: [Host]) -> Block {
  held = most_common_first(pieces)
  Block {
    user: account.user,
    hosts: account.hosts,
    held,
    pin: pin_of(pieces, held[0].range, hosts),
  }
}

// Decides which ranges on different hosts are versions of one block. A range joins the one that it
// overlaps in the pattern, or else takes a vacant place.
fn match_up(by_host: [List<Piece>]) -> List<List<Piece>> {
  if by_host.size == 1 { return by_host[0].map(piece => [piece]) }  // As for every local user.

  pattern = pattern_of(by_host)
  var slots = List.filled(pattern.size, List<Piece>())
  for own in by_host {
    var unmatched = List<Piece>()
    for piece in own {
      match ranges.find_overlap(pattern, piece.range) {
        some(slot) => slots[slot].push(piece)
        none => unmatched.push(piece)
      }
    }

    var slot = 0
    for piece in unmatched {
      while slots[slot].last()?.host == piece.host { slot += 1 }
      slots[slot].push(piece)
    }
  }

  slots
}

// The most common ranges that are apart, in order, and no more of them than one host has.
fn pattern_of(by_host: [List<Piece>]) -> List<Range> {
  most = by_host.map(own => own.size).max() else panic("every account has a line")
  var pattern = ranges.Layout()
  for held in most_common_first(by_host.flat_map(own => own)) {
    if pattern.size() < most and pattern.is_free(held.range) { pattern.add(held.range) }
  }

  pattern.in_order()
}

fn most_common_first(pieces: [Piece]) -> List<Held> {
  var holders = Map<Range, Int>()
  for piece in pieces { holders.increment(piece.range) }
  holders
    .map((range, count) => Held { range, holders: count })
    .sorted_by(it => (-it.holders, -it.range.count, it.range.start))
}

// Ranges in use share a block just when they overlap, so that none has to move for the sake of
// another of its user's. An idle range that was matched with one goes along with it.
fn regroup_by_use(slots: [List<Piece>], hosts: [Host]) -> List<List<Piece>> {
  busy = slots.map(
    pieces => pieces.filter(it => not it.ids_in_use(hosts).is_empty()).map(it => it.range)
  )
  runs = ranges.merged(busy.flat_map(own => own))

  var in_use = List.filled(runs.size, List<Piece>()), idle = List<List<Piece>>()
  for index, pieces in slots {
    if busy[index].first() is some(first) {
      main = ranges.find_overlap(runs, first) else panic("each range in use is in a run")
      for piece in pieces {
        in_use[ranges.find_overlap(runs, piece.range) else main].push(piece)
      }
    } else {
      idle.push(pieces)
    }
  }

  in_use.map(pieces => pieces.sorted_by(piece => piece.host)) + idle
}

// `pieces` is in order of host.
fn pin_of(pieces: [Piece], usual: Range, hosts: [Host]) -> Pin? {
  var busy = List<Piece>(), used = List<Range>()
  for piece in pieces {
    ids = piece.ids_in_use(hosts)
    if ids.is_empty() { continue }
    busy.push(piece)
    used.push(ranges.between(ids[0], ids[ids.size - 1] + 1))
  }

  core = try ranges.span(used)
  by_host = busy.chunks_by(piece => piece.host)
  most_in_use = try by_host.map(run => run.sum(piece => piece.range.count)).max()
  min_count = max(core.count, most_in_use)

  // A host that has the usual range may have others that this block replaces too.
  usual_host = (try pieces.first_where(piece => piece.range == usual)).host
  usual_total = pieces.filter(piece => piece.host == usual_host).sum(piece => piece.range.count)
  Pin {
    core,
    min_count,
    full_count: max(min_count, usual_total),
    span: try ranges.span(busy.map(piece => piece.range)),
    running_on: by_host.map(run => run[0].host),
  }
}
