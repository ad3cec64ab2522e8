// Places the blocks that running containers use.
//
// Each has to contain its core, so the cores fix their order on every host, and all that's left to
// choose is how far each slides. A pass from the top finds the latest that each can start, and a
// pass from the bottom then picks the least disruptive range that leaves the rest that room. So
// these blocks are refused only if there's no way to place them all.
import ./blocks { Block, Pin }
import ./obstacles { Neighbor, Obstacle }
import ./outcome { Outcome, Placed, Stuck }
import ./ranges { Range }
import ./reserved { Window }

data Slot {
  block: Size,
  pin: Pin,
  window: Window,    // Narrowed to leave room for the blocks above.
  clear_below: Int,  // A range that ends by here disturbs none of those blocks.
}

fn Slot.latest_start(self) -> Int { min(@pin.core.start, @window.high - @pin.min_count) }

// Places each block that has a pin. The result is in order of the cores. `window_of` says how far a
// block may reach around its core.
pub fn place(all: [Block], window_of: fn(Block, Range) -> Window) -> Outcome {
  var slots = List<Slot>()
  for index, block in all {
    pin = block.pin else continue
    window = window_of(block, pin.core)
    slots.push(Slot { block: index, pin, window, clear_below: window.high })
  }

  slots.sort_by_int(slot => slot.pin.core.start)
  stuck = leave_room(edit slots, all)
  if not stuck.is_empty() { return :stuck(stuck) }

  var placed = List<Placed>(), used_up_to = Map<Size, Int>()
  for edit slot in slots {
    block = all[slot.block]
    for host in block.hosts {
      if used_up_to.get(host) is some(end) { slot.window.low = max(slot.window.low, end) }
    }

    range = choose(block, slot)
    for host in block.hosts { used_up_to[host] = range.end() }
    placed.push(Placed { block: slot.block, range })
  }

  :placed(placed)
}

// The lowest block so far on a host, and where the one below it has to end.
data Above { slot: Size, limit: Int }

// Lowers the top of each window to where the next block on any of its hosts has to start.
fn leave_room(edit slots: List<Slot>, all: [Block]) -> List<Stuck> {
  var stuck = List<Stuck>(), next_on = Map<Size, Above>()
  for index in reverse 0..slots.size {
    hosts = all[slots[index].block].hosts
    var tightest: (Size, Size)? = none
    for host in hosts {
      above = next_on.get(host) else continue
      current_start = slots[above.slot].pin.span.start
      edit slot = slots[index]
      slot.clear_below = min(slot.clear_below, current_start)
      if above.limit < slot.window.high {
        slot.window.high = above.limit
        tightest = (host, above.slot)
      }
    }

    slot = slots[index]
    var limit = slot.latest_start()
    if slot.window.high < slot.pin.core.end() or limit < slot.window.low {
      neighbor = tightest.map(((host, at)) => {
        Neighbor { user: all[slots[at].block].user, host, core: slots[at].pin.core }
      })

      stuck.push(Stuck { block: slot.block, obstacle: obstacle_to(slot, neighbor) })
      limit = slot.pin.core.start  // So that the blocks below aren't blamed for this one.
    }

    for host in hosts { next_on[host] = Above { slot: index, limit } }
  }

  stuck.reversed()
}

fn obstacle_to(slot: Slot, neighbor: Neighbor?) -> Obstacle {
  if slot.window.low > slot.pin.core.start { return :reserved_id(slot.window.low - 1) }
  if neighbor is some(next) { return :crowded_by(next) }
  if slot.window.high < ranges.id_limit { return :reserved_id(slot.window.high) }
  if slot.window.low > 0 { :reserved_id(slot.window.low - 1) } else { :out_of_ids }
}

// Best is a range that some host has already, then one that keeps all of every range in use, and
// last one that slides as little as it can.
fn choose(block: Block, slot: Slot) -> Range {
  Slot { pin, window, .. } = slot
  from = max(pin.span.start, window.low)

  // No range in use is moved just to make this one as large as its idle copies.
  has_room = from + pin.full_count <= min(slot.clear_below, window.high)
  wanted = if has_room { pin.full_count } else { pin.min_count }
  whole = Range { start: pin.span.start, count: max(pin.span.count, wanted) }
  fitting = (block.held.map(held => held.range) + [whole]).filter(range => {
    range.contains(pin.core)
      and range.count >= wanted
      and window.low <= range.start
      and range.end() <= window.high
  })

  if fitting.first_where(range => range.end() <= slot.clear_below) is some(range) { return range }
  if fitting.first() is some(range) { return range }

  to_keep_start = pin.core.end() - from
  count = min(max(wanted, to_keep_start), window.high - window.low)
  earliest = max(window.low, pin.core.end() - count)
  latest = min(pin.core.start, window.high - count)
  Range { start: pin.span.start.clamp(earliest, latest), count }
}
