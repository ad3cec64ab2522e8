// Chooses the ranges for one set of linked hosts. Nothing here, or in the modules that place each
// kind of block, is proved.
import ./blocks { Block, LoginLine }
import ./idle
import ./logins { Logins }
import ./obstacles { Refusal }
import ./outcome { Outcome, Stuck }
import ./pinned
import ./ranges { Range }
import ./reserved { Reserved, Window }

// A range to write on each of the block's hosts.
pub data Grant { block: read Block, range: Range }

// Either every block has a range, or none does.
pub type Placement = granted(List<Grant>) | refused(List<Refusal>)

pub fn place(all: [Block], login_lines: [LoginLine], reserved: Reserved) -> Placement {
  missing = logins.find_missing(login_lines, reserved)
  if not missing.is_empty() { return :refused(missing) }
  if find_flood(all, login_lines, max_extra_lines) is some(flood) { return :refused([flood]) }

  login_ids = Logins.of(login_lines)
  contested = login_ids.find_shared()
  if not contested.is_empty() { return :refused(contested) }

  match place_around(all, reserved, login_ids) {
    :placed(placed) => {
      var grants = placed.map(it => Grant { block: all[it.block], range: it.range })
      covered = login_ids.covered_by(all, placed)
      for index, line in login_lines {
        if not covered.has(index) {
          grants.push(Grant { block: line.block, range: line.range() })
        }
      }

      :granted(grants)
    }
    :stuck(stuck) =>
      :refused(stuck.map(it => Refusal { block: all[it.block], obstacle: it.obstacle }))
  }
}

// Each of a shared user's ranges is copied to all their hosts, so one report could ask for more
// lines than fit in memory. A user's first range doesn't count, since administrators record the
// homes.
pub const max_extra_lines = 1_000_000

// Blames the user who needs the most extra lines, if they come to over `limit` in all.
fn find_flood(all: [Block], login_lines: [LoginLine], limit: Int) -> Refusal? {
  var counted = List<read Block>()
  for block in all { counted.push(block) }
  for line in login_lines { counted.push(line.block) }

  var extra = Map<Size, Int>(), first = 0  // By the position of a user's first block.
  for index, block in counted {
    if block.user != counted[first].user { first = index }
    if index > first { extra.get_or_insert(first, 0) += block.new_lines() }
  }

  if extra.values().sum() <= limit { return none }
  worst = try extra.entry_list().max_by(it => it.value)
  Refusal { block: counted[worst.key], obstacle: :too_many_lines(worst.value) }
}

// It first tries without regard to the login ids, so that one is blamed only if it's in the way.
fn place_around(all: [Block], reserved: Reserved, login_ids: Logins) -> Outcome {
  unhindered = place_ranges(
    all,
    reserved,
    (block, core) => reserved.window(block, core),
    (block, range) => reserved.lets_keep(block, range),
  )
  :placed(placed) = unhindered else return unhindered
  takers = placed.filter_map(it => {
    taken = try login_ids.taken_by(all[it.block], it.range)
    Stuck { block: it.block, obstacle: :login_in_the_way(taken) }
  })

  if takers.is_empty() { return unhindered }

  outcome = place_ranges(
    all,
    reserved,
    (block, core) => login_ids.narrow(reserved.window(block, core), block, core),
    (block, range) => reserved.lets_keep(block, range) and login_ids.taken_by(block, range) is none,
  )
  :stuck(stuck) = outcome else return outcome

  // If none of those is stuck itself, one has crowded another block by sliding.
  stuck_blocks = Set.of(stuck.map(it => it.block))
  stuck_takers = takers.filter(it => stuck_blocks.has(it.block))
  :stuck(if stuck_takers.is_empty() { takers } else { stuck_takers })
}

fn place_ranges(
  all: [Block],
  reserved: Reserved,
  window_of: fn(Block, Range) -> Window,
  may_keep: fn(Block, Range) -> Bool,
) -> Outcome {
  match take pinned.place(all, window_of) {
    :placed(in_use) => idle.place(all, in_use, reserved, may_keep)
    :stuck(stuck) => :stuck(stuck)
  }
}
