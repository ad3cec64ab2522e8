// Chooses the ranges for one set of linked hosts. Nothing here, or in the modules that place each
// kind of block, is proved.
import ./blocks { Block }
import ./idle
import ./logins { Logins }
import ./outcome { Outcome, Stuck }
import ./pinned
import ./reserved { Reserved }

// Each of a shared user's ranges is copied to all their hosts, so one report could ask for more
// lines than fit in memory. A user's first range doesn't count, since administrators record the
// homes.
pub const max_extra_lines = 1_000_000

// Blames the user who needs the most extra lines, if they come to over `limit` in all.
fn find_flood(all: [Block], limit: Int) -> Stuck? {
  var extra = Map<Size, Int>(), first = 0  // By the position of a user's first block.
  for index, block in all {
    if block.user != all[first].user { first = index }
    if index > first { extra.get_or_insert(first, 0) += block.new_lines() }
  }

  if extra.values().sum() <= limit { return none }
  worst = try extra.entry_list().max_by(it => it.value)
  Stuck { block: worst.key, obstacle: :too_many_lines(worst.value) }
}

// The blocks from `first_login` on are for login ids.
pub fn place(all: [Block], first_login: Size, barred: Reserved) -> Outcome {
  missing = logins.find_missing(all, first_login, barred)
  if not missing.is_empty() { return :stuck(missing) }
  if find_flood(all, max_extra_lines) is some(stuck) { return :stuck([stuck]) }

  login_ids = Logins.of(all, first_login)
  contested = login_ids.find_shared()
  if not contested.is_empty() { return :stuck(contested) }

  match take place_around(all[..first_login], barred, login_ids) {
    :placed(placed) => :placed(login_ids.add_lines(all, first_login, placed))
    :stuck(stuck) => :stuck(stuck)
  }
}

// It first tries without regard to the login ids, so that one is blamed only if it's in the way.
fn place_around(all: [Block], barred: Reserved, login_ids: Logins) -> Outcome {
  unhindered = place_ranges(all, barred, Logins.empty())
  :placed(placed) = unhindered else return unhindered
  takers = placed.filter_map(it => {
    taken = try login_ids.taken_by(all[it.block], it.range)
    Stuck { block: it.block, obstacle: :login_in_the_way(taken) }
  })

  if takers.is_empty() { return unhindered }

  outcome = place_ranges(all, barred, login_ids)
  :stuck(stuck) = outcome else return outcome

  // If none of those is stuck itself, one has crowded another block by sliding.
  stuck_blocks = Set.of(stuck.map(it => it.block))
  stuck_takers = takers.filter(it => stuck_blocks.has(it.block))
  :stuck(if stuck_takers.is_empty() { takers } else { stuck_takers })
}

fn place_ranges(all: [Block], barred: Reserved, avoided: Logins) -> Outcome {
  match take pinned.place(all, barred, avoided) {
    :placed(in_use) => idle.place(all, in_use, barred, avoided)
    :stuck(stuck) => :stuck(stuck)
  }
}
