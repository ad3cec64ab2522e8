// A line for a single id below the first free one names a login id, which a fix leaves with its
// user. Their other hosts need it too, and nobody else may have it on any of them.
//
// Here, `all` has the blocks of some linked hosts, and those from `first` on are for login ids.
import ./blocks { Block }
import ./obstacles { Login }
import ./outcome { Placed, Stuck }
import ./ranges { Id, Range }
import ./reserved { Reserved, Window }

// The login ids that a fix would have to give a user on a host where they're reserved.
pub fn find_missing(all: [Block], first: Size, reserved: Reserved) -> List<Stuck> {
  var stuck = List<Stuck>()
  for index in first..all.size {
    held = all[index].held[0]
    if not reserved.lets_keep(all[index], held) {
      stuck.push(Stuck { block: index, obstacle: :login_missing(held.range.start) })
    }
  }

  stuck
}

// `run` goes up wherever the user changes, so that a search can pass over one user's ids.
data Mark { id: Id, user: Str, block: Size, run: Int = 0 }

// The login ids that each host has to have, in order.
pub type Logins { by_host: Map<Size, List<Mark>> = Map() }

pub fn Logins.empty() -> Logins { Logins {} }

pub fn Logins.of(all: [Block], first: Size) -> Logins {
  var by_host = Map<Size, List<Mark>>()
  for index in first..all.size {
    mark = Mark { id: all[index].held[0].range.start, user: all[index].user, block: index }
    for host in all[index].hosts { by_host.get_or_insert(host, []).push(mark) }
  }

  for _, edit marks in by_host {
    marks.sort_by_int(mark => mark.id)
    for at in 1..marks.size {
      marks[at].run = marks[at - 1].run + if marks[at].user == marks[at - 1].user { 0 } else { 1 }
    }
  }

  Logins { by_host }
}

// Where several users have one login id on a host, it blames all but the first.
pub fn Logins.find_shared(self) -> List<Stuck> {
  var stuck = Map<Size, Stuck>()
  for host, marks in @by_host {
    for same in marks.chunks_by(mark => mark.id) {
      for mark in same[1..] {
        other = Login { user: same[0].user, host, id: mark.id }
        _ = stuck.get_or_insert(mark.block, Stuck {
          block: mark.block,
          obstacle: :login_shared(other),
        })
      }
    }
  }

  stuck.values()
}

// The lowest login id from `from` on that isn't this user's.
fn first_of_others(marks: [Mark], user: Str, from: Int) -> Mark? {
  next = try marks.get(marks.partition_point(it => it.id < from))
  if next.user != user {
    next
  } else {
    try marks.get(marks.partition_point(it => it.run <= next.run))
  }
}

// The highest one below `end`.
fn last_of_others(marks: [Mark], user: Str, end: Int) -> Mark? {
  last = try marks.get(marks.partition_point(it => it.id < end) - 1)
  if last.user != user {
    last
  } else {
    try marks.get(marks.partition_point(it => it.run < last.run) - 1)
  }
}

// Someone else's login id that the block would take, if it had this range.
pub fn Logins.taken_by(self, block: Block, range: Range) -> Login? {
  for host in block.hosts {
    marks = @by_host.get(host) else continue
    if first_of_others(marks, block.user, range.start) is some(it) and it.id < range.end() {
      return Login { user: it.user, host, id: it.id }
    }
  }

  none
}

// Leaves other users' login ids out of the window around `core`.
pub fn Logins.narrow(self, take window: Window, block: Block, core: Range) -> Window {
  for host in block.hosts {
    marks = @by_host.get(host) else continue
    if last_of_others(marks, block.user, core.end()) is some(below) {
      window.low = max(window.low, below.id + 1)
    }

    if first_of_others(marks, block.user, core.end()) is some(above) {
      window.high = min(window.high, above.id)
    }
  }

  window
}

// Gives each login id a line of its own, unless it's in a range that's been placed. None of those
// may have another user's.
pub fn Logins.add_lines(
  self,
  all: [Block],
  first: Size,
  take placed: List<Placed>,
) -> List<Placed> {
  var covered = Set<Size>()
  for it in placed {
    marks = @by_host.get(all[it.block].hosts[0]) else continue
    from = marks.partition_point(mark => mark.id < it.range.start)
    to = marks.partition_point(mark => mark.id < it.range.end())
    for mark in marks[from..to] { covered.add(mark.block) }
  }

  for index in first..all.size {
    if not covered.has(index) {
      placed.push(Placed { block: index, range: all[index].held[0].range })
    }
  }

  placed
}
