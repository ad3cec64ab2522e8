// A line for a single id below the first free one names a login id, which a fix leaves with its
// user. Their other hosts need it too, and nobody else may have it on any of them.
import ./blocks { Block, LoginLine }
import ./obstacles { Login, Refusal }
import ./outcome { Placed }
import ./ranges { Id, Range }
import ./reserved { Reserved, Window }

// The login ids that a fix would have to give a user on a host where they're reserved.
pub fn find_missing(lines: [LoginLine], reserved: Reserved) -> List<Refusal> {
  var refusals = List<Refusal>()
  for line in lines {
    if not reserved.lets_keep(line.block, line.range()) {
      refusals.push(Refusal { block: line.block, obstacle: :login_missing(line.id) })
    }
  }

  refusals
}

// `line` is a position in `Logins.lines`. `run` goes up wherever the user changes, so that a search
// can pass over one user's ids.
data Mark { id: Id, user: Str, line: Size, run: Int = 0 }

// The login ids of some linked hosts. `by_host` has those that each host has to have, in order.
pub type Logins { lines: [LoginLine], by_host: Map<Size, List<Mark>> }

pub fn Logins.of(lines: [LoginLine]) -> Logins {
  var by_host = Map<Size, List<Mark>>()
  for index, line in lines {
    mark = Mark { id: line.id, user: line.block.user, line: index }
    for host in line.block.hosts { by_host.get_or_insert(host, []).push(mark) }
  }

  for _, edit marks in by_host {
    marks.sort_by_int(mark => mark.id)
    for at in 1..marks.size {
      marks[at].run = marks[at - 1].run + if marks[at].user == marks[at - 1].user { 0 } else { 1 }
    }
  }

  Logins { lines, by_host }
}

// Where several users have one login id on a host, it blames all but the first.
pub fn Logins.find_shared(self) -> List<Refusal> {
  var blamed = Set<Size>(), refusals = List<Refusal>()
  for host, marks in @by_host {
    for same in marks.chunks_by(mark => mark.id) {
      for mark in same[1..] {
        if not blamed.add(mark.line) { continue }
        other = Login { user: same[0].user, host, id: mark.id }
        refusals.push(Refusal { block: @lines[mark.line].block, obstacle: :login_shared(other) })
      }
    }
  }

  refusals
}

// The lowest login id from `from` on that isn't this user's.
fn first_of_others(marks: [Mark], user: Str, from: Int) -> Mark? {
  next = try marks.get(marks.partition_point(it => it.id < from))
  if next.user != user {
    next
  } else {
    try marks.get(marks.partition_point(it => it.run <= next.run))
  }
}

// The highest one below `end`.
fn last_of_others(marks: [Mark], user: Str, end: Int) -> Mark? {
  last = try marks.get(marks.partition_point(it => it.id < end) - 1)
  if last.user != user {
    last
  } else {
    try marks.get(marks.partition_point(it => it.run < last.run) - 1)
  }
}

// Someone else's login id that the block would take, if it had this range.
pub fn Logins.taken_by(self, block: Block, range: Range) -> Login? {
  for host in block.hosts {
    marks = @by_host.get(host) else continue
    if first_of_others(marks, block.user, range.start) is some(it) and it.id < range.end() {
      return Login { user: it.user, host, id: it.id }
    }
  }

  none
}

// Leaves other users' login ids out of the window around `core`.
pub fn Logins.narrow(self, take window: Window, block: Block, core: Range) -> Window {
  for host in block.hosts {
    marks = @by_host.get(host) else continue
    if last_of_others(marks, block.user, core.end()) is some(below) {
      window.low = max(window.low, below.id + 1)
    }

    if first_of_others(marks, block.user, core.end()) is some(above) {
      window.high = min(window.high, above.id)
    }
  }

  window
}

// The positions of the lines that aren't needed, since a range that's been placed has their id.
// None of those ranges may have another user's.
pub fn Logins.covered_by(self, all: [Block], placed: [Placed]) -> Set<Size> {
  var covered = Set<Size>()
  for it in placed {
    marks = @by_host.get(all[it.block].hosts[0]) else continue
    from = marks.partition_point(mark => mark.id < it.range.start)
    to = marks.partition_point(mark => mark.id < it.range.end())
    for mark in marks[from..to] { covered.add(mark.line) }
  }

  covered
}
