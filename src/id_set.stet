// The ids that any of some ranges has. It's for proved code, and not for placing blocks.
import ./ranges { Range, has_id, id_limit }

pub spec fn is_in_any(all: [Range], id: Int) -> Bool {
  any range in all { has_id(range, id) }
}

// The runs are in order, with a gap after each.
spec fn are_spaced(runs: [Range]) -> Bool {
  every i in 0..runs.size {
    every j in 0..i { runs[j].start + runs[j].count < runs[i].start }
  }
}

pub type IdSet { runs: List<Range> }
  claim are_spaced(@runs)

pub spec fn IdSet.has(self, id: Int) -> Bool { is_in_any(@runs, id) }

pub fn IdSet.of(all: [Range]) -> IdSet {
  claim every id: Int { result.has(id) == is_in_any(all, id) }

  var sorted = copy all, runs = List<Range>()
  sorted.sort_by_int(range => range.start)
  for done, range in sorted {
    invariant are_spaced(runs)  // So only the last run can touch the next range.
    invariant every run in runs {
      every later in sorted[done..] { run.start <= later.start }
    }

    invariant every id: Int { is_in_any(runs, id) == is_in_any(sorted[..done], id) }

    if runs.last() is some(last) and range.start <= last.end() {
      runs[runs.size - 1] = ranges.between(last.start, max(last.end(), range.end()))
    } else {
      runs.push(range)
    }
  }

  IdSet { runs }
}

pub fn IdSet.contains(self, id: Int) -> Bool {
  claim result == @has(id)

  at = @runs.partition_point(run => run.end() <= id)
  @runs.get(at) is some(run) and run.start <= id
}

// `end` is one past the last id.
pub fn IdSet.has_all(self, start: Int, end: Int) -> Bool {
  claim if result {
    every id in start..end { @has(id) }
  }

  at = @runs.partition_point(run => run.end() <= start)
  @runs.get(at) is some(run) and run.start <= start and end <= run.end()
}

pub fn IdSet.size(self) -> Int {
  claim result == range_list(0, id_limit).count(id => @has(id))

  var total = 0
  spec var end = 0
  for done, run in @runs {
    invariant end == if done == 0 { 0 } else { @runs[done - 1].start + @runs[done - 1].count }
    invariant total == range_list(0, end).count(id => @has(id))

    prove every id in end..run.start { not @has(id) }
    prove range_list(end, run.start).count(id => @has(id)) == 0
    prove range_list(run.start, run.start + run.count).count(id => @has(id)) == run.count
    total += run.count
    spec end = run.start + run.count
  }

  prove every id in end..id_limit { not @has(id) }
  total
}
