// Runs of user or group ids.
import json { Json }
import sorted { SortedMap }

// One past the highest id. The kernel takes 2^32 - 1 to mean "no id".
pub const id_limit = 4_294_967_295

pub type Id = Int where 0 <= it < id_limit
pub type Count = Int where 1 <= it <= id_limit

pub data Range { start: Id, count: Count } where start + count <= id_limit
pub Range is Json, Ordered

pub spec fn has_id(range: Range, id: Int) -> Bool { range.start <= id < range.start + range.count }

// `end` is one past the last id.
pub fn between(start: Int, end: Int) -> Range { Range { start, count: end - start } }

// One past the range's last id.
pub fn Range.end(self) -> Int { @start + @count }

pub fn Range.text(self) -> Text { "{@start}:{@count}" }

pub fn Range.overlaps(self, other: Range) -> Bool { @start < other.end() and other.start < @end() }

pub fn Range.contains(self, other: Range) -> Bool {
  @start <= other.start and other.end() <= @end()
}

// The smallest range that contains them all, or none if there are none.
pub fn span(all: [Range]) -> Range? {
  between(try all.map(range => range.start).min(), try all.map(range => range.end()).max())
}

// Sorts the ranges, and joins those that overlap. Those that only touch stay apart.
pub fn merged(all: [Range]) -> List<Range> {
  var joined = List<Range>()
  for range in all.sorted() {
    if joined.last() is some(last) and last.overlaps(range) {
      joined[joined.size - 1] = between(last.start, max(last.end(), range.end()))
    } else {
      joined.push(range)
    }
  }

  joined
}

// Returns the position of the first range that overlaps `wanted`. They have to be sorted and apart.
pub fn find_overlap(apart: [Range], wanted: Range) -> Int? {
  at = apart.partition_point(range => range.end() <= wanted.start)
  if (try apart.get(at)).overlaps(wanted) { at } else { none }
}

// Ranges that are apart, and can be added in any order.
pub type Layout { by_end: SortedMap<Int, Range> = SortedMap.new() }

pub fn Layout.new() -> Layout { Layout {} }
pub fn Layout.size(self) -> Int { @by_end.size }
pub fn Layout.in_order(self) -> List<Range> { @by_end.values() }

pub fn Layout.is_free(self, wanted: Range) -> Bool {
  var above = @by_end.iter().greater_than(wanted.start)
  not (above.next() is some(next) and next.value.overlaps(wanted))
}

// The range has to be free.
pub fn Layout.add(edit self, range: Range) { _ = @by_end.put(range.end(), range) }

// Returns the ids that are in the range.
pub fn Range.select(self, sorted_ids: [Id]) -> [Id] {
  proved require sorted_ids.is_sorted()  // Testing this at each call would take quadratic time.
  claim every id in sorted_ids {
    if @start <= id < @start + @count {
      result.has(id) and result[0] <= id <= result[result.size - 1]
    }
  }

  from = sorted_ids.partition_point(id => id < @start)
  to = sorted_ids.partition_point(id => id < @end())
  sorted_ids[from..to]
}
