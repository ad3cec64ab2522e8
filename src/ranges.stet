// Runs of user or group ids.
import json { Json }

// One past the highest id. The kernel takes 2^32 - 1 to mean "no id".
pub const id_limit = 4_294_967_295

pub type Id = Int where 0 <= it < id_limit
pub type Count = Int where 1 <= it <= id_limit

pub data Range { start: Id, count: Count } where start + count <= id_limit
pub Range is Json, Ordered

// One past the range's last id.
pub fn Range.end(self) -> Int { @start + @count }

pub fn Range.text(self) -> Text { "{@start}:{@count}" }

pub fn Range.overlaps(self, other: Range) -> Bool { @start < other.end() and other.start < @end() }

// Returns the ids that are in the range.
pub fn Range.select(self, sorted_ids: [Id]) -> [Id] {
  require sorted_ids.is_sorted()
  claim every id in sorted_ids {
    if @start <= id < @start + @count { result.size > 0 and result[0] <= id <= result[result.size - 1] }
  }

  from = sorted_ids.partition_point(id => id < @start)
  to = sorted_ids.partition_point(id => id < @end())
  sorted_ids[from..to]
}
