// Runs of user or group ids.
import json { Json }

// One past the highest id. The kernel takes 2^32 - 1 to mean "no id".
pub const id_limit = 4_294_967_295

pub type Id = Int where 0 <= it < id_limit
pub type Count = Int where 1 <= it <= id_limit

pub data Range { start: Id, count: Count } where start + count <= id_limit
pub Range is Json, Ordered

// One past the range's last id.
pub fn Range.end(self) -> Int { @start + @count }

pub fn Range.text(self) -> Text { "{@start}:{@count}" }

pub fn Range.overlaps(self, other: Range) -> Bool { @start < other.end() and other.start < @end() }
