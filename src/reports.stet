// What an agent says about its host.
import json { Json }
import ./ranges { Id }

// The two files are independent, and follow the same rules.
pub type FileKind = subuid | subgid
pub FileKind is Json

// The ids hold 65,535 ranges of the usual size, so this leaves room.
pub const max_lines = 100_000

pub type FileText = Text where it.count("\n") <= max_lines, "can't have over 100,000 lines"
pub type VolumeName = Text where 1 <= it.size <= 1_024

// Only `collected_at`, which is by the agent's clock, has a default. An agent that left out `uids`
// would seem to have no containers running, and a fix could then take their ids.
pub data Report is Json {
  subuid: FileText,
  subgid: FileText,
  volumes: List<VolumeName>,
  uids: List<Id>,
  gids: List<Id>,
  collected_at: Moment? = none,
}

pub fn Report.file(self, kind: FileKind) -> Str {
  match kind {
    :subuid => @subuid
    :subgid => @subgid
  }
}

// The ids of that file's kind that running containers own.
pub fn Report.in_use(self, kind: FileKind) -> [Id] {
  match kind {
    :subuid => @uids
    :subgid => @gids
  }
}
