// A file is in doubt if it has a malformed line, and a container on its host owns an id outside all
// of its ranges. That line may have been meant to grant the id, so a fix leaves the file alone.
import ./fleet { Host }
import ./id_set { IdSet }
import ./ranges { Id, has_id }
import ./subid_file { Entry, Line, is_malformed, spells }

// No well-formed line of the file has the id.
spec fn is_stray(file: [u8], id: Int) -> Bool {
  every line in file.parts('\n') {
    every entry: Entry { not (spells(line, entry) and has_id(entry.range, id)) }
  }
}

pub spec fn is_in_doubt(host: Host) -> Bool {
  (any line in host.file.parts('\n') { is_malformed(line) })
    and any id in host.in_use { is_stray(host.file, id) }
}

// The number of the file's first malformed line, and the lowest id that's owned outside its ranges.
pub data Doubt { line: Int, id: Id }

pub fn find(host: Host) -> Doubt? {
  claim (result is not none) == is_in_doubt(host)
  claim if result is some(Doubt { line, .. }) {
    host.file.parts('\n').find_where(it => is_malformed(it)) == line - 1
  }

  claim if result is some(Doubt { id, .. }) {
    host.in_use.has(id) and is_stray(host.file, id) and every other in host.in_use {
      if is_stray(host.file, other) { id <= other }
    }
  }

  if host.in_use.is_empty() { return none }  // This saves parsing the file.

  lines = subid_file.parse(host.file)
  first_bad = try lines.find_where(line => line.meaning is :malformed(_))
  granted = ids_granted(lines)
  prove every id: Int { granted.has(id) == not is_stray(host.file, id) }
  Doubt { line: first_bad + 1, id: try host.in_use.first_where(id => not granted.contains(id)) }
}

fn ids_granted(lines: [Line]) -> IdSet {
  claim every id: Int {
    result.has(id) == any line in lines { line.meaning is :entry(it) and has_id(it.range, id) }
  }

  IdSet.of(lines.filter_map(line => if line.meaning is :entry(it) { it.range } else { none }))
}
