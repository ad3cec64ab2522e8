// A file is in doubt if it has a malformed line, and a container on its host owns an id outside all
// of its ranges. That line may have been meant to grant the id, so a fix leaves the file alone.
import ./fleet { Host }
import ./ranges { has_id }
import ./subid_file { Entry, is_malformed, spells }

// No well-formed line of the file has the id.
spec fn is_stray(file: [u8], id: Int) -> Bool {
  every line in file.parts('\n') {
    every entry: Entry { not (spells(line, entry) and has_id(entry.range, id)) }
  }
}

pub spec fn is_in_doubt(host: Host) -> Bool {
  (any line in host.file.parts('\n') { is_malformed(line) })
    and any id in host.in_use { is_stray(host.file, id) }
}
