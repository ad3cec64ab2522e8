// Rewrites a file to give its users new ranges, and touches no other line.
import json { Json }
import ./ranges { Range }
import ./reports { FileText }
import ./subid_file { Entry, Line }

// `line` is a number in the old file. A line that's added has no `line` or `from`, and one that's
// taken out has no `to`. That's a retired user's line, or one that its user no longer needs, as
// when it's folded into another of theirs.
pub data Change { user: Text, line: Int?, from: Range?, to: Range? }
pub Change is Json { writes_null = true }

// The host's agent has to be able to report the new text.
pub data Patch { text: FileText, changes: List<Change> }

// The file has no room for this user's new line.
pub data Full { user: Text }

// `wanted` is all the entries that the file is to have.
pub fn rewrite(file: Str, wanted: [Entry]) -> Patch {
  claim if succeeds and result.changes.is_empty() { result.text == file }

  old_lines = subid_file.parse(file)
  var unwritten = Set.of(wanted), outdated = Set<Int>()
  for index, line in old_lines {
    if line.meaning is :entry(entry) and not unwritten.swap_remove(entry) { outdated.add(index) }
  }

  // Each user's new ranges, last first.
  var spare = Map<Text, List<Range>>()
  for entry in reverse wanted {
    if unwritten.has(entry) { spare.get_or_insert(entry.user, []).push(entry.range) }
  }

  var lines = List<Line>(), changes = List<Change>()
  for index, line in old_lines {
    invariant if changes.is_empty() { lines == old_lines[..index] }

    if outdated.has(index) and line.meaning is :entry(Entry { user, range: from }) {
      to = spare.get_or_insert(user, []).pop()
      if to is some(range) {
        lines.push(Entry { user, range }.line())
      } else if index == old_lines.size - 1 {
        lines.push(end_of_file())  // The line above keeps its break, or a blank one would be lost.
      }

      changes.push(Change { user, line: index + 1, from, to })
    } else {
      lines.push(line)
    }
  }

  for user, left in spare {
    invariant if changes.is_empty() { lines == old_lines }

    for range in reverse left {
      append(edit lines, Entry { user, range }.line())
      changes.push(Change { user, line: none, from: none, to: range })
    }
  }

  text = FileText.of(subid_file.write(lines))
    else fail Full { user: changes.last()?.user else panic("the file was reported as it is") }

  Patch { text, changes }
}

// Leaves the file ending with a line break.
fn append(edit lines: List<Line>, take line: Line) {
  if lines.last() is some(last) and last.text.is_empty() { _ = lines.pop() }
  lines.push(line)
  lines.push(end_of_file())
}

// What follows a file's last line break.
fn end_of_file() -> Line { Line { text: "", meaning: :remark } }
