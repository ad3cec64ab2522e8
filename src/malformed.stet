// A file's malformed lines, as a report's receipt and a fix list them.
import json { Json }
import ./reports { FileKind }
import ./subid_file { is_malformed }

pub data Malformed is Json { file: FileKind, line: Int, text: Text, reason: Text }

pub fn malformed_in(file: FileKind, text: Str) -> List<Malformed> {
  claim every index, line in text.parts('\n') {
    if is_malformed(line) {
      any it in result { it.file == file and it.line == index + 1 and it.text == line }
    }
  }

  claim result.size == text.parts('\n').count(line => is_malformed(line))

  subid_file.bad_lines(subid_file.parse(text))
    .map(bad => Malformed { file, line: bad.number, text: bad.text, reason: bad.fault.reason })
}
