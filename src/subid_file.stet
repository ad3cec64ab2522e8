// Reads and writes a subuid or subgid file, whose lines are name:start:count.
import ./ranges { Count, Id, Range, id_limit }

// Linux allows a login name 256 bytes, with its terminator.
pub type UserName = Text where is_user_name(it)

pub fn is_user_name(name: Str) -> Bool {
  1 <= name.size <= 255 and name.bytes.all(byte => byte > ' ' and byte != ':' and byte != 0x7f)
}

pub data Entry { user: Text, range: Range }

pub table Fault | reason: Str {
  fields        | "isn't three fields separated by colons"
  name          | "the name is empty or too long, or has a space or a control character"
  start         | "the start isn't a plain decimal number from 0 to 4294967294"
  count         | "the count isn't a plain decimal number from 1 to 4294967295"
  too_high      | "the range goes past the highest id, 4294967294"
  dos_break     | "ends with a carriage return"
}

// A remark is a blank line, or one that starts with #.
pub type Meaning = entry(Entry) | remark | malformed(Fault)

// A line keeps its text, so that writing it can't change it.
pub data Line { text: Text, meaning: Meaning }

// The format, for claims. It shares no code with the parser.
pub spec fn is_remark(line: [u8]) -> Bool {
  line.starts_with("#") or every char in utf8_chars(line) { is_blank_char(char) }
}

spec fn is_name(name: [u8]) -> Bool {
  1 <= name.size <= 255 and every byte in name { byte > 0x20 and byte != 0x7f and byte != ':' }
}

// The line is exactly this entry's name:start:count, with its numbers in plain decimal.
pub spec fn spells(line: [u8], entry: Entry) -> Bool {
  not line.starts_with("#")
    and is_name(entry.user)
    and line == "{entry.user}:{entry.range.start}:{entry.range.count}"
}

pub spec fn is_malformed(line: [u8]) -> Bool {
  not is_remark(line) and every entry: Entry { not spells(line, entry) }
}

pub spec fn means(line: [u8], meaning: Meaning) -> Bool {
  match meaning {
    :entry(entry) => spells(line, entry)
    :remark => is_remark(line)
    :malformed(_) => is_malformed(line)
  }
}

// A file that ends with a line break has an empty last line here, and so does an empty file.
pub fn parse(file: Str) -> List<Line> {
  claim result.map(line => line.text).join("\n") == file
  claim result.size == file.parts('\n').size
  claim every index, line in result {
    line.text == file.parts('\n')[index] and means(line.text, line.meaning)
  }

  texts = file.split('\n').list()
  lines = texts.map(text => Line { text, meaning: meaning_of(text) })
  prove lines.map(line => line.text) == texts
  lines
}

pub fn write(lines: [Line]) -> Text { lines.map(line => line.text).join("\n") }

pub proof fn writes_back_the_same(file: Str) { claim write(parse(file)) == file }

fn meaning_of(line: Str) -> Meaning {
  claim if result is :entry(entry) { spells(line, entry) }
  claim (result is :remark) == is_remark(line)
  claim every entry: Entry {
    if spells(line, entry) { result == :entry(entry) }
  }

  if line.is_blank() or line.starts_with("#") { return :remark }
  if line.ends_with("\r") { return :malformed(:dos_break) }

  [user, start_field, count_field] = line.split(':').list() else return :malformed(:fields)
  if not is_user_name(user) { return :malformed(:name) }
  start = start_in(start_field) else return :malformed(:start)
  count = count_in(count_field) else return :malformed(:count)
  if start + count > id_limit { return :malformed(:too_high) }
  :entry(Entry { user, range: Range { start, count } })
}

fn start_in(field: Str) -> Id? { Id.of(try plain_number(field)) }
fn count_in(field: Str) -> Count? { Count.of(try plain_number(field)) }

// A leading zero is refused, since shadow's tools read that as octal and others as decimal.
fn plain_number(field: Str) -> Int? {
  claim if result is some(number) { number >= 0 and field == decimal(number) }
  claim every number: Int {
    if number >= 0 and field == decimal(number) { result == number }
  }

  proof one_decimal(field)
  if field.size > 1 and field.starts_with("0") { return none }
  field.parse_digits(10)
}

pub fn Entry.line(self) -> Line {
  Line { text: "{@user}:{@range.text()}", meaning: :entry(self) }
}

// Lines are numbered from 1.
pub data BadLine { number: Int, text: Text, fault: Fault }

pub fn bad_lines(lines: [Line]) -> List<BadLine> {
  claim every index, line in lines {
    if line.meaning is :malformed(fault) {
      any bad in result {
        bad.number == index + 1 and bad.text == line.text and bad.fault == fault
      }
    }
  }

  claim result.size == lines.count(line => line.meaning is :malformed(_))

  var found = List<BadLine>()
  for index, line in lines {
    if line.meaning is :malformed(fault) {
      found.push(BadLine { number: index + 1, text: line.text, fault })
    }
  }

  found
}

pub fn entries(file: Str) -> List<Entry> {
  // Each entry is here as often as the file has its line.
  claim every entry: Entry {
    result.count_of(entry) == file.parts('\n').count(line => spells(line, entry))
  }

  var found = List<Entry>()
  for line in file.split('\n').list() {
    if meaning_of(line) is :entry(entry) { found.push(entry) }
  }

  found
}

// A file's last line break ends a line, and doesn't begin another.
spec fn lines_in(file: [u8]) -> [List<u8>] {
  parts = file.parts('\n')
  if parts[parts.size - 1].size == 0 { parts[..parts.size - 1] } else { parts }
}

// The malformed lines and the remarks.
pub fn other_lines(file: Str) -> List<Text> {
  claim result.map(line => line.bytes)
    == lines_in(file).filter(line => is_remark(line) or is_malformed(line))

  var lines = file.split('\n').list(), found = List<Text>()
  if lines.last() is some(last) and last.is_empty() { _ = lines.pop() }
  for done, line in lines {
    invariant found.map(it => it.bytes)
      == lines_in(file)[..done].filter(it => is_remark(it) or is_malformed(it))

    if meaning_of(line) is not :entry(_) { found.push(line) }
  }

  found
}
