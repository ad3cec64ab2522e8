fn entry(user: Str, start: Id, count: Count) -> Meaning {
  :entry(Entry { user, range: Range { start, count } })
}

expect meaning_of("ann:100000:65536") == entry("ann", 100_000, 65_536)
expect meaning_of("1000:0:1") == entry("1000", 0, 1)
expect meaning_of("zoë@corp.example:4294967294:1") == entry("zoë@corp.example", id_limit - 1, 1)
expect meaning_of("ann:0:4294967295") == entry("ann", 0, id_limit)
expect meaning_of(each("", " \t", "# ann:1:1", "#ann:1:1")) == :remark

expect meaning_of(each("ann", "ann:1", "ann:1:1:", "ann:1:1:1")) == :malformed(:fields)
expect meaning_of(each(":1:1", " ann:1:1", "a n:1:1", "a\u{7f}:1:1")) == :malformed(:name)

expect meaning_of("ann:{each("", "-1", "+1", " 1", "010", "0x10", "4294967295")}:1")
  == :malformed(:start)

expect meaning_of("ann:1:{each("", "0", "1 ", "1e3", "4294967296", "99999999999999999999")}")
  == :malformed(:count)

expect meaning_of("ann:4294967294:2") == :malformed(:too_high)
expect meaning_of("ann:1:1\r") == :malformed(:dos_break)

test "a file is written back byte for byte" {
  file = each("", "\n", "ann:1:1", "ann:1:1\n", "# x\r\n\nann:01:1\n\n\nbo:2:2 \n")
  expect write(parse(file)) == file
}

test "an entry's line reads back as that entry" (user: UserName, range: Range) {
  if user.starts_with("#") { return }
  line = Entry { user, range }.line()
  expect parse(line.text) == [line]
}

test "malformed lines are numbered as an editor numbers them" {
  expect bad_lines(parse("# users\n\nann:1\nbo:1:1\ncy:x:1")) == [
    BadLine { number: 3, text: "ann:1", fault: :fields },
    BadLine { number: 5, text: "cy:x:1", fault: :start },
  ]
}

test "a name has at most 255 bytes" {
  expect meaning_of("{"a".repeat(255)}:1:1") is :entry(_)
  expect meaning_of("{"a".repeat(256)}:1:1") == :malformed(:name)
}
