import ./samples { fleet_of, host }

fn blocks_in(take hosts: List<Host>) -> List<Block> {
  fleet_of(hosts).accounts().flat_map(account => needed_by(account, hosts))
}

// Shows each block as its ranges, each with the number of hosts that give it.
fn held_in(take hosts: List<Host>) -> List<Text> {
  blocks_in(hosts).map(block => block.held.map(it => "{it.range.text()}x{it.holders}").join(" "))
}

test "a shared home makes one block, and a local user has one on each host" {
  hosts: List<Host> = [host("a", "ann:10:5 di:30:5"), host("b", "ann:50:9 di:30:5"), host("c", "")]
  expect held_in(hosts) == ["50:9x1 10:5x1", "30:5x1", "30:5x1"]
  expect blocks_in(hosts).map(block => block.hosts.value) == [[0, 1, 2], [0], [1]]
}

test "a user's lines stay apart unless they overlap" {
  expect held_in([host("a", "di:15:5 di:10:5")]) == ["10:5x1", "15:5x1"]
  expect held_in([host("a", "di:14:5 di:10:5 di:10:5")]) == ["10:9x1"]
}

test "several ranges are matched across hosts by where they overlap" {
  expect held_in([
    host("a", "ann:20:5 ann:40:5"),
    host("b", "ann:10:5 ann:20:5"),
    host("c", "ann:40:5"),
  ]) == ["20:5x2", "40:5x2 10:5x1"]
}

test "ranges in use that can't stay apart become one block" {
  expect held_in([host("a", "ann:10:5 ann:20:5", [10, 20]), host("b", "ann:10:20", [11, 22])])
    == ["10:20x1 10:5x1 20:5x1"]
}

test "only the ids within the user's own range on that host pin a block" {
  expect blocks_in([host("a", "ann:10:10", [9, 20]), host("b", "", [15])])[0].pin is none
  expect blocks_in([
    host("a", "ann:10:10", [18]),
    host("b", "ann:15:20", [21]),
    host("c", "ann:10:90"),
  ])[0].pin
    == Pin {
      core: ranges.between(18, 22),
      min_count: 20,
      full_count: 90,
      span: ranges.between(10, 35),
      running_on: [0, 1],
    }
}
