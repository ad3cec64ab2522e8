import ./samples { fleet_of, host }

// The window around the first block's ids in use, where ids below 10 are the system's.
fn window_in(take hosts: List<Host>) -> (Int, Int) {
  accounts = fleet_of(hosts).accounts()
  block = blocks.needed_by(accounts[0], hosts)[0]
  window =
    Reserved.of(hosts, accounts, 10).window(block, block.pin?.core else panic("none is in use"))
  (window.low, window.high)
}

test "a block can't grow into the system's ids" {
  expect window_in([host("a", "ann:20:10", [25])]) == (10, id_limit)
  expect window_in([host("a", "ann:2:3", [3])]) == (2, 5)
  expect window_in([host("a", "ann:5:10", [12]), host("b", "ann:5:10")]) == (5, id_limit)
}

test "a block may have the system ids that every host gives its user, on any line" {
  expect window_in([host("a", "ann:2:3 ann:5:2", [3]), host("b", "ann:1:5 ann:4:4")]) == (2, 7)
  expect window_in([host("a", "ann:2:3 ann:6:2", [3]), host("b", "ann:0:10")]) == (2, 5)
}

test "a system id that one host gives doesn't spread" {
  expect window_in([host("a", "ann:0:20", [15]), host("b", "")]) == (10, id_limit)
  expect window_in([host("a", "ann:0:20", [3]), host("b", "")]) == (4, 4)
}

test "a stray stops a block, unless another host gives it to the same user" {
  expect window_in([host("a", "ann:20:10 di:40:5", [14, 25, 41]), host("b", "", [22, 27, 50])])
    == (15, 50)
}
