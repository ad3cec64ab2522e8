import ./fleet { Host }
import ./pinned
import ./samples { fleet_of, host }

// Lists each block's range, in order of user. Ids below 10 are the system's.
fn outcome_in(take hosts: List<Host>) -> Text {
  accounts = fleet_of(hosts).accounts()
  all = accounts.flat_map(account => blocks.needed_by(account, hosts))
  reserved = Reserved.of(hosts, accounts, 10)
  :placed(in_use) = pinned.place(all, (block, core) => reserved.window(block, core))
    else panic("the blocks in use don't fit")
  parts = match place(all, in_use, reserved, (block, range) => reserved.lets_keep(block, range)) {
    :placed(placed) => placed.map(it => "{all[it.block].user}:{it.range.text()}")
    :stuck(stuck) => stuck.map(it => "{all[it.block].user} is stuck")
  }

  parts.sorted().join(" ")
}

test "an idle range gives way to one in use" {
  expect outcome_in([host("a", "ann:10:10 bo:15:10", [22])]) == "ann:25:10 bo:15:10"
}

test "a range that straddles others is the one that moves" {
  expect outcome_in([host("a", "di:15:10 ann:10:10 bo:20:10")]) == "ann:10:10 bo:20:10 di:30:10"
}

test "a host that drifted gets what most hosts have, even if a local user has to move" {
  good = host("a", "ann:10:10")
  expect outcome_in([good, good, host("c", each("ann:10:99", "ann:50:10", ""))]) == "ann:10:10"
  expect outcome_in([good, good, host("c", "di:10:10")]) == "ann:10:10 di:20:10"
}

test "in a tie, the larger range wins, and then the one that moves nobody" {
  expect outcome_in([host("a", "ann:10:5"), host("b", "ann:30:10")]) == "ann:30:10"
  expect outcome_in([host("a", "ann:10:10"), host("b", "di:10:10 ann:30:10")])
    == "ann:30:10 di:10:10"
}

test "a new range avoids strays and the system's ids" {
  expect outcome_in([host("a", "ann:10:10 bo:10:10", [25])]) == "ann:10:10 bo:26:10"
  expect outcome_in([host("a", "ann:0:5 di:6:1"), host("b", "")]) == "ann:10:5 di:6:1"
}

test "the last id can be given out, and no more" {
  expect outcome_in([host("a", "ann:10:10 di:10:4294967275", [99])])
    == "ann:4294967285:10 di:10:4294967275"
  expect outcome_in([host("a", "ann:10:10 di:10:4294967276", [99])]) == "ann is stuck"
}
