import ./fleet { Host }
import ./reserved { Reserved }
import ./samples { fleet_of, host }

// Ids below 10 are the system's.
fn outcome_in(take hosts: List<Host>) -> Text {
  accounts = fleet_of(hosts).accounts()
  all = accounts.flat_map(account => blocks.needed_by(account, hosts))
  reserved = Reserved.of(hosts, accounts, 10)
  parts = match place(all, (block, core) => reserved.window(block, core)) {
    :placed(placed) => placed.map(it => "{all[it.block].user}:{it.range.text()}")
    :stuck(stuck) => stuck.map(it => match it.obstacle {
      :crowded_by(next) => "{all[it.block].user} crowded by {next.user} on {hosts[next.host].name}"
      :reserved_id(id) => "{all[it.block].user} stopped by {id}"
      :out_of_ids => "{all[it.block].user} out of ids"
      else => panic("no other obstacle stops a block from being placed")
    })
  }

  parts.join(" ")
}

test "ranges in use that have no conflict stay where they are" {
  expect outcome_in([host("a", "bo:20:10 ann:10:10 di:30:5", [19, 20])]) == "ann:10:10 bo:20:10"
}

test "overlapping ranges in use slide apart" {
  expect outcome_in([host("a", "ann:20:10 bo:25:10", [21, 33])]) == "ann:20:10 bo:30:10"
  expect outcome_in([host("a", "ann:20:10 bo:25:10", [21, 33, 35])]) == "ann:15:10 bo:25:10"
}

test "a slide on one host carries on to another" {
  expect outcome_in([
    host("a", "ann:10:10 bo:15:10", [10, 24]),
    host("b", "bo:15:10 di:25:10", [24, 34]),
  ]) == "ann:10:10 bo:20:10 di:30:10"
}

test "a shared user in use in two places gets a range that has both" {
  expect outcome_in([host("a", "ann:10:10", [12]), host("b", "ann:40:10", [41])]) == "ann:10:40"
  expect outcome_in([host("a", "ann:10:10 di:45:5", [12, 45]), host("b", "ann:40:10", [41])])
    == "ann:10:32 di:45:5"
}

test "the one host where a range is in use outvotes the rest, but doesn't shrink them" {
  idle = host("b", "ann:40:10")
  expect outcome_in([host("a", "ann:10:10", [12]), idle, idle]) == "ann:10:10"
  expect outcome_in([host("a", "ann:10:3", [12]), idle, idle]) == "ann:10:10"
}

test "a range that replaces two has as many ids as they had, if there's room" {
  two = "ann:10:10 ann:20:10"
  expect outcome_in([host("a", two, [20]), host("b", two), host("c", "ann:10:11", [12])])
    == "ann:10:20"
}

test "a choice that leaves a neighbor alone beats the majority's" {
  other = host("b", "ann:15:10", [16])
  expect outcome_in([host("a", "ann:10:10 di:20:10", [16, 29]), other, other])
    == "ann:10:10 di:20:10"
}

test "there's no way when two users own one id, or there's no room" {
  expect outcome_in([host("a", "ann:10:10 bo:15:10", [17])]) == "ann crowded by bo on a"
  expect outcome_in([host("a", "ann:10:10 di:30:5", [12, 31]), host("b", "ann:40:10", [41])])
    == "ann crowded by di on a"
  expect outcome_in([host("a", "ann:10:10", [12, 30]), host("b", "ann:40:10", [41])])
    == "ann stopped by 30"
  expect outcome_in([host("a", "ann:0:20", [3]), host("b", "")]) == "ann stopped by 3"
}
