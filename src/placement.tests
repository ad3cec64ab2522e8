import ./fleet { Host }
import ./samples { fleet_of, host }

test "only the lines that are added for a user's extra ranges count toward the limit" {
  own = "ann:10:1 ann:11:1 bo:20:1 bo:21:1 bo:22:1 di:30:1 di:31:1"
  hosts: List<Host> = [host("a", own), host("b", "bo:22:1"), host("c", "")]
  all = fleet_of(hosts).accounts().flat_map(account => blocks.needed_by(account, hosts))
  expect find_flood(all, [], 5) is none
  expect find_flood(all, [], 4) is some(refusal)
    and refusal.block.user == "bo"
    and refusal.obstacle == :too_many_lines(3)
}
