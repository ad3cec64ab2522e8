// These tests break each rule in `State.rules` on purpose, since the routes never do.

const empty_report = Received {
  at: Moment.epoch(),
  report: Report { subuid: "", subgid: "", volumes: [], uids: [], gids: [] },
}

// Returns whether the rules let `user_id` make this edit. Hosts a and b are enrolled with the keys
// ka and kb, and only a has reported.
fn is_allowed(user_id: Str, make_edit: fn(edit State)) -> Bool {
  var before = State {}
  for name in ["a", "b"] { before.hosts.put(name, Enrollment { key_id: "k{name}" }) }
  before.reports.put("a", empty_report)
  var after = copy before, tx = saved_state.fake_tx(user_id, Moment.epoch())
  make_edit(edit after)
  saved_state.run_rules(before, after, edit tx)
  tx.broken_rule is none
}

test "only a host's own key changes its report" {
  expect is_allowed("key:kb", state => state.reports.put("b", empty_report))
  expect not is_allowed(each("key:ka", "boss", ""), state => state.reports.put("b", empty_report))
  expect not is_allowed("key:kb", state => state.reports.put("c", empty_report))
  expect not is_allowed("boss", state => state.reports.remove("a"))
}

test "a host that's removed leaves no report" {
  expect not is_allowed("boss", state => state.hosts.remove("a"))
  expect is_allowed("boss", state => {
    state.hosts.remove("a")
    state.reports.remove("a")
  })
}
