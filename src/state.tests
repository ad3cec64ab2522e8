// These tests break each rule in `State.rules` on purpose, since the routes never do.

const empty_report = Received {
  at: Moment.epoch(),
  report: Report { subuid: "", subgid: "", volumes: [], uids: [], gids: [] },
}

// Returns whether the rules let `user_id` make this edit. Hosts a and b are enrolled with the keys
// ka and kb, and only a has reported.
fn is_allowed(user_id: Str, make_edit: fn(edit State)) -> Bool {
  var before = State {}
  for name in ["a", "b"] { before.hosts.put(name, Enrollment { key_id: "k{name}" }) }
  before.reports.put("a", empty_report)
  var after = copy before, tx = saved_state.fake_tx(user_id, Moment.epoch())
  make_edit(edit after)
  saved_state.run_rules(before, after, edit tx)
  tx.broken_rule is none
}

test "only a host's own key changes its report" {
  expect is_allowed("key:kb", state => state.reports.put("b", empty_report))
  expect not is_allowed(each("key:ka", "boss", ""), state => state.reports.put("b", empty_report))
  expect not is_allowed("key:kb", state => state.reports.put("c", empty_report))
  expect not is_allowed("boss", state => state.reports.remove("a"))
}

// Whether a report that was collected at `sent` may replace one from `stored`, which is this old.
fn may_replace(stored: Moment?, age: Duration, sent: Moment?) -> Bool {
  var before = State {}
  before.hosts.put("a", Enrollment { key_id: "ka" })
  before.reports.put("a", dated(Moment.epoch(), stored))
  var after = copy before, tx = saved_state.fake_tx("key:ka", Moment.epoch() + age)
  after.reports.put("a", dated(tx.now, sent))
  saved_state.run_rules(before, after, edit tx)
  tx.broken_rule is none
}

fn dated(at: Moment, collected_at: Moment?) -> Received {
  Received { at, report: Report { ..empty_report.report, collected_at } }
}

test "for ten minutes, no older report replaces one" {
  (first, second) = (Moment.from_seconds(1), Moment.from_seconds(2))
  expect not may_replace(second, each(0s, 599s, -2m), first)
  expect may_replace(second, 10m, first) and may_replace(second, 0s, second)
  expect may_replace(first, 0s, second)
  expect may_replace(none, 0s, first) and may_replace(second, 0s, none)
}

test "a host that's removed leaves no report" {
  expect not is_allowed("boss", state => state.hosts.remove("a"))
  expect is_allowed("boss", state => {
    state.hosts.remove("a")
    state.reports.remove("a")
  })
}
