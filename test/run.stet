// Runs the built server at a large fleet's size, and on the largest report that it takes.
// Each scene begins with no hosts, and with every user's home on the volume "nfs".
import exec
import json { Json }
import settings
import web
import ./calls {
  Conflicts, enroll, file_for, large_reply, log_in, play, put, remove_host, report, start, start_of,
}

data NewFile is Json { host: Text, file: Text, text: Text }
data Fix is Json { files: List<NewFile>, blocked: List<json.RawJson>, left_out: List<json.RawJson> }
data Totals is Json { files: Int, changes: Int, left_out: Int }
data Gain is Json { now: Totals, after: Totals }
data Stop is Json { host: Text, user: Text, file: Text, id: Int }
data Drain is Json { stop: List<Stop>, totals: Gain }
data Kept is Json { host: Text, user: Text }

const host_count = 200
const user_count = 1_000
const max_lines = 100_000
const users: List<Text> = List.filled_by(user_count, user => "u{user}")

fn ask_for_fix(admin: web.Client, retired: [Text] = []) -> Fix {
  var path: Url = "/fix"
  for user in retired { path = path.add_query_param("retire", user) }
  json.decode<Fix>(admin.request(path, large_reply).body)
}

fn ask_for_drain(admin: web.Client, keep: List<Kept>) -> Drain {
  body = json.object().put("keep", keep).finish()
  request = web.Request { ..large_reply, method: "POST", body: :bytes("application/json", body) }
  json.decode<Drain>(admin.request("/drain", request).body)
}

// Every tenth user has a container running.
fn ids_in_use() -> List<Int> {
  List.filled_by(user_count / 10, tenth => start_of(tenth * 10) + 999)
}

// Every host has drifted for a different user. Returns their agents.
fn add_drifted_hosts(admin: web.Client, url: Url) -> List<web.Client> {
  agents = List.filled_by(host_count, host => enroll(admin, url, "h{host}"))
  for host, agent in agents { report(agent, file_for(users, host), "nfs", ids_in_use()) }
  agents
}

// Every file that has drifted is in doubt, and one more host has nothing wrong.
fn add_hosts_in_doubt(admin: web.Client, url: Url) {
  for host in 0..host_count {
    report(
      enroll(admin, url, "h{host}"),
      file_for(users, host) + "oops\n",
      "nfs",
      ids_in_use() + [0],
    )
  }

  report(enroll(admin, url, "sound"), file_for(users), "nfs", [])
}

// The hosts in doubt, and one where a container's id is in two users' ranges.
fn add_stuck_hosts(admin: web.Client, url: Url) {
  add_hosts_in_doubt(admin, url)
  report(enroll(admin, url, "stuck"), file_for(users, 0), "nfs", [start_of(1)])
}

// A host that was rebuilt in reverse order joins 999 others, and has two containers running.
fn add_rebuilt_fleet(admin: web.Client, url: Url) {
  usual = file_for(users)
  for host in 0..999 { report(enroll(admin, url, "h{host}"), usual, "nfs", []) }
  report(enroll(admin, url, "rebuilt"), file_for(users.reversed()), "nfs", [
    start_of(0),
    start_of(1),
  ])
}

// As many lines as a file may have, each of which overlaps the next.
fn overlapping_file() -> Text {
  List.filled_by(max_lines, user => "local{user}:{100_000 + user * 90}:100\n").join("")
}

// An id in every other line of that file.
fn overlapping_ids() -> List<Int> { List.filled_by(max_lines / 2, half => 100_050 + half * 180) }

fn flood_start(line: Int) -> Int { start_of(user_count) + line * 10 }

// 90,000 small ranges above the fleet's own, dealt out to this many of its users.
fn flood_file(flooded: Int) -> Text {
  List.filled_by(90_000, line => "u{line % flooded}:{flood_start(line)}:10\n").join("")
}

fn undo_drift_after_a_kill(admin: web.Client, url: Url, edit server: exec.Child) {
  agents = add_drifted_hosts(admin, url)
  _ = exec.stop(server, :kill, 0s)
  server = start()

  // Each file has one mismatch, and two lines that overlap.
  if admin.get_json<Conflicts>("/conflicts").total != host_count * 2 * 3 {
    panic("wrong conflicts")
  }

  (fix, mended) = (ask_for_fix(admin), file_for(users))
  if fix.files.size != host_count * 2 or fix.files.any(file => file.text != mended) {
    panic("the fix doesn't undo the drift")
  }

  // The agents' keys have outlasted the kill too.
  for agent in agents { report(agent, mended, "nfs", ids_in_use()) }
}

fn fix_the_longest_file(admin: web.Client, url: Url) {
  _ = add_drifted_hosts(admin, url)
  (large, ids) = (enroll(admin, url, "large"), overlapping_ids())
  report(large, overlapping_file(), "scratch", ids)
  if admin.get_json<Conflicts>("/conflicts?host=large").total != max_lines * 2 {
    panic("wrong conflicts on the large host")
  }

  sheet = admin.request("/conflicts.csv?host=large", large_reply)
  if sheet.body.count(byte => byte == '\n') != max_lines * 2 + 1 { panic("the sheet lacks rows") }

  for file in ask_for_fix(admin).files {
    if file.host == "large" and file.file == "subuid" { report(large, file.text, "scratch", ids) }
  }

  if admin.get_json<Conflicts>("/conflicts?host=large").total != 0 { panic("conflicts are left") }
}

// One host gives shared users so many ranges that no fix could copy them to all the others.
fn block_a_flood(admin: web.Client, url: Url) {
  _ = add_drifted_hosts(admin, url)
  report(enroll(admin, url, "apart"), "di:100000:10\ned:100000:10\n", "scratch", [])
  flood = enroll(admin, url, "flood")
  for (flooded, running) in [(1, 0), (1, 90_000), (user_count, 0), (user_count, 90_000)] {
    report(flood, flood_file(flooded), "nfs", List.filled_by(running, line => flood_start(line)))
    fix = ask_for_fix(admin)
    if fix.files.size != 2 or fix.files.any(file => file.host != "apart") {
      panic("a host that no home links to the flood didn't get its fix")
    }

    if fix.blocked.size != 2 or fix.left_out.size != (host_count + 1) * 2 {
      panic("the flood doesn't block a user")
    }
  }
}

// One of the files in doubt has as many lines as a file may have.
fn hold_back_files_in_doubt(admin: web.Client, url: Url) {
  add_hosts_in_doubt(admin, url)
  report(
    enroll(admin, url, "large"),
    overlapping_file() + "oops",
    "scratch",
    overlapping_ids() + [0],
  )
  held = ask_for_fix(admin)
  if not held.files.is_empty() or held.blocked.size != (host_count + 1) * 2 {
    panic("each file in doubt isn't held back once")
  }
}

// Homes link the stuck host to all but one. Its block is enough, so the files in doubt add none.
fn leave_out_linked_hosts(admin: web.Client, url: Url) {
  add_stuck_hosts(admin, url)
  report(enroll(admin, url, "apart"), "", "scratch", [])
  stuck = ask_for_fix(admin)
  if stuck.blocked.size != 2 or stuck.left_out.size != (host_count + 2) * 2 {
    panic("the wrong hosts are left out")
  }
}

// One user has all but one of a file's lines, and runs in each. Only the last is in someone's way.
fn drain_the_longest_file(admin: web.Client, url: Url) {
  add_stuck_hosts(admin, url)
  ids = List.filled_by(max_lines - 1, line => flood_start(line))
  last = ids[ids.size - 1]
  file = ids.map(id => "di:{id}:10\n").join("") + "ed:{last}:5\n"
  report(enroll(admin, url, "large"), file, "scratch", ids)
  plan = ask_for_drain(admin, [])
  if plan.stop.filter(it => it.host == "large")
      != [Stop { host: "large", user: "di", file: "subuid", id: last }] {
    panic("the wrong range is in the way")
  }
}

// One user has all but one of a file's lines, and is blocked just once for running in each.
fn retire_from_the_longest_file(admin: web.Client, url: Url) {
  add_stuck_hosts(admin, url)
  large = enroll(admin, url, "large")
  ids = List.filled_by(max_lines - 1, line => flood_start(line))
  file = ids.map(id => "di:{id}:10\n").join("") + "ed:100000:5\n"
  report(large, file, "scratch", ids)
  if ask_for_fix(admin, ["di"]).blocked.size != ask_for_fix(admin).blocked.size + 2 {
    panic("the retired user isn't blocked once in each file")
  }

  report(large, file, "scratch", [])
  if ask_for_fix(admin, ["di"]).files.map(it => it.text) != ["ed:100000:5\n", "ed:100000:5\n"] {
    panic("the wrong lines are retired")
  }
}

fn drain_a_rebuilt_host(admin: web.Client, url: Url) {
  add_rebuilt_fleet(admin, url)

  // Keeping users who are idle makes no difference, but for the size of the request.
  idle = List.filled_by(100 * user_count, at => Kept { host: "h{at % 100}", user: "u{at / 100}" })
  plan = ask_for_drain(admin, idle)
  if plan.stop.map(it => "{it.host} {it.user}") != ["rebuilt u998", "rebuilt u999"]
      or plan.totals.now.files != 2_000
      or plan.totals.after != Totals { files: 2, changes: user_count * 2, left_out: 0 } {
    panic("the drain doesn't spare the other hosts")
  }
}

// Every user of the 1,000 hosts leaves at once, though two still have containers on one of them.
fn retire_everyone(admin: web.Client, url: Url) {
  add_rebuilt_fleet(admin, url)
  held = ask_for_fix(admin, users)
  if not held.files.is_empty() or held.blocked.size != 4 or held.left_out.size != 2_000 {
    panic("the running containers don't hold the retirement back")
  }

  remove_host(admin, "rebuilt")
  fix = ask_for_fix(admin, users)
  if fix.files.size != 999 * 2 or fix.files.any(file => not file.text.is_empty()) {
    panic("a retired user's line is left")
  }
}

fn main() {
  url = settings.url("URL") else panic("URL isn't set")
  var server = start()
  admin = log_in(url)
  for user in users { put(admin, "/homes/{user}", `{"volume":"nfs"}`) }

  play(admin, () => undo_drift_after_a_kill(admin, url, edit server))
  play(admin, () => fix_the_longest_file(admin, url))
  play(admin, () => block_a_flood(admin, url))
  play(admin, () => hold_back_files_in_doubt(admin, url))
  play(admin, () => leave_out_linked_hosts(admin, url))
  play(admin, () => drain_the_longest_file(admin, url))
  play(admin, () => retire_from_the_longest_file(admin, url))
  play(admin, () => drain_a_rebuilt_host(admin, url))
  play(admin, () => retire_everyone(admin, url))

  if exec.stop(server, :term, 10s) is not :exited(0) { panic("the server didn't stop cleanly") }
}
