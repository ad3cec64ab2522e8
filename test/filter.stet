// Filters the conflicts of a fleet that has far too many to list.
import exec
import json
import settings
import web
import ./calls { Conflicts, Report, enroll, large_reply, log_in, put, report, start }

const user_count = 12_000

fn expect_total(admin: web.Client, name: Literal, value: Str, total: Int) {
  (list, sheet): (Url, Url) = ("/conflicts", "/conflicts.csv")
  if admin.get_json<Conflicts>(list.add_query_param(name, value)).total != total {
    panic("a filtered list has the wrong total")
  }

  rows = admin.request(sheet.add_query_param(name, value), large_reply).body
  if rows.count(byte => byte == '\n') != total + 1 { panic("a filtered sheet has the wrong rows") }
}

fn main() {
  url = settings.url("URL") else panic("URL isn't set")
  server = start()
  admin = log_in(url)

  // One host has every user, and 999 new ones have none.
  users = List.filled_by(user_count, user => "user{user.zero_pad(5)}")
  for user in users { put(admin, "/homes/{user}", `{"volume":"v"}`) }
  file = List.filled_by(user_count, at => "{users[at]}:{100_000 + 65_536 * at}:65536\n").join("")
  report(enroll(admin, url, "login"), file, "v", [])
  for host in 0..999 {
    report(enroll(admin, url, "h{host.zero_pad(3)}"), "", "v", [])
  }

  apart = Report {
    subuid: "a:100000:10\nb:100000:10\n",
    subgid: "",
    volumes: [],
    uids: [],
    gids: [],
  }

  put(enroll(admin, url, "apart"), "/report", json.encode(apart))

  expect_total(admin, "host", "apart", 2)
  expect_total(admin, "host", "h001", 24_000)
  expect_total(admin, "host", "login", 0)
  expect_total(admin, "user", "user00001", 1_998)

  if exec.stop(server, :term, 10s) is not :exited(0) { panic("the server didn't stop cleanly") }
}
