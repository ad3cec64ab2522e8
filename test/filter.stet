// Lists as many conflicts as README.md says will fit, and filters a fleet that has far more.
import exec
import json
import settings
import web
import ./calls {
  Conflicts, Report, enroll, file_for, large_reply, log_in, play, put, report, start,
}

const user_count = 12_000

fn expect_total(admin: web.Client, name: Literal, value: Str, total: Int) {
  (list, sheet): (Url, Url) = ("/conflicts", "/conflicts.csv")
  if admin.get_json<Conflicts>(list.add_query_param(name, value)).total != total {
    panic("a filtered list has the wrong total")
  }

  rows = admin.request(sheet.add_query_param(name, value), large_reply).body
  if rows.count(byte => byte == '\n') != total + 1 { panic("a filtered sheet has the wrong rows") }
}

// 1,000 hosts with their full DNS names lack both lines of each of 2,000 users.
fn list_four_million(admin: web.Client, url: Url, users: [Text]) {
  report(enroll(admin, url, "login"), file_for(users[..2_000]), "v", [])
  hosts = List.filled_by(1_000, host => "node{host.zero_pad(4)}.cluster.example.edu")
  for host in hosts { report(enroll(admin, url, host), "", "v", []) }
  if admin.get_json<Conflicts>("/conflicts").total != 4_000_000 { panic("wrong conflicts") }
}

// One host has every user, and 999 new ones have none.
fn filter_twenty_four_million(admin: web.Client, url: Url, users: [Text]) {
  report(enroll(admin, url, "login"), file_for(users), "v", [])
  for host in 0..999 {
    report(enroll(admin, url, "h{host.zero_pad(3)}"), "", "v", [])
  }

  apart = Report {
    subuid: "a:100000:10\nb:100000:10\n",
    subgid: "",
    volumes: [],
    uids: [],
    gids: [],
  }

  put(enroll(admin, url, "apart"), "/report", json.encode(apart))

  expect_total(admin, "host", "apart", 2)
  expect_total(admin, "host", "h001", 24_000)
  expect_total(admin, "host", "login", 0)
  expect_total(admin, "user", "user00001", 1_998)
}

fn main() {
  url = settings.url("URL") else panic("URL isn't set")
  server = start()
  admin = log_in(url)

  users = List.filled_by(user_count, user => "user{user.zero_pad(5)}")
  for user in users { put(admin, "/homes/{user}", `{"volume":"v"}`) }
  play(admin, () => list_four_million(admin, url, users))
  play(admin, () => filter_twenty_four_million(admin, url, users))

  if exec.stop(server, :term, 10s) is not :exited(0) { panic("the server didn't stop cleanly") }
}
