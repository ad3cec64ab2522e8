// The stored data, and the rules that it follows.
import server/saved_state { Tx }
import server/store
import ./fleet { Fleet, Host }
import ./ranges { Id }
import ./reports { FileKind, Report, VolumeName }
import ./subid_file { entries }

const host_letters = ascii_set_where(c => c is 'a'..='z' | '0'..='9' | '.' | '-' | '_')

// Lower case only, so that one host can't be enrolled under two spellings.
pub type HostName = Text
  where is_host_name(it),
    "must be 1 to 253 lower-case letters, digits, dots, dashes or underscores, and not start with a dot"

fn is_host_name(name: Str) -> Bool {
  1 <= name.size <= 253 and name.skip(0, host_letters) == name.size and not name.starts_with(".")
}

pub data Enrollment { key_id: Text }

pub data Received { at: Moment, report: Report }

pub data Home { volume: VolumeName }

// Homes are keyed by the user's name, and the others by the host's. Only a host's latest report is
// kept.
pub type State {
  pub hosts: store.Table<Text, Enrollment> = store.Table(),
  pub reports: store.Table<Text, Received> = store.Table(),
  pub homes: store.Table<Text, Home> = store.Table(),
}

pub State is store.Tables

// The host has this file, and just these ids and volumes.
spec fn has_just(host: Host, file: Str, ids: [Id], volumes: [VolumeName]) -> Bool {
  host.file == file and is_permutation(host.in_use, ids) and every volume: Text {
    host.volumes.has(volume) == any it in volumes { it == volume }
  }
}

// `uids` go with subuid, and `gids` with subgid.
pub spec fn is_as_reported(host: Host, report: Report, kind: FileKind) -> Bool {
  match kind {
    :subuid => has_just(host, report.subuid, report.uids, report.volumes)
    :subgid => has_just(host, report.subgid, report.gids, report.volumes)
  }
}

// The hosts that have reported, in order of name.
pub fn State.fleet(self, kind: FileKind) -> Fleet {
  // Each stored report is there, and nothing else is.
  claim every name: Text {
    if @reports.row(name) is not none {
      any host in result.hosts { host.name == name }
    }
  }

  claim every host in result.hosts {
    @reports.row(host.name) is some(received) and is_as_reported(host, received.report, kind)
  }

  claim result.has_distinct_names()
  claim every user: Text { result.homes.get(user) == @homes.row(user)?.volume }

  hosts = @reports.all().map(row => {
    report = row.value().report
    Host {
      name: row.key(),
      file: report.file(kind),
      in_use: report.in_use(kind).sorted(),
      volumes: Set.of(report.volumes.map(volume => Text(volume))),
    }
  })

  var homes = Map<Text, Text>()
  for row in @homes.all() { homes[row.key()] = row.value().volume }
  Fleet { hosts, homes }
}

pub fn State.users_with_ranges(self) -> Set<Text> {
  var users = Set<Text>()
  for row in @reports.all() {
    for file in FileKind.all {
      for entry in entries(row.value().report.file(file)) { users.add(entry.user) }
    }
  }

  users
}

pub const database = saved_state.Database<State>.new()

pub State is saved_state.Stored {
  keeps_members = true

  fn rules(before: State, after: State, edit tx: Tx) {
    State { hosts, reports, homes: _ } = after

    by_own_agent = reports.all_changes(before.reports, (name, _, new) => match hosts.get(name) {
      some(host) => tx.user_id == "key:{host.key_id}"
      none => new is none
    })

    tx.guard_rule("only a host's own key changes its report", by_own_agent)

    none_older = reports.all_changes(before.reports, (_, was, new) => {
      match (was?.at, was?.report.collected_at, new?.report.collected_at) {
        (some(arrived), some(replaced), some(sent)) =>
          replaced <= sent or (tx.now - arrived).abs() >= 10m
        else => true
      }
    })

    kept_none_older = tx.keeps_rule("for ten minutes, no older report replaces one", none_older)
    proved require kept_none_older

    none_left =
      hosts.all_changes(before.hosts, (name, _, _) => hosts.has(name) or not reports.has(name))
    kept_none_left = tx.keeps_rule("a host that's removed leaves no report", none_left)
    proved require kept_none_left
  }
}
