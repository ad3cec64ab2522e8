// Puts the fixes for both kinds of file in one response, and proves that it carries them.
import codec
import json { Json }
import sha256
import ./doubt { is_in_doubt }
import ./fix
import ./fleet { Fleet, Host }
import ./malformed { Malformed, malformed_in }
import ./patch { Change, Patch }
import ./proposal { Fix }
import ./ranges { Id }
import ./reasons { reason_for }
import ./reports { FileKind }
import ./safety { mounts_home, none_overlap, none_retired, none_shrinks, protects_use }
import ./spared { keeps_logins }
import ./state { State }
import ./subid_file { entries, other_lines }

// `replaces_sha256` lets whoever pushes the file check that it hasn't been edited since the report.
pub data NewFile is Json {
  host: Text,
  file: FileKind,
  reported_at: Moment,
  replaces_sha256: Text,
  text: Text,
  changes: List<Change>,
  malformed: List<Malformed>,
}

pub data Blocked is Json { user: Text, file: FileKind, running_on: List<Text>, reason: Text }
pub data LeftOut is Json { host: Text, file: FileKind }

pub data FixResponse is Json {
  files: List<NewFile>,  // Only those that change.
  blocked: List<Blocked>,
  left_out: List<LeftOut>,
  unreported: List<Text>,
}

spec fn FixResponse.leaves_out(self, host: Host, file: FileKind) -> Bool {
  any it in @left_out { it.host == host.name and it.file == file }
}

// The host's file once the response's have been pushed out. If none is sent, it keeps its own.
fn FixResponse.pushed(self, host: Host, file: FileKind) -> Str {
  if @files.first_where(it => it.host == host.name and it.file == file) is some(it) {
    it.text
  } else {
    host.file
  }
}

// Every file that's sent for this host has the proposed text, and one is sent unless the host has
// that text already. A host that's left out is listed, and is sent nothing.
spec fn FixResponse.delivers(self, host: Host, file: FileKind, proposed: Patch?) -> Bool {
  opaque
  @leaves_out(host, file) == (proposed is none)
    and (every it in @files {
      if it.host == host.name and it.file == file {
        proposed is some(patch) and it.text == patch.text
      }
    })
    and (if proposed is some(patch) and patch.text != host.file {
      any it in @files { it.host == host.name and it.file == file }
    })
}

spec fn FixResponse.carries(self, fleet: Fleet, file: FileKind, proposed: Fix) -> Bool {
  proposed.patches.size == fleet.hosts.size
    and (every index, host in fleet.hosts { @delivers(host, file, proposed.patches[index]) })
    and every refusal in proposed.refusals {
      any it in @blocked { it.user == refusal.block.user and it.file == file }
    }
}

pub fn response_for(state: State, first_free: Id, retired: Set<Text>) -> FixResponse {
  claim every file: FileKind {
    result.carries(state.fleet(file), file, fix.propose(state.fleet(file), first_free, retired))
  }

  response_from(state, state.fleet(:subuid), state.fleet(:subgid), first_free, retired)
}

// `uids` and `gids` are the stored fleet's two kinds of file. A drain takes ids out of them first.
pub fn response_from(
  state: State,
  uids: Fleet,
  gids: Fleet,
  first_free: Id,
  retired: Set<Text> = Set(),
) -> FixResponse {
  proved require uids.has_distinct_names(), gids.has_distinct_names()
  claim result.carries(uids, :subuid, fix.propose(uids, first_free, retired))
  claim result.carries(gids, :subgid, fix.propose(gids, first_free, retired))

  subuid = part_for(state, uids, :subuid, first_free, retired)
  subgid = part_for(state, gids, :subgid, first_free, retired)
  FixResponse {
    files: subuid.files + subgid.files,
    blocked: subuid.blocked + subgid.blocked,
    left_out: subuid.left_out + subgid.left_out,
    unreported: state.hosts.all().keys().filter(name => not state.reports.has(name)),
  }
}

// The rules for a fix hold of the fleet as it stands once the response's files are pushed out. This
// says so for any two hosts, and nothing has to call it.
pub fn is_safe_once_pushed(
  state: State,
  file: FileKind,
  first_free: Id,
  retired: Set<Text>,
  i: Size,
  j: Size,
) -> ProofOnly<Bool> {
  claim result

  fleet = state.fleet(file)
  if max(i, j) >= fleet.hosts.size { return proof_only(true) }
  (host, other) = (fleet.hosts[i], fleet.hosts[j])
  response = response_for(state, first_free, retired)
  proposed = fix.propose(fleet, first_free, retired)
  proof pushes_the_proposal(response, host, file, proposed.patches[i])
  proof pushes_the_proposal(response, other, file, proposed.patches[j])

  text = response.pushed(host, file)
  (before, after) = (entries(host.file), entries(text))
  after_on_other = entries(response.pushed(other, file))
  keeps_other_lines = other_lines(text) == other_lines(host.file)
  spec is_safe_on_host = if response.leaves_out(host, file) {
    text == host.file
  } else {
    none_overlap(after)
      and protects_use(before, after, host.in_use, retired)
      and none_shrinks(before, after, host.in_use)
      and none_retired(after, retired)
      and keeps_logins(before, after, first_free, retired)
      and keeps_other_lines
  }

  // Hosts that share a user's home are both left out, or else give that user the same ranges.
  spec homes_agree = every entry in after {
    if mounts_home(fleet, i, entry.user) and mounts_home(fleet, j, entry.user) {
      response.leaves_out(host, file) == response.leaves_out(other, file)
        and (response.leaves_out(host, file) or after_on_other.has(entry))
    }
  }

  spec heeds_doubt = not is_in_doubt(host) or text == host.file

  prove is_safe_on_host
  prove homes_agree
  proof_only(is_safe_on_host and homes_agree and heeds_doubt)
}

proof fn pushes_the_proposal(response: FixResponse, host: Host, file: FileKind, proposed: Patch?) {
  require response.delivers(host, file, proposed)
  claim response.leaves_out(host, file) == (proposed is none)
  claim response.pushed(host, file) == if proposed is some(it) { it.text } else { host.file }
}

spec fn FixResponse.is_only_about(self, file: FileKind) -> Bool {
  (every it in @files { it.file == file }) and every it in @left_out { it.file == file }
}

fn part_for(
  state: State,
  fleet: Fleet,
  file: FileKind,
  first_free: Id,
  retired: Set<Text>,
) -> FixResponse {
  proved require fleet.has_distinct_names()
  claim result.carries(fleet, file, fix.propose(fleet, first_free, retired))
  claim result.is_only_about(file)

  proposed = fix.propose(fleet, first_free, retired)
  var response = FixResponse { files: [], blocked: [], left_out: [], unreported: [] }
  for index, host in fleet.hosts {
    invariant every i in 0..index { response.delivers(fleet.hosts[i], file, proposed.patches[i]) }
    invariant every it in response.files {
      any i in 0..index { it.host == fleet.hosts[i].name }
    }

    invariant every it in response.left_out {
      any i in 0..index { it.host == fleet.hosts[i].name }
    }

    match proposed.patches[index] {
      none => response.left_out.push(LeftOut { host: host.name, file })
      some(it) => if not it.changes.is_empty() {
        response.files.push(NewFile {
          host: host.name,
          file,
          reported_at: state.reports.get(host.name)?.at else panic("the fleet is made of reports"),
          replaces_sha256: codec.hex(sha256.sha256(host.file)),
          text: it.text,
          changes: it.changes,
          malformed: malformed_in(file, it.text),
        })
      }
    }
  }

  response.blocked = proposed.refusals.map(refusal => Blocked {
    user: refusal.block.user,
    file,
    running_on: (refusal.block.pin?.running_on else []).map(index => fleet.hosts[index].name),
    reason: reason_for(refusal, fleet.hosts),
  })

  response
}
