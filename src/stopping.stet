// Works out which ids would still be owned if some containers were stopped.
import ./fleet { Fleet, Host }
import ./id_set { IdSet }
import ./ranges { has_id }
import ./subid_file { Entry, entries }

// Some containers: everyone's on these hosts, these users' everywhere, and some users' on one host.
pub data Containers {
  hosts: Set<Text> = Set(),
  users: Set<Text> = Set(),
  users_by_host: Map<Text, Set<Text>> = Map(),
}

pub fn Containers.has(self, host: Str, user: Str) -> Bool {
  @hosts.has(host)
    or @users.has(user)
    or (@users_by_host.get(host) is some(users) and users.has(user))
}

pub fn Containers.add(edit self, host: Str, user: Str) {
  @users_by_host.get_or_insert(host, Set()).add(user)
}

// The id is in the range of a user whose containers on this host are among these.
pub spec fn Containers.may_own(self, host: Host, id: Int) -> Bool {
  any entry in entries(host.file) { @has(host.name, entry.user) and has_id(entry.range, id) }
}

// `later` is the same host, without the ids that stopping frees.
pub spec fn is_once_stopped(later: Host, host: Host, stop: Containers, keep: Containers) -> Bool {
  later.name == host.name
    and later.file == host.file
    and later.volumes == host.volumes
    and later.in_use
      == host.in_use.filter(id => keep.may_own(host, id) or not stop.may_own(host, id))
}

// Containers that are in both `stop` and `keep` go on running.
pub fn once_stopped(fleet: Fleet, stop: Containers, keep: Containers) -> Fleet {
  claim result.hosts.size == fleet.hosts.size and result.homes == fleet.homes
  claim every index, host in fleet.hosts { is_once_stopped(result.hosts[index], host, stop, keep) }

  // The harm to rule out: a kept container never seems to have stopped.
  claim every index, host in fleet.hosts {
    every entry in entries(host.file) {
      every id in host.in_use {
        if keep.has(host.name, entry.user) and has_id(entry.range, id) {
          result.hosts[index].in_use.has(id)
        }
      }
    }
  }

  Fleet { ..fleet, hosts: fleet.hosts.map(host => host_once_stopped(host, stop, keep)) }
}

fn host_once_stopped(host: Host, stop: Containers, keep: Containers) -> Host {
  claim is_once_stopped(result, host, stop, keep)

  lines = entries(host.file)
  (stopped, kept) = (stop.ids_in(host.name, lines), keep.ids_in(host.name, lines))
  Host { ..host, in_use: host.in_use.filter(id => kept.contains(id) or not stopped.contains(id)) }
}

fn Containers.ids_in(self, host: Str, lines: [Entry]) -> IdSet {
  claim every id: Int {
    result.has(id) == any entry in lines { @has(host, entry.user) and has_id(entry.range, id) }
  }

  IdSet.of(lines.filter_map(entry => if @has(host, entry.user) { entry.range } else { none }))
}
