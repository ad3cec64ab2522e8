# Fleet Subordinate File Reconciler

Rootless containers need a range of subordinate ids for each user, which every host lists in its
subuid and subgid files. Across a fleet those files drift: a host is rebuilt, a line is edited by
hand, or two users' ranges overlap. This HTTP service collects the files from an agent on each host,
shows administrators the conflicts, and proposes fixed files for them to push out. It never changes
a host itself.

A fix ends the overlaps, gives a user the same ranges on every host that mounts their home, and
takes no id from a running container. Where it can't do all that, it says who is **blocked** and
why. [The last section](#whats-proved-and-whats-tested) says how much of this is proved.

## From starting the server to a fix

Run these commands in one shell, from the project's folder. They need `curl` and `jq`.

**1. Start the server, and log in.** This example keeps its data in a new temporary folder.

```sh
stet build
DATA=$(mktemp -d) ADMIN_NAME=boss ADMIN_PASSWORD='a long password' tmp/main >server.log 2>&1 &
url=http://127.0.0.1:8080
token=$(curl -s --retry 5 --retry-connrefused $url/login \
  --json '{"name": "boss", "password": "a long password"}' | jq -r .token)
admin() { curl -s -H "Authorization: Bearer $token" "$@"; }
```

**2. Record Ann's and Bo's homes, and enroll three hosts.** A user with no recorded home is local to
each host. Enrolling a host gives the key for its agent, which is shown only once.

```sh
admin -X PUT $url/homes/ann --json '{"volume": "filer:/home"}' | jq -c .
admin -X PUT $url/homes/bo --json '{"volume": "filer:/home"}' | jq -c .
key1=$(admin $url/hosts --json '{"name": "node1"}' | jq -r .key)
key2=$(admin $url/hosts --json '{"name": "node2"}' | jq -r .key)
key3=$(admin $url/hosts --json '{"name": "node3"}' | jq -r .key)
```
```text
{"user":"ann","volume":"filer:/home"}
{"user":"bo","volume":"filer:/home"}
```

**3. Report as each host's agent would.** An agent sends both files, the shared volumes that the
host mounts, and the host ids that running containers own. Here node3 was rebuilt with the two
ranges swapped, and Ann has a container on node1.

```sh
report() {  # It takes a key, a subuid file, and the uids that containers own.
  curl -s -H "Authorization: Bearer $1" -X PUT $url/report --json '{
    "subuid": "'"$2"'", "subgid": "", "volumes": ["filer:/home"], "uids": ['"$3"'], "gids": []
  }' | jq -c .
}
usual='ann:100000:65536\nbo:165536:65536\n'
swapped='bo:100000:65536\nann:165536:65536\n'
report $key1 "$usual" 100999
report $key2 "$usual"
report $key3 "$swapped"
```
```text
{"host":"node1","malformed":[]}
{"host":"node2","malformed":[]}
{"host":"node3","malformed":[]}
```

**4. Look at the conflicts.** `/conflicts.csv` gives the same list as a sheet.

```sh
admin $url/conflicts | jq -c '.conflicts[]'
```
```text
{"user":"ann","host":"node3","file":"subuid","line":2,"kind":"mismatch","detail":"has 165536:65536, but node1 has 100000:65536"}
{"user":"bo","host":"node3","file":"subuid","line":1,"kind":"mismatch","detail":"has 100000:65536, but node1 has 165536:65536"}
```

**5. Ask for a fix.** It has a new subuid file for node3, and nobody is blocked.

```sh
admin $url/fix | jq -c '(.files[] | {host, file, text}, .changes[]), del(.files)'
```
```text
{"host":"node3","file":"subuid","text":"bo:165536:65536\nann:100000:65536\n"}
{"user":"bo","line":1,"from":{"start":100000,"count":65536},"to":{"start":165536,"count":65536}}
{"user":"ann","line":2,"from":{"start":165536,"count":65536},"to":{"start":100000,"count":65536}}
{"blocked":[],"left_out":[],"unreported":[]}
```

**6. Push it out.** That part is yours. A user whose range moves still has files on disk under the
old ids, so first change their ownership. Then check that the host's file still has the hash in the
fix's `replaces_sha256`, and replace it with `text`. Once the agent reports the new file, the
conflicts are gone.

```sh
report $key3 'bo:165536:65536\nann:100000:65536\n'
admin $url/conflicts | jq -c .
```
```text
{"host":"node3","malformed":[]}
{"total":0,"conflicts":[]}
```

The examples of retiring and draining below go on from here. When you've finished, `kill $!` stops
the server.

## Settings and routes

The server reads its settings from environment variables.

| Setting | Meaning | Default |
|-|-|-|
| `ADMIN_NAME`, `ADMIN_PASSWORD` | An administrator who adds and removes the others. Each name is added only once | |
| `HOST`, `PORT` | Where to listen. Off this machine, put it behind a proxy that does TLS | 127.0.0.1, 8080 |
| `HOSTS` | The DNS names that it answers to | |
| `DATA` | The folder for its data | data |
| `FIRST_FREE_ID` | The lowest id that a fix hands out. Keep it above your login ids | 100000 |

An agent's key works only for `PUT /report`. Every other route but `POST /login` and `GET /healthz`
needs an administrator's session.

| Route | What it does |
|-|-|
| `PUT /report` | Replaces the report of the host whose key is sent, and lists its malformed lines. Every field but `collected_at` is required. Up to 8 MiB, and 100,000 lines a file |
| `GET /conflicts` | Lists conflicts by user and host. Takes `user`, `host`, `offset` and `limit` (1,000, or up to 10,000) |
| `GET /conflicts.csv` | All of them as a sheet. Takes `user` and `host` |
| `GET /fix` | Proposes a fix. Takes `retire`, once for each user who has left |
| `POST /drain` | Says which containers to stop for a better fix, and saves nothing. Takes `keep`, up to 64 MiB |
| `GET /hosts`, `GET /hosts/NAME` | When each host last reported, or one host's report |
| `POST /hosts`, `POST /hosts/NAME/key` | Enrolls a host, or replaces its key. Ten minutes after logging in, these need `password` too |
| `DELETE /hosts/NAME` | Forgets a host, its report and its key |
| `GET /homes`, `PUT` and `DELETE /homes/USER` | The `volume` that holds each user's home. Send a slash in a name as %2F |
| `POST /login`, `/logout`, `/password` | Sessions. The last takes `password` and `new_password` |
| `GET` and `POST /admins`, `DELETE /admins/ID` | For an administrator whom the settings added. A new one has a `name` and a `password`. Ten minutes after logging in, adding one needs the caller's `own_password` too |
| `GET /healthz` | Open to anyone |

`/conflicts`, `/conflicts.csv`, `/fix` and `/drain` give a 400 for a parameter that they don't take,
with its name as the `field`.

## Reports

For a run of owned ids within one range, an agent need only send the first and the last.

A report may have a `collected_at`, which is when the agent read the host, as in
`2027-01-07T12:00:05Z` (RFC 3339). It keeps a slow report from undoing a newer one: if it's earlier
than the stored report's, the report gets a 409 and changes nothing. That needs both reports to have
one, and applies only for ten minutes after the stored report arrived, so that a wrong clock can't
lock a host out. Otherwise the last report to arrive counts.

## Conflicts and fixes

A conflict is a `malformed` line, an `overlap` on one host, or a `mismatch` or a `missing` range
among the hosts that mount a user's home. The subuid and subgid files are handled apart, and don't
have to match each other. A fix has four lists:

- `files`: each file that changes, with its whole new `text`, its `changes`, and the `malformed`
  lines that are still in it and need mending by hand.
- `blocked`: each user who can't be given a range or retired, with the `reason`, and the hosts that
  they're `running_on`. Usually some containers have to stop, or a file has to be mended by hand.
- `left_out`: the files that get no fix until that's dealt with.
- `unreported`: enrolled hosts that have never reported, and so weren't considered.

The hosts that mount a user's home are **linked** if the user has a range on any of them, and links
carry on from host to host. A blocked user leaves out that kind of file on their hosts, and on all
that are linked to those. Other hosts still get their fix.

Some ids are **reserved**. An id below `FIRST_FREE_ID` goes only to a user who already has it on
that host, so one host's `ann:0:65536` can't spread. An id that a container owns outside every range
on its host goes only to a user who has it on another host, and only if both mount their home.

A line for a single id below `FIRST_FREE_ID`, such as `ann:1000:1`, names a **login id**. A fix
never takes that id from its user on that host, unless they're retired. Nor does it give the id to
them on another host, so where a host that mounts their home lacks it, they're blocked. Someone is
also blocked if two users have the same login id, or another's range can't get clear of one. The
`reason` names the id, and `GET /conflicts?user=NAME` shows the files to mend by hand.

A file is **in doubt** when it has a malformed line, whatever that says, and a container on its host
owns an id of that kind outside every well-formed range in the file. A fix never changes such a
file. If it otherwise would have, it blocks a user whose lines there would have changed, which
leaves out that kind of file on the host and on those linked to it. Each file that's held back gets
one entry in `blocked`, whose `reason` names the host, the first malformed line and the lowest such
id. Mend the file by hand, and ask again once its agent has reported. Hosts that running containers
or a limit block already get no such entry, and a file in doubt that needs no change holds nothing
up.

## Retiring users

When people leave, name each in a `retire`, as in `retire=bo&retire=cy`. The fix takes their ranges
out of both files on every host, and everyone else gets the ranges that they would if those lines
were already gone. Here Bo leaves the example's fleet.

```sh
admin "$url/fix?retire=bo" | jq -c '(.files[] | {host, text}, .changes[]), del(.files)'
```
```text
{"host":"node1","text":"ann:100000:65536\n"}
{"user":"bo","line":2,"from":{"start":165536,"count":65536},"to":null}
{"host":"node2","text":"ann:100000:65536\n"}
{"user":"bo","line":2,"from":{"start":165536,"count":65536},"to":null}
{"host":"node3","text":"ann:100000:65536\n"}
{"user":"bo","line":1,"from":{"start":165536,"count":65536},"to":null}
{"blocked":[],"left_out":[],"unreported":[]}
```

**A later fix may give the freed ids to someone else, so any files on disk under them are yours to
remove first.** Do that before you push, since this fix too may give them to a range that has to
move. Each change's `from` says which ids they are.

- A name that has no range in any report gets a 400. Its `field` says which, from `retire[0]` on.
  Percent-encode a name, as in `a%2Bb` for `a+b`. An address of over 32 KB gets a 414, so retire
  more than about 2,000 users in several rounds.
- The job is done only if `left_out` is empty, since those files keep their lines. A retired user is
  blocked while a container owns an id in their range, or their line is in a file in doubt. Stop the
  container or mend the file, and ask again once the host has reported. A drain doesn't know whom
  you're retiring, so go by `running_on`.
- If a file that's left out has one of their lines, every host that mounts their home is left out
  too, so that those hosts don't come to disagree. Otherwise their home links no hosts.
- Their malformed lines stay, and are yours to delete.
- Nothing is remembered, and their home stays recorded until you delete it. So push every file, and
  look at `unreported`: if one host that mounts their home still has a line, a later fix without
  `retire` gives the range back on the others.

## Draining

One container on a rebuilt host can make a fix rewrite every other host, or block it. A drain says
which containers to stop first, and what you'd gain. Say that the example's node3 has its ranges
swapped again, and this time Bo has a container on it.

**1. Ask for a plan,** and keep the jobs that mustn't stop. A `host` alone keeps everyone's
containers on it, a `user` alone keeps theirs everywhere, and both keep that user's on that host. To
keep nothing, send `{}`.

```sh
report $key3 "$swapped" 100999
admin $url/drain --json '{"keep": [{"host": "node1"}]}' |
  jq -c '.stop, .totals, .after.files[].changes[]'
```
```text
{"host":"node3","malformed":[]}
[{"host":"node3","user":"bo","file":"subuid","id":100999}]
{"now":{"files":0,"changes":0,"left_out":3},"after":{"files":1,"changes":2,"left_out":0}}
{"user":"bo","line":1,"from":{"start":100000,"count":65536},"to":{"start":165536,"count":65536}}
{"user":"ann","line":2,"from":{"start":165536,"count":65536},"to":{"start":100000,"count":65536}}
```

An entry that has neither field, or names a host with no report or a user with no range in any
report, gets a 400. Its `field` says which entry, from `keep[0]` on.

**2. See whether it's worth it.** `after` is the fix that you'd get once just those in `stop` have
stopped, and `totals` compares it with today's. Here today's fix leaves out all three hosts, and the
later one mends node3. `stop` is empty if stopping everyone who isn't kept would gain nothing, and
NOTES.md has the exact rules.

**3. Stop all of each listed user's containers on that host.** To help you find them, `id` is one
that they own in a range that's in the way: a uid if `file` is subuid, and otherwise a gid.

**4. Wait for those hosts' agents to report again.** Until then, `GET /fix` gives today's fix.

**5. Ask for `GET /fix`, and push its files** as usual. If nothing else has changed, it has just the
changes in `after`. Don't make those from the plan, which has no `text` because pushing early would
take ids from running containers. Start the containers again only after the push.

A drain has these limits:
- The list isn't always the shortest. It has everyone who's in the way of the fix that there would
  be with all but the kept containers stopped, and stopping fewer might do as well.
- `after` needn't be that fix, and now and then it's no better than today's, or even larger. So read
  `totals`.
- Stopping a user on a host is taken to free every owned id in their ranges there, in both files,
  unless it's also in a kept user's range.
- An id in two users' ranges may be either's, since agents don't say whose a container is. Unless
  one of them is kept, a drain takes it to be freed when either stops. If it's the other's, it stays
  owned, and the fix won't be the one in `after`. So check whose container has `id` before you stop
  it.
- An id outside every range stays owned, so no drain ends a file's doubt.

## Locking out an administrator

An administrator whom the settings added can remove anyone but themselves and those whom the
settings added later. So if the first has left, or their password is stolen, add another. **A new
`ADMIN_PASSWORD` alone does nothing,** and the old one still logs in.

1. Restart with a new `ADMIN_PASSWORD`, and an `ADMIN_NAME` that no administrator has had.
2. Log in with those, and find the old administrator's `id` in `GET /admins`.
3. Send `DELETE /admins/ID`. Their sessions and password stop working at once, and a restart with
   their settings doesn't bring them back.
4. Look at `GET /admins` again, and remove anyone whom they shouldn't have added.
5. Hosts' keys keep working. Replace any that they may have made or seen, by
   `POST /hosts/NAME/key`, and remove any host that they shouldn't have enrolled.

Do the same, with another name, whenever you need to.

## Limits

- **A fix is only as fresh as the reports,** so look at each file's `reported_at` before you push.
  The stored report counts, however old it is, until it's replaced or its host is removed.
- **A refused report leaves the old one in force.** A report is JSON, so even one byte in a comment
  that isn't UTF-8 gets a 400. A fix then knows nothing of a container that has started since.
- **A byte-order mark is part of the first line's name.** The line isn't malformed, but it's another
  user's. So the real user may be listed as `missing`, and retiring them leaves the line.
- **One host's running container or extra line can reshape a shared user everywhere.** An agent is
  believed about its files, volumes and containers, so it can also block every host that it says it
  shares a home with.
- **A range may get another user's old ids,** and with them any files on disk under those ids. So
  change ownership before the push.
- **A malformed line grants no range,** even if it only ends in CR or a space, which some tools
  accept. Unless its file is in doubt, a fix may give the ids that it was meant to grant to someone
  else.
- **A request may use 2 GiB and a minute of CPU time.** Past 2 GiB the reply is a 507, and no host
  gets a fix, even one that's linked to no other. That happened with 5,000 users missing from 999
  hosts.
- **About 4 million conflicts can be listed or exported,** with hosts named like
  `node0000.cluster.example.edu` and users like `user00000`. Longer names or details take more
  memory. If you get a 507, filter by host or by user. A filtered list needs memory only for its own
  conflicts and for reading the reports.

These times are for 1,000 hosts of 1,000 users. A drain takes longer because it works out three
fixes.

| Request | Fleet | Time | Memory |
|-|-|-|-|
| A fix | A line is wrong in each file | 4 s | 280 MB |
| A fix | Every line is wrong | 5 s | 650 to 850 MB |
| Retiring one user | Any | As for a plain fix | |
| Retiring everyone | Nobody is blocked | 2 s | 440 to 760 MB |
| Retiring everyone | Each is blocked on every host | 4 s | 1.3 GB |
| A drain | One host was rebuilt | 7 s | 280 MB |
| A drain | Every line is wrong | 11 to 14 s | Up to 930 MB |
| A drain | Each user is blocked on every host, and kept there by name | 15 s | 1.7 GB |

One very large range can make it much slower. With LXD's `root:1000000:1000000000` in use on one of
1,000 hosts that all disagree, a fix took 33 s and a drain 75 s.

## What's proved and what's tested

**These rules are checked on every fix.** The code that chooses the ranges isn't proved, so its
answer is checked, and one that breaks a rule gets a 500. It's proved that the checks are right,
that no fix skips them, and that each host is sent the `text` that passed, unless it has that text
already or is left out. So once you've pushed every file, these hold in each that isn't left out:
- No two ranges overlap.
- A user has the same starts and counts on every host that mounts their home.
- A range in use may slide, but its user keeps one range with every id that's owned in it, and with
  at least as many ids. One that replaces several in use has as many as they had between them.
- A retired user has no range. Anyone else who had a range keeps one, though an idle one may move or
  shrink, and keeps their login ids, though those may be in a longer range.
- An id below `FIRST_FREE_ID` goes only to a user who has it on that host. One that a container owns
  goes only to a user who has it there, or on another host if both mount their home.
- Malformed lines, comments and blank lines are all still there, in order.
- The file has no more lines than a report may. Nothing checks its size in bytes, so a host that's
  near 8 MiB may get a 413 after the push.

Files that are left out keep their conflicts, and any retired user's ranges. It's checked that they
are on just the hosts where someone is blocked and those linked to them, and that each such set has
an overlap, a mismatch, a missing range or a retired user's line. A fix that gave up too soon or
blamed the wrong user would still pass.

**These rules are proved:**
- Parsing a file and writing it back gives the same text. A line is a range just when it's exactly
  `name:start:count`, and any other that isn't blank or a comment is malformed.
- Each malformed line is among the conflicts, with its host, file, number and text, unless you
  filter by user or by another host.
- No fix changes a file in doubt, and each user who's blocked is listed in `blocked`.
- Asking for a fix or a drain saves nothing.
- A drain never lists a user on a host where you kept them. Its `after` is the fix that there would
  be if just the ids in the listed users' ranges were freed, less those in a kept user's range.
- Every route but `POST /login` and `GET /healthz` is declared to need a session or a key.
- No route removes a host and leaves its report, or replaces a report with one that was collected
  earlier, within ten minutes of the stored one's `reported_at`.
- No route adds an administrator with a name and password, or makes a key, without calling the
  library's check of a password, which may let off only a session that's under ten minutes old.

The store also checks at every change that only a host's own key writes its report.

All of that is about the hosts as they last reported, and about well-formed lines. It says nothing
of a host that has never reported, or of a container that has started since. The proofs cover calls
that return, take the store's word for what it holds, and stop before a reply is paged or written as
JSON or CSV.

**These are only tested,** many of them on random fleets and against slow models:
- Finding overlaps, mismatches and missing ranges, filtering them, and why a line is malformed.
- That a fix passes the checks, which ranges it chooses, and whom it blocks.
- A fix's `changes`, `reason`, `running_on`, `reported_at`, `replaces_sha256` and `unreported`, and
  that each `malformed` list is made from the right file.
- That a drain finds a better fix, which stops it lists, its totals, and that `GET /fix` then gives
  what it promised.
- Which requests are refused, and that the routes pass the right data and settings to the proved
  code and send its answers on.
- Who may call each route, that the password check gets the right password and refuses a wrong one,
  who may remove whom, and that an agent or a stranger learns nothing about other hosts or homes.
- That a report is stored as it was sent, with the time that it arrived, and survives crashes and
  disk faults once it's acknowledged.
