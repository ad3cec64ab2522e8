# Fleet Subordinate File Reconciler

An HTTP service that collects each host's subuid and subgid files, shows their conflicts by user and
host, and proposes fixed files for an administrator to push out. It never changes a host itself.

## Running it

    stet build
    ADMIN_NAME=boss ADMIN_PASSWORD='a long password' tmp/main

| Setting | Meaning | Default |
|-|-|-|
| `ADMIN_NAME`, `ADMIN_PASSWORD` | An administrator who adds and removes the others. Each name is added only once | |
| `HOST`, `PORT` | Where to listen. Off this machine, put it behind a proxy that does TLS | 127.0.0.1, 8080 |
| `HOSTS` | The DNS names that it answers to | |
| `DATA` | The folder for its data | data |
| `FIRST_FREE_ID` | The lowest id that a fix hands out. Keep it above your login ids | 100000 |

Log in, say where Ann's home is, and enroll a host. The last reply has that host's key, which is
shown only once.

    curl 127.0.0.1:8080/login --json '{"name": "boss", "password": "a long password"}'
    admin="Authorization: Bearer TOKEN"
    curl -H "$admin" -X PUT 127.0.0.1:8080/homes/ann --json '{"volume": "filer:/home"}'
    curl -H "$admin" 127.0.0.1:8080/hosts --json '{"name": "node1"}'

The host's agent sends both files, the shared volumes that it mounts, and the host ids that running
containers own. For a run of ids within one range, its first and last are enough.

    curl -H "Authorization: Bearer KEY" -X PUT 127.0.0.1:8080/report --json '{
      "subuid": "ann:100000:65536\nbo:150000:65536\n", "subgid": "ann:100000\n",
      "volumes": ["filer:/home"], "uids": [100999], "gids": [],
      "collected_at": "2027-01-07T12:00:05Z"}'

`collected_at` is optional, and is when the agent read all that, in the form of `reported_at` (RFC
3339). It keeps a slow report from undoing a newer one: if it's earlier than the stored report's,
the report gets a 409 and changes nothing. That has two limits, past which the last to arrive
counts:
- It applies only for ten minutes after the stored report arrived, so that a wrong clock can't lock
  a host out.
- Both reports need a `collected_at`.

Then look at the conflicts, and ask for a fix. Here it moves Bo, since Ann has a container running.

    curl -H "$admin" 127.0.0.1:8080/conflicts
    curl -H "$admin" '127.0.0.1:8080/conflicts.csv?host=node1'
    curl -H "$admin" 127.0.0.1:8080/fix

## Routes

| Route | What it does |
|-|-|
| `PUT /report` | Replaces the report of the host whose key is sent, and lists its malformed lines. Every field but `collected_at` is required. Up to 8 MiB, and 100,000 lines a file |
| `GET /conflicts` | Lists conflicts by user and host. Takes `user`, `host`, `offset` and `limit` (1,000, or up to 10,000) |
| `GET /conflicts.csv` | All of them as a sheet. Takes `user` and `host` |
| `GET /fix` | Proposes a fix. Takes `retire`, once for each user who has left |
| `POST /drain` | Says which containers to stop for a better fix, and saves nothing. Takes `keep`, up to 64 MiB |
| `GET /hosts`, `GET /hosts/NAME` | When each host last reported, or one host's report |
| `POST /hosts`, `POST /hosts/NAME/key` | Enrolls a host, or replaces its key. Ten minutes after logging in, these need `password` too |
| `DELETE /hosts/NAME` | Forgets a host, its report and its key |
| `GET /homes`, `PUT` and `DELETE /homes/USER` | The `volume` that holds each user's home. Send a slash in a name as %2F |
| `POST /login`, `/logout`, `/password` | Sessions. The last takes `password` and `new_password` |
| `GET` and `POST /admins`, `DELETE /admins/ID` | For an administrator whom the settings added. A new one has a `name` and a `password`. Ten minutes after logging in, adding one needs the caller's `own_password` too |
| `GET /healthz` | Open to anyone |

`/conflicts`, `/conflicts.csv`, `/fix` and `/drain` give a 400 for a parameter that they don't take,
with its name as the `field`.

A conflict is a `malformed` line, an `overlap` on one host, or a `mismatch` or a `missing` range
among the hosts that mount a user's home. A fix has four lists:

- `files`: each file that changes, with its whole new `text`, its `changes`, and the `malformed`
  lines that are still in it and need mending by hand.
- `blocked`: each user who can't be given a range or retired, with the `reason`, and the hosts that
  they're `running_on`. Usually some containers have to stop, or a file has to be mended by hand.
- `left_out`: the files that get no fix until that's dealt with.
- `unreported`: enrolled hosts that have never reported, and so weren't considered.

A file is **in doubt** when it has a malformed line, whatever that says, and a container on its host
owns an id of that kind outside every well-formed range in the file. A fix never changes such a
file. If it otherwise would have, it blocks a user whose lines there would have changed, which
leaves out that kind of file on the host and on those linked to it. Each file that's held back gets
one entry in `blocked`, whose `reason` names the host, the first malformed line and the lowest such
id. Mend the file by hand, and ask again once its agent has reported. Hosts that running containers
or a limit block already get no such entry, and a file in doubt that needs no change holds nothing
up.

That rule has a limit: a malformed line protects nothing while no container owns such an id. A fix
may then give the ids that the line was meant to grant to someone else.

A line for a single id below `FIRST_FREE_ID`, such as `ann:1000:1`, names a **login id**. A fix
never takes that id from its user on that host, unless they're retired. Nor does it give the id to
them on another host, so where a host that mounts their home lacks it, they're blocked. Someone is
also blocked if two users have the same login id, or another's range can't get clear of one. The
`reason` names the id, and `GET /conflicts?user=NAME` shows the files to mend by hand.

A fix is only as fresh as the reports. Before you push a file, look at its `reported_at`, and check
that the host's copy still has the hash `replaces_sha256`. A user whose range moves still has files
on disk under the old ids, and their ownership is yours to change.

With 1,000 hosts of 1,000 users, a fix took 4 s and 280 MB with a line wrong in each file, and 5 s
and 650 to 850 MB with every line wrong. A request may use 2 GiB and a minute of CPU time. That's
enough to list or export 4 million conflicts, with hosts named like `node0000.cluster.example.edu`
and users like `user00000`. Longer names or details take more. If you get a 507, filter by host or
by user. A filtered list needs memory only for its own conflicts and for reading the reports.

## Locking out an administrator

An administrator whom the settings added can remove anyone but themselves and those whom the
settings added later. So if the first has left, or their password is stolen, add another. **A new
`ADMIN_PASSWORD` alone does nothing,** and the old one still logs in.

1. Restart with a new `ADMIN_PASSWORD`, and an `ADMIN_NAME` that no administrator has had.
2. Log in with those, and find the old administrator's `id` in `GET /admins`.
3. Send `DELETE /admins/ID`. Their sessions and password stop working at once, and a restart with
   their settings doesn't bring them back.
4. Look at `GET /admins` again, and remove anyone whom they shouldn't have added.
5. Hosts' keys keep working. Replace any that they may have made or seen, by
   `POST /hosts/NAME/key`, and remove any host that they shouldn't have enrolled.

Do the same, with another name, whenever you need to.

## Retiring users

When people leave, name each in a `retire`. The fix takes their ranges out of both files on every
host, and everyone else gets the ranges that they would if those lines were already gone.

    curl -H "$admin" '127.0.0.1:8080/fix?retire=bo&retire=cy'

    {"files": [{"host": "node1", "file": "subuid", "text": "ann:100000:65536\n", "changes": [
       {"user": "bo", "line": 2, "from": {"start": 165536, "count": 65536}, "to": null},
       {"user": "cy", "line": 3, "from": {"start": 231072, "count": 65536}, "to": null}], ...}],
     "blocked": [], "left_out": [], "unreported": []}

**A later fix may give the freed ids to someone else, so any files on disk under them are yours to
remove first.** Do that before you push, since this fix too may give them to a range that has to
move. Each change's `from` says which ids they are.

- A name that has no range in any report gets a 400. Its `field` says which, from `retire[0]` on.
  Percent-encode a name, as in `a%2Bb` for `a+b`. An address of over 32 KB gets a 414, so retire
  more than about 2,000 users in several rounds.
- The job is done only if `left_out` is empty, since those files keep their lines. A retired user is
  blocked while a container owns an id in their range, or their line is in a file in doubt. Stop the
  container or mend the file, and ask again once the host has reported. A drain doesn't know whom
  you're retiring, so go by `running_on`.
- Their malformed lines stay, and are yours to delete.
- Nothing is remembered, and their home stays recorded until you delete it. So push every file, and
  look at `unreported`: if one host that mounts their home still has a line, a later fix without
  `retire` gives the range back on the others.

With 1,000 hosts of 1,000 users, retiring one took as long as a plain fix. Retiring them all took
2 s and 440 to 760 MB, or 4 s and 1.3 GB with each of them blocked on every host.

## Draining

One container on a rebuilt host can make a fix rewrite every other host, or block it. A drain says
which containers to stop first, and what you'd gain. Say that a, b and c mount four users' homes, c
was rebuilt with their ranges in reverse order, and Di has a container on it.

**1. Ask for a plan,** and keep the jobs that mustn't stop. A `host` alone keeps everyone's
containers on it, a `user` alone keeps theirs everywhere, and both keep that user's on that host. To
keep nothing, send `{}`.

    curl -H "$admin" 127.0.0.1:8080/drain --json '{
      "keep": [{"host": "a"}, {"host": "c", "user": "bo"}]}'

    {"stop": [{"host": "c", "user": "di", "file": "subuid", "id": 100999}],
     "after": {"files": [{"host": "c", "file": "subuid", "changes": [...]}],
               "blocked": [], "left_out": [], "unreported": []},
     "totals": {"now": {"files": 3, "changes": 6, "left_out": 0},
                "after": {"files": 1, "changes": 4, "left_out": 0}}}

An entry that has neither field, or names a host with no report or a user with no range in any
report, gets a 400. Its `field` says which entry, from `keep[0]` on.

**2. See whether it's worth it.** `after` is the fix that you'd get once just those in `stop` have
stopped, and `totals` compares it with today's. Here it changes one file in place of three. `stop`
is empty if stopping everyone who isn't kept would gain nothing, and NOTES.md has the exact rules.

**3. Stop all of each listed user's containers on that host.** To help you find them, `id` is one
that they own in a range that's in the way: a uid if `file` is subuid, and otherwise a gid.

**4. Wait for those hosts' agents to report again.** Until then, `GET /fix` gives today's fix.

**5. Ask for `GET /fix`, and push its files** as usual. If nothing else has changed, it has just the
changes in `after`. Don't make those from the plan, which has no `text` because pushing early would
take ids from running containers. Start the containers again only after the push.

A drain has these limits:
- The list isn't always the shortest. It has everyone who's in the way of the fix that there would
  be with all but the kept containers stopped, and stopping fewer might do as well.
- `after` needn't be that fix, and now and then it's no better than today's. So read `totals`.
- An id in two users' ranges may be either's, since agents don't say whose a container is. Unless
  one of them is kept, a drain takes it to be freed when either stops. If it's the other's, it stays
  owned, and the fix won't be the one in `after`. So check whose container has `id` before you stop
  it.
- An id outside every range stays owned, so no drain ends a file's doubt.

A drain works out three fixes. With 1,000 hosts of 1,000 users, it took 7 s and 280 MB with one host
rebuilt, and 11 to 14 s and up to 930 MB with every line wrong. With every user blocked on every
host, and each of those kept by name, it took 15 s and 1.7 GB.

## What's proved and what's tested

These limits apply to everything below:
- The rules are about the hosts as they last reported. They say nothing of a host that has never
  reported, or of a container that has started since.
- A range is a well-formed line. A malformed one grants nothing here, even if a host's tools accept
  it.
- The proofs cover calls that return, and take the store's word for what it holds. They stop before
  a reply is paged, or written as JSON or CSV.

**Proved** about files and conflicts:
- Parsing a file and writing it back gives the same text.
- A line is read as a range just when it's exactly `name:start:count`, and is passed over just when
  it's blank or a comment. Every other line is malformed. The reason given is only tested.
- The fleet that's checked is just the stored reports and recorded homes, with each host's `uids`
  beside its subuid, and its `gids` beside its subgid.
- Each malformed line is among the conflicts, with its host, file, number and text, unless you
  filter by user or by another host.
- A file's `malformed` list has just its malformed lines. That a report's reply and a fix each make
  it from the right file is only tested.
- A file is found to be in doubt just when it is, with its first malformed line and the lowest id
  that's owned outside its ranges.

**Checked on every fix.** The code that chooses the ranges isn't proved. Its answer is checked
against these rules, and if it breaks one, the request gets a 500. It's proved that the checks are
right, and that no fix skips them. In each file that isn't left out:
- No two ranges overlap.
- A user has the same starts and counts on every host that mounts their home.
- If a container owns ids in a user's range, the user still has one range with all of those ids,
  and it's no smaller. If it replaces several in use, it has as many ids as they had between them.
- A user who had a range keeps at least one, though an idle one may move or shrink. The exception is
  a retired user, who has none. So a file where a retired user's range is in use is left out.
- An id below `FIRST_FREE_ID` goes only to a user who has it on that host.
- A user still has each of their login ids, unless they're retired. It may be in a longer range.
- An id that a container owns goes only to a user who has it on that host, or on another if both
  mount their home.
- Malformed lines, comments and blank lines are all still there, in order.
- There are no more lines than a report may have. Nothing checks the size in bytes.

The files that are left out keep their conflicts, and any retired user's ranges. For those, it's
checked that:
- They're just on the hosts where someone is blocked, and those that shared homes link to them. A
  retired user's home links hosts only if a file that's left out has their line.
- Each has an overlap, a mismatch, a missing range or a retired user's line, or is linked to one
  that does. So where there's none of those, nobody is blocked. Where there is one, a fix that gave
  up too soon or blamed the wrong user would pass, and only tests guard against that.

**Proved** about the fix that's sent:
- Each host is sent the text that passed those checks, or has that text already, or is listed in
  `left_out` and sent nothing. So once you've pushed every file, the rules above hold outside
  `left_out`. That's about a file's `text`, and its `changes` are only tested.
- No fix changes a file in doubt.
- Each user who's blocked is listed in `blocked`.
- Asking for a fix saves nothing, with or without `retire`.

**Proved** about a drain:
- `stop` never lists a user on a host where you kept them.
- `after` is what `GET /fix` would give if the ids in the listed users' ranges on their hosts were
  freed, and no others. An id that's also in a kept user's range there isn't counted as freed.
- Given the file that a drain aims at for a host, it lists just the users who have a range in use
  that the file would shrink or take an owned id from. Choosing the hosts and those files is only
  tested, so it isn't proved that a drain finds a better fix where there is one.
- A drain saves nothing.

**Proved** about the routes:
- Each one but `POST /login` and `GET /healthz` is declared to need a session or a key. Which of
  those it takes is only tested.
- None removes a host and leaves its report.
- None replaces a report with one whose `collected_at` is earlier, within ten minutes of the stored
  one's `reported_at`. That `reported_at` is when it arrived, and that the other reports are
  accepted, is only tested.
- None adds an administrator with a name and password, or makes a key, without first calling the
  library's check of the caller's own password, which may let off only a session under ten minutes
  old. That the check gets the right caller and password, and refuses as it should, is only tested.

**Checked by the store at every change:** only a host's own key writes its report.

**Only tested:**
- Finding overlaps, mismatches and missing ranges, and which hosts are blamed. That's compared with
  a slow model on random fleets.
- That a filter gives just its part of the whole list, and takes no memory for the rest.
- That fixes pass the checks, end every conflict but malformed lines, give no range to a user who
  has none, and change nothing when they're asked for again. That a file's `changes` turn its old
  text into the new. That with one line for each user, or no containers, login ids and running
  containers block a fix only if a full search finds none. That a `reason` names a login id if the
  containers alone would have fitted. These also run on random fleets.
- That if the login ids and the ranges in use can all stay where they are, once they're joined as
  NOTES.md says, they block nobody, and those whose hosts agree don't change. That an idle user
  who's alone on their hosts keeps the ranges that most of them agree on, unless those have a
  reserved id. These run on random fleets too, with several lines for a user and no file in doubt.
- That a file in doubt holds back only a fix that would change it, only on the hosts linked to it,
  and with one entry in `blocked`. That's compared, on random fleets, with the fix that they'd get
  if their malformed lines were comments.
- That when users are retired, everyone else gets the ranges that they would with those lines gone,
  that no more files are left out than NOTES.md says, and that the next fix gives no range back
  where one was pushed. These run on random fleets.
- Which names in `retire` are refused, and that the rest are the users that the fix retires.
- Which parameters are refused.
- That one host's flood of ranges doesn't keep hosts that aren't linked to it from their fix.
- Which range a user gets, and a fix's `reason`, `running_on`, `reported_at`, `replaces_sha256` and
  `unreported`.
- Where a drain's stops are worthwhile, their order, `file` and `id`, and today's totals. That's
  compared with a slow model on random fleets.
- That once the listed users have stopped and their hosts have reported, `GET /fix` gives what
  `after` and its totals promised. That runs through the routes, on random fleets.
- Which entries in `keep` are refused, and that a drain's reply has no file to push.
- That a report is stored as it was sent, that the routes pass the stored data and `FIRST_FREE_ID`
  to the proved functions, and that their answers reach the JSON and the CSV.
- Who may remove whom, and that a removed administrator stays locked out. That runs on random
  series of restarts and removals.
- Who may call each route, and that no reply to an agent or a stranger depends on another host's
  report or on the homes.
- That an acknowledged report survives crashes and disk faults.
