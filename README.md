# Fleet Subordinate File Reconciler

An HTTP service that collects each host's subuid and subgid files, shows their conflicts by user and
host, and proposes fixed files for an administrator to push out. It never changes a host itself.

## Running it

    stet build
    ADMIN_NAME=boss ADMIN_PASSWORD='a long password' tmp/main

| Setting | Meaning | Default |
|-|-|-|
| `ADMIN_NAME`, `ADMIN_PASSWORD` | The first administrator, who adds the others | |
| `HOST`, `PORT` | Where to listen. Off this machine, put it behind a proxy that does TLS | 127.0.0.1, 8080 |
| `HOSTS` | The DNS names that it answers to | |
| `DATA` | The folder for its data | data |
| `FIRST_FREE_ID` | The lowest id that a fix hands out. Keep it above your login ids | 100000 |

Log in, say where Ann's home is, and enroll a host. The last reply has that host's key, which is
shown only once.

    curl 127.0.0.1:8080/login --json '{"name": "boss", "password": "a long password"}'
    admin="Authorization: Bearer TOKEN"
    curl -H "$admin" -X PUT 127.0.0.1:8080/homes/ann --json '{"volume": "filer:/home"}'
    curl -H "$admin" 127.0.0.1:8080/hosts --json '{"name": "node1"}'

The host's agent sends both files, the shared volumes that it mounts, and the host ids that running
containers own. For a run of ids within one range, its first and last are enough.

    curl -H "Authorization: Bearer KEY" -X PUT 127.0.0.1:8080/report --json '{
      "subuid": "ann:100000:65536\nbo:150000:65536\n", "subgid": "ann:100000\n",
      "volumes": ["filer:/home"], "uids": [100999], "gids": []}'

Then look at the conflicts, and ask for a fix. Here it moves Bo, since Ann has a container running.

    curl -H "$admin" 127.0.0.1:8080/conflicts
    curl -H "$admin" '127.0.0.1:8080/conflicts.csv?host=node1'
    curl -H "$admin" 127.0.0.1:8080/fix

## Routes

| Route | What it does |
|-|-|
| `PUT /report` | Replaces the report of the host whose key is sent, and lists its malformed lines. Every field is required. Up to 8 MiB, and 100,000 lines a file |
| `GET /conflicts` | Lists conflicts by user and host. Takes `user`, `host`, `offset` and `limit` (1,000, or up to 10,000) |
| `GET /conflicts.csv` | All of them as a sheet. Takes `user` and `host` |
| `GET /fix` | Proposes a fix. Takes `retire`, once for each user who has left |
| `POST /drain` | Says which containers to stop for a better fix, and saves nothing. Takes `keep`, up to 64 MiB |
| `GET /hosts`, `GET /hosts/NAME` | When each host last reported, or one host's report |
| `POST /hosts`, `POST /hosts/NAME/key` | Enrolls a host, or replaces its key. Ten minutes after logging in, these need `password` too |
| `DELETE /hosts/NAME` | Forgets a host, its report and its key |
| `GET /homes`, `PUT` and `DELETE /homes/USER` | The `volume` that holds each user's home. Send a slash in a name as %2F |
| `POST /login`, `/logout`, `/password` | Sessions. The last takes `password` and `new_password` |
| `GET` and `POST /admins`, `DELETE /admins/ID` | For the first administrator. A new one has a `name` and a `password`. Ten minutes after logging in, adding one needs the caller's `own_password` too |
| `GET /healthz` | Open to anyone |

A conflict is a `malformed` line, an `overlap` on one host, or a `mismatch` or a `missing` range
among the hosts that mount a user's home. A fix has four lists:

- `files`: each file that changes, with its whole new `text`, its `changes`, and the `malformed`
  lines that are still in it and need mending by hand.
- `blocked`: each user who can't be given a range or retired, with the `reason`, and the hosts that
  they're `running_on`. Usually some containers have to stop, or a file in doubt has to be mended.
- `left_out`: the files that get no fix until that's dealt with.
- `unreported`: enrolled hosts that have never reported, and so weren't considered.

A file is **in doubt** when it has a malformed line, whatever that says, and a container on its host
owns an id of that kind outside every well-formed range in the file. A fix never changes such a
file. If it otherwise would have, it blocks a user whose lines there would have changed, which
leaves out that kind of file on the host and on those linked to it. Each file that's held back gets
one entry in `blocked`, whose `reason` names the host, the first malformed line and the lowest such
id. Mend the file by hand, and ask again once its agent has reported. Hosts that running containers
or a limit block already get no such entry, and a file in doubt that needs no change holds nothing
up.

That rule has a limit: a malformed line protects nothing while no container owns such an id. A fix
may then give the ids that the line was meant to grant to someone else.

A fix is only as fresh as the reports. Before you push a file, look at its `reported_at`, and check
that the host's copy still has the hash `replaces_sha256`. A user whose range moves still has files
on disk under the old ids, and their ownership is yours to change.

With 1,000 hosts of 1,000 users, a fix took 4 s and 280 MB with a line wrong in each file, and 5 s
and 650 to 850 MB with every line wrong. A request may use 2 GiB and a minute of CPU time. That's
enough to list 8 million conflicts, and with many more you have to filter them by host.

## Retiring users

When people leave, name each in a `retire`. The fix takes their ranges out of both files on every
host, and everyone else gets the ranges that they would if those lines were already gone.

    curl -H "$admin" '127.0.0.1:8080/fix?retire=bo&retire=cy'

    {"files": [{"host": "node1", "file": "subuid", "text": "ann:100000:65536\n", "changes": [
       {"user": "bo", "line": 2, "from": {"start": 165536, "count": 65536}, "to": null},
       {"user": "cy", "line": 3, "from": {"start": 231072, "count": 65536}, "to": null}], ...}],
     "blocked": [], "left_out": [], "unreported": []}

**A later fix may give the freed ids to someone else, so any files on disk under them are yours to
remove first.** Do that before you push, since this fix too may give them to a range that has to
move. Each change's `from` says which ids they are.

- A name that has no range in any report gets a 400. Its `field` says which, from `retire[0]` on.
  Percent-encode a name, as in `a%2Bb` for `a+b`. An address of over 32 KB gets a 414, so retire
  more than about 2,000 users in several rounds.
- The job is done only if `left_out` is empty, since those files keep their lines. A retired user is
  blocked while a container owns an id in their range, or their line is in a file in doubt. Stop the
  container or mend the file, and ask again once the host has reported. A drain doesn't know whom
  you're retiring, so go by `running_on`.
- Their malformed lines stay, and are yours to delete.
- Nothing is remembered, and their home stays recorded until you delete it. So push every file, and
  look at `unreported`: if one host that mounts their home still has a line, a later fix without
  `retire` gives the range back on the others.

With 1,000 hosts of 1,000 users, retiring one took as long as a plain fix. Retiring them all took
2 s and 440 to 760 MB, or 4 s and 1.3 GB with each of them blocked on every host.

## Draining

One container on a rebuilt host can make a fix rewrite every other host, or block it. A drain says
which containers to stop first, and what you'd gain. Say that a, b and c mount four users' homes, c
was rebuilt with their ranges in reverse order, and Di has a container on it.

**1. Ask for a plan,** and keep the jobs that mustn't stop. A `host` alone keeps everyone's
containers on it, a `user` alone keeps theirs everywhere, and both keep that user's on that host. To
keep nothing, send `{}`.

    curl -H "$admin" 127.0.0.1:8080/drain --json '{
      "keep": [{"host": "a"}, {"host": "c", "user": "bo"}]}'

    {"stop": [{"host": "c", "user": "di", "file": "subuid", "id": 100999}],
     "after": {"files": [{"host": "c", "file": "subuid", "changes": [...]}],
               "blocked": [], "left_out": [], "unreported": []},
     "totals": {"now": {"files": 3, "changes": 6, "left_out": 0},
                "after": {"files": 1, "changes": 4, "left_out": 0}}}

An entry that has neither field, or names a host with no report or a user with no range in any
report, gets a 400. Its `field` says which entry, from `keep[0]` on.

**2. See whether it's worth it.** `after` is the fix that you'd get once just those in `stop` have
stopped, and `totals` compares it with today's. Here it changes one file in place of three. `stop`
is empty if stopping everyone who isn't kept would gain nothing, and NOTES.md has the exact rules.

**3. Stop all of each listed user's containers on that host.** To help you find them, `id` is one
that they own in a range that's in the way: a uid if `file` is subuid, and otherwise a gid.

**4. Wait for those hosts' agents to report again.** Until then, `GET /fix` gives today's fix.

**5. Ask for `GET /fix`, and push its files** as usual. If nothing else has changed, it has just the
changes in `after`. Don't make those from the plan, which has no `text` because pushing early would
take ids from running containers. Start the containers again only after the push.

A drain has these limits:
- The list isn't always the shortest. It has everyone who's in the way of the fix that there would
  be with all but the kept containers stopped, and stopping fewer might do as well.
- `after` needn't be that fix, and now and then it's no better than today's. So read `totals`.
- An id in two users' ranges may be either's, since agents don't say whose a container is. Unless
  one of them is kept, a drain takes it to be freed when either stops. If it's the other's, it stays
  owned, and the fix won't be the one in `after`. So check whose container has `id` before you stop
  it.
- An id outside every range stays owned, so no drain ends a file's doubt.

A drain works out three fixes. With 1,000 hosts of 1,000 users, it took 7 s and 280 MB with one host
rebuilt, and 11 to 14 s and up to 930 MB with every line wrong. With every user blocked on every
host, and each of those kept by name, it took 15 s and 1.7 GB.

## What's proved and what's tested

The proofs cover calls that return. Those about stored data take the store's word for what it holds.

**Proved** about files and conflicts:
- Parsing a file and writing it back gives the same text.
- A line is read as an entry just when it's exactly that `name:start:count`, and is passed over just
  when it's blank or a comment. Every other line is malformed. The reason given is only tested.
- The fleet that's checked has each host that has reported, once, with its volumes, its `uids`
  beside subuid and its `gids` beside subgid. It has no other host, and just the recorded homes.
- Each malformed line of a stored report is among the conflicts, with its host, file, number and
  text, unless the filter names a user or another host. That stops at the list of rows, before it's
  paged or written as JSON or CSV.
- The `malformed` list for one file, in a receipt or a fix, has just its malformed lines.
- A file is found to be in doubt just when it is, with its first malformed line and the lowest id
  that's owned outside its ranges.

**Checked on every fix.** The planner isn't proved. It's proved that a fix is returned only after
checks that guarantee these rules, and if one fails, the request gets a 500. On each host that isn't
left out:
- No two ranges overlap.
- If one host that mounts a user's home gives them a range, so does every other.
- For each range in use, its user has one with every id that a running container owns in it, so no
  such id passes to another user. The new range has as many ids as all the ranges in use that it
  replaces. That goes for a retired user too. Any other user whose ranges are idle keeps at least
  one.
- A retired user has no range.
- An id below `FIRST_FREE_ID` goes only to a user who has it on that host. An id that a container
  owns goes only to a user who has it there, or on a host that shares their home with that one.
- Malformed lines, comments and blank lines are all still there, in order.

And of the hosts that are left out:
- They're just those where a user is blocked, and those that shared homes link to them. A retired
  user's home counts only if a file that's left out has their line.
- Each has an overlap, a mismatch, a missing range or a retired user's line, or is linked to a host
  that does. So where there's no such conflict, nobody is blocked. Where there is one, a fix that
  gave up too soon would pass the checks, and only tests guard against that.

Each new file is also checked to have no more lines than a report may, or else a user is blocked.
Nothing checks its size in bytes.

**Proved** about the fix that's sent, up to the record that's written as JSON:
- Each host gets the text that passed those checks, or has exactly that text already, or is listed
  in `left_out` and sent nothing. So the rules hold of the fleet as it stands once the files are
  pushed.
- A file in doubt has the same text once the files are pushed.
- Each user that the planner blocks is in `blocked`.
- Its route is a read, which the compiler doesn't let save anything, with or without `retire`.

**Proved** about a drain, up to the record that's written as JSON:
- `stop` has no host and user that an entry in `keep` covers.
- `after` has the changes, blocks and left-out files that the code behind `GET /fix` gives for the
  stored fleet, less the ids in the listed users' ranges on their hosts. No other id is taken out,
  and nor is one in a kept user's range.
- Given a host's new file, the users found to be in its way are just those with a range in use that
  it doesn't leave them. Which hosts are asked about, and with which file, is only tested.
- Its route is a read, which the compiler doesn't let save anything.

**Proved** about the routes:
- Each one but `POST /login` and `GET /healthz` is declared to need a session or a key. Which of
  those it takes is only tested.
- None removes a host and leaves its report.
- None adds an administrator with a name and password, or makes a key, without the library's check
  of the caller's own password. That's told to let off only a session under ten minutes old. That
  it's given the right caller and field, and refuses as it should, is only tested.

**Checked by the store at every change:** only a host's own key writes its report.

**Only tested:**
- Finding overlaps, mismatches and missing ranges, and which hosts are blamed. That's compared with
  a slow model on random fleets.
- That the planner's fixes pass the checks, end every conflict but malformed lines, give no range to
  a user who has none, and change nothing when they're asked for again. That a file's `changes` turn
  its old text into the new. That with one line for each user, running containers block a fix only
  if a full search finds none. These also run on random fleets.
- That if the ranges in use can all stay where they are, once they're joined as NOTES.md says, they
  block nobody, and those whose hosts agree don't change. That an idle user who's alone on their
  hosts keeps the ranges that most of them agree on, unless those have a reserved id. These run on
  random fleets too, with several lines for a user and no file in doubt.
- That a file in doubt holds back only a fix that would change it, only on the hosts linked to it,
  and with one entry in `blocked`. That's compared, on random fleets, with the fix that they'd get
  if their malformed lines were comments.
- That when users are retired, everyone else gets the ranges that they would with those lines gone,
  that no more files are left out than NOTES.md says, and that the next fix gives no range back
  where one was pushed. These run on random fleets.
- Which names in `retire` are refused, and that the rest are the users that the fix retires.
- That one host's flood of ranges doesn't keep hosts that aren't linked to it from their fix.
- Which range a user gets, and a fix's `reason`, `running_on`, `reported_at`, `replaces_sha256` and
  `unreported`.
- Where a drain's stops are worthwhile, their order, `file` and `id`, and today's totals. That's
  compared with a slow model on random fleets.
- That once the listed users have stopped and their hosts have reported, `GET /fix` gives what
  `after` and its totals promised. That runs through the routes, on random fleets.
- Which entries in `keep` are refused, and that a drain's reply has no file to push.
- That a report is stored as it was sent, that the routes pass the stored data and `FIRST_FREE_ID`
  to the proved functions, and that their answers reach the JSON and the CSV.
- Who may call each route, and that no reply to an agent or a stranger depends on another host's
  report or on the homes.
- That an acknowledged report survives crashes and disk faults.
