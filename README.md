# Fleet Subordinate File Reconciler

An HTTP service that collects each host's subuid and subgid files, shows their conflicts by user and
host, and proposes fixed files for an administrator to push out. It never changes a host itself.

## Running it

    stet build
    ADMIN_NAME=boss ADMIN_PASSWORD='a long password' tmp/main

| Setting | Meaning | Default |
|-|-|-|
| `ADMIN_NAME`, `ADMIN_PASSWORD` | The first administrator, who adds the others | |
| `HOST`, `PORT` | Where to listen. Off this machine, put it behind a proxy that does TLS | 127.0.0.1, 8080 |
| `HOSTS` | The DNS names that it answers to | |
| `DATA` | The folder for its data | data |
| `FIRST_FREE_ID` | The lowest id that a fix hands out. Keep it above your login ids | 100000 |

Log in, say where Ann's home is, and enroll a host. The last reply has that host's key, which is
shown only once.

    curl 127.0.0.1:8080/login --json '{"name": "boss", "password": "a long password"}'
    admin="Authorization: Bearer TOKEN"
    curl -H "$admin" -X PUT 127.0.0.1:8080/homes/ann --json '{"volume": "filer:/home"}'
    curl -H "$admin" 127.0.0.1:8080/hosts --json '{"name": "node1"}'

The host's agent sends both files, the shared volumes that it mounts, and the host ids that running
containers own. For a run of ids within one range, its first and last are enough.

    curl -H "Authorization: Bearer KEY" -X PUT 127.0.0.1:8080/report --json '{
      "subuid": "ann:100000:65536\nbo:150000:65536\n", "subgid": "ann:100000\n",
      "volumes": ["filer:/home"], "uids": [100999], "gids": []}'

Then look at the conflicts, and ask for a fix. Here it moves Bo, since Ann has a container running.

    curl -H "$admin" 127.0.0.1:8080/conflicts
    curl -H "$admin" '127.0.0.1:8080/conflicts.csv?host=node1'
    curl -H "$admin" 127.0.0.1:8080/fix

## Routes

| Route | What it does |
|-|-|
| `PUT /report` | Replaces the report of the host whose key is sent, and lists its malformed lines. Every field is required. Up to 8 MiB, and 100,000 lines a file |
| `GET /conflicts` | Lists conflicts by user and host. Takes `user`, `host`, `offset` and `limit` (1,000, or up to 10,000) |
| `GET /conflicts.csv` | All of them as a sheet. Takes `user` and `host` |
| `GET /fix` | Proposes a fix |
| `GET /hosts`, `GET /hosts/NAME` | When each host last reported, or one host's report |
| `POST /hosts`, `POST /hosts/NAME/key` | Enrolls a host, or replaces its key. Ten minutes after logging in, these need `password` too |
| `DELETE /hosts/NAME` | Forgets a host, its report and its key |
| `GET /homes`, `PUT` and `DELETE /homes/USER` | The `volume` that holds each user's home |
| `POST /login`, `/logout`, `/password` | Sessions. The last takes `password` and `new_password` |
| `GET` and `POST /admins`, `DELETE /admins/ID` | For the first administrator. A new one has a `name` and a `password` |
| `GET /healthz` | Open to anyone |

A conflict is a `malformed` line, an `overlap` on one host, or a `mismatch` or a `missing` range
among the hosts that mount a user's home. A fix has four lists:

- `files`: each file that changes, with its whole new `text`, its `changes`, and the `malformed`
  lines that are still in it and need mending by hand.
- `blocked`: each user who can't be given a range, with the `reason`, and the hosts that they're
  `running_on`. Usually some containers have to stop.
- `left_out`: the files that get no fix until that's dealt with.
- `unreported`: enrolled hosts that have never reported, and so weren't considered.

A fix is only as fresh as the reports. Before you push a file, look at its `reported_at`, and check
that the host's copy still has the hash `replaces_sha256`. A user whose range moves still has files
on disk under the old ids, and their ownership is yours to change.

With 1,000 hosts of 1,000 users, a fix took 3 s and 220 MB with a line wrong in each file, and 5 s
and 850 MB with every line wrong. A request may use 2 GiB and a minute of CPU time.

## What's proved and what's tested

**Proved**, for any text:
- Parsing a file and writing it back gives the same text.
- Each line that the parser finds malformed is in the list of bad lines, with its number and text.

**Checked on every call.** The planner isn't proved. It's proved that a fix is returned only after a
check that guarantees these rules, and if the check fails, the request gets a 500.
- No two ranges in a proposed file overlap.
- If one host that mounts a user's home gives them a range, so does every other.
- For each range in use, its user has one that's as large, and has every id that a running container
  owns in it. A user whose ranges are idle keeps at least one.
- Malformed lines and comments are all still there, in order.

**Only tested:**
- Which lines count as malformed, and reading the name and numbers from the others.
- Finding conflicts, which is compared with a slow model on random fleets.
- That a fix ends every conflict but malformed lines, hands out no reserved id (NOTES.md), and
  changes nothing when it's asked for again. That a user with several ranges in use keeps as many ids
  in all. That with one line for each user, running containers block a fix only if a full search
  finds none. These also run on random fleets.
- Getting reports from the store to those functions, and their answers into JSON and CSV.
- Who may call each route, and that an acknowledged report survives crashes and disk faults.

The store also checks at every change that only a host's own key writes its report.
