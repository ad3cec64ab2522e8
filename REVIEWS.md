# Reviews

## 2027-01-07, at 318fb59

Two bugs, both only on very large fleets. No wrong fix, lost report or way around a key was found.

Tried on the built server:
- About 28,000 random fleets, with shared and local users, several lines, malformed lines, and ids
  at both ends. Each fix and retirement was checked for overlaps, shared homes and ids in use. Some
  were pushed and asked for again, some retirements were compared with deleting the lines by hand,
  and some drains were carried out and compared with `after`.
- Odd names in homes, filters and `retire`, formulas in the sheet, and odd JSON and queries.
- Administrators' routes as a stranger and as an agent, a removed administrator, replaced keys and a
  repeated request. Six kills while 12 agents reported and two callers asked for fixes and drains.
- Reports near 8 MiB, and fleets of up to 1,500 hosts or 20,000 users.

### Bugs

**1. With very many conflicts, filtering by host fails too.**
- Input: 12,000 users have homes on v. Host `login` mounts v, and has a line for each in both files.
  999 new hosts mount v, and have empty files. Host `apart` mounts nothing, and its subuid is
  `a:100000:10` and `b:100000:10`. Ask for `GET /conflicts?host=apart&limit=1`.
- Right answer: a `total` of 2. README.md says that with many more than 8 million conflicts "you
  have to filter them by host". This fleet has 24 million.
- What it did: 507 `over_memory`, "ask for less at a time", and the same for `host=` one of the new
  hosts. There's no less to ask for. With 10,000 users it answered.

**2. One host's name makes a fix and a drain four times slower, and the drain takes over a minute.**
- Input: 1,000 users have homes on v. 999 hosts, `h000` to `h998`, mount v. Each gives those users
  65,536 ids apiece from 1000000 up, in its own random order. Each also has ten local users with
  65,536 ids apiece from 100000 up, and owns one id of each of those. Host `lxd` mounts v, has only
  LXD's usual `root:1000000:1000000000`, and owns 1000000. Both kinds of file are the same. Ask for
  `GET /fix`, and `POST /drain` with `{"keep": [{"host": "lxd"}]}`.
- Right answer: about 5 s and 15 s. That's what they took with that host named `alxd`, and about
  what README.md gives for this size with every line wrong.
- What it did: 19 s and 67 s. With 1,500 hosts they took 35 s and 91 s, of the 120 s that a request
  is allowed. Each got a 200.

### For the owner to decide

Each of these was seen, and may be meant. Most are in README.md or NOTES.md, but could hurt someone.

- **A misspelled parameter is ignored.** `GET /fix?retier=bo` and `?retire[]=bo` get a plain fix with
  a 200. If a host that mounts Bo's home lacks his line, that fix gives it back. A misspelled name is
  refused so that a typo isn't taken for a job done. Should this be too?
- **A refused report leaves the old one in force.** After a Latin-1 `# café` in subuid got a report a
  400, the fix moved Ann off an id that only that report said she was using. The fix's only sign of
  it is an old `reported_at`.
- **A retired user can keep ids with `left_out` empty.** `bo:165536:65536` with a CR, which some
  tools accept, stays, and the reply doesn't mention that file unless it has another change. A line
  under his numeric uid stays too.
- **The fix that retires a user may hand out their ids,** though the ticket warns only of a later one.
  With `ann:100000:65536`, `cy:110000:55536` and `bo:165536:65536`, `retire=bo` gives Cy
  `165536:55536`.
- **So may a plain fix, if a line is malformed and idle.** With a space after Bo's line in that file,
  `GET /fix` gives Cy the same range, and Bo's line stays.
- **A running container holds up a retirement** on every host that mounts the user's home.
- **An id that's owned outside every range goes to whoever has it on another host,** with no warning,
  though the container may be someone else's.
- **Keeping a user protects only their well-formed lines.** With Bo kept, his line malformed, and an
  owned id in both that line and Ann's range, a drain lists Ann and counts on the id being freed.
- **Containers in two distant ranges give a user everything between.** Bo, running at 166000 on one
  host and 4000001 on another, got 3,900,000 ids on each.
- **A name and its numeric uid are two users,** so `1000:100000:65536` is moved away from
  `ann:100000:65536` even if 1000 is Ann.
- **A typo can look like a clean fleet.** A home on `V`, where hosts mount `v`, is accepted, and its
  user's mismatch is no longer listed. `/conflicts?host=C`, for host `c`, gives a `total` of 0.
- **Past 2 GiB, no host gets a fix,** even one that's linked to no other. `GET /fix` got a 507 on the
  fleet of bug 1 with 5,000 users. It also did on 300 hosts that had no conflict, whose agents each
  listed 200,000 uids and 200,000 gids, which is every id of about three containers.

## 2027-01-07, second review, at 95db387

One small bug, on a very large fleet. No wrong fix, lost report, 500 or way around a key was found.
The code hasn't changed since the review above, so its bugs and gaps are still open.

Tried on the built server, where that review hadn't looked:
- About 104,000 random fleets packed into some 40 ids, with up to three volumes, and `FIRST_FREE_ID`
  at 0, 10, 100000 and near the top. Each got a fix and a drain, and a retirement if it had a range.
  Each fix was pushed and asked for again, and left no conflict outside `left_out` but malformed
  lines. No retired user kept a range outside `left_out`.
- Each data file cut short, emptied, altered and deleted. The data folder through a link, under a
  second server, and replaced while in use. It kept every host or refused to start, and once the
  folder was replaced it refused reports.
- A key replaced, and a host removed and enrolled again, halfway through an upload. Repeats with an
  `Idempotency-Key`, 150 keys in turn, and 2,400 names in `retire`.
- 1,000 agents reporting, 200 at a time, during six fixes, drains and listings. Then 12,000 more
  reports and a kill.
- 1,000 hosts of 1,000 users with no homes recorded, with a volume for each home, and linked in a
  ring. The slowest had a volume for each home, 30 to a host: 12 s for a fix, and 34 s for a drain.

### Bugs

**1. Under 8 million conflicts can't be listed or exported if hosts have their full DNS names.**
- Input: `user0000` to `user3999` have homes on v. 1,000 hosts, `node0000.cluster.example.edu` to
  `node0999.cluster.example.edu`, mount v. The first has a line of 65,536 ids for each user in both
  files, from 100000 up. The rest have empty files. Ask for `GET /conflicts?limit=1`, and
  `GET /conflicts.csv`.
- Right answer: a `total` of 7,992,000, and a sheet of them. README.md says that a request's memory
  is "enough to list 8 million conflicts", and that only "many more" need a filter.
- What it did: 507 `over_memory` for both. Both worked with hosts named `node0000` and so on, or
  with 3,500 users. Filtering by host or by user worked too.

### For the owner to decide

Each of these was seen, and may be meant. None is in the list above. In each, the users' homes are
on a volume that all the hosts mount, unless there's only one host.

- **The first administrator can't be removed or locked out.** Restarting with a new `ADMIN_PASSWORD`
  does nothing, and the old one still logs in. Restarting with a new `ADMIN_NAME` adds a second,
  whose `DELETE /admins/ID` of the first gets 403 `outranked`. So does the first's own. If that
  person leaves, or their password is stolen and changed, they can go on making hosts' keys.
- **One host's key can get a user someone else's ids on every host.** Three hosts agree on
  `ann:100000:65536` and `bo:165536:65536`, both idle. A fourth reports `bo:100000:65536`, and owns
  100000. The fix gives Bo those ids everywhere, and so Ann's files under them, and moves Ann.
- **A slow report undoes a newer one, and looks fresh.** A host has `ann:100000:65536` and
  `bo:150000:65536`. A report with no ids was still uploading when one that owned 200000 got its
  200. The older one then replaced it, and the fix moved Bo off that id. Its `reported_at` was the
  later time and `replaces_sha256` matched, so both of README.md's checks before a push pass.
- **One host's slip can shrink a user on all the others.** Four hosts have an idle
  `ann:100000:65536`. A fifth has `ann:300000:1000` and a local `svc:301000:65536`, both in use. The
  fix gives Ann `300000:1000` on all five. A drain does list her container.
- **Or hand them their neighbor's ids.** Four hosts have Ann and Bo as above, and a fifth has an
  extra zero, `ann:100000:655360`, and owns only 100999. Ann gets all 655,360 everywhere, and Bo
  moves. Even an idle extra line on one host, `ann:165536:4000000000`, is copied to the rest.
- **A range that slides may take an idle user's ids.** With `ann:100000:65536`, `bo:150000:65536`
  and `cy:215536:65536`, and 100999 and 200000 owned, Bo gets `165536:65536`. Cy overlapped nobody,
  but is moved, and any files under Cy's first 15,536 ids become Bo's. README.md says that ownership
  is yours to change, but not that it has to be done before the push.
- **A new host breaks a line that maps a user's own uid.** Two hosts have `ann:1000:1` and
  `ann:100000:65536`, with no conflict. When a third reports an empty file, the fix rewrites the
  first line to `ann:165536:1` on both, with nobody blocked.
- **A byte-order mark makes the first line another user's.** With one before `ann:100000:65536` on
  one of two hosts, no line is malformed, and Ann is `missing` there. The fix moves her on the good
  host too. `retire=ann` leaves that line, with `left_out` empty.
- **A drain can make the fix larger,** where README.md says only "no better". In 6 of about 26,000
  random drains that listed a stop, `after` had more changes than `now`. In 36 the totals were the
  same, and some of those were still blocked.
- **A `keep` with the wrong host protects nothing.** With Ann running on c, and no line for her on
  d, `{"host": "d", "user": "ann"}` gets a 200, and her container on c is listed.
