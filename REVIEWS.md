# Reviews

## 2027-01-07, at 318fb59

Two bugs, both only on very large fleets. No wrong fix, lost report or way around a key was found.

Tried on the built server:
- About 28,000 random fleets, with shared and local users, several lines, malformed lines, and ids
  at both ends. Each fix and retirement was checked for overlaps, shared homes and ids in use. Some
  were pushed and asked for again, some retirements were compared with deleting the lines by hand,
  and some drains were carried out and compared with `after`.
- Odd names in homes, filters and `retire`, formulas in the sheet, and odd JSON and queries.
- Administrators' routes as a stranger and as an agent, a removed administrator, replaced keys and a
  repeated request. Six kills while 12 agents reported and two callers asked for fixes and drains.
- Reports near 8 MiB, and fleets of up to 1,500 hosts or 20,000 users.

### Bugs

**1. With very many conflicts, filtering by host fails too.**
- Input: 12,000 users have homes on v. Host `login` mounts v, and has a line for each in both files.
  999 new hosts mount v, and have empty files. Host `apart` mounts nothing, and its subuid is
  `a:100000:10` and `b:100000:10`. Ask for `GET /conflicts?host=apart&limit=1`.
- Right answer: a `total` of 2. README.md says that with many more than 8 million conflicts "you
  have to filter them by host". This fleet has 24 million.
- What it did: 507 `over_memory`, "ask for less at a time", and the same for `host=` one of the new
  hosts. There's no less to ask for. With 10,000 users it answered.

**2. One host's name makes a fix and a drain four times slower, and the drain takes over a minute.**
- Input: 1,000 users have homes on v. 999 hosts, `h000` to `h998`, mount v. Each gives those users
  65,536 ids apiece from 1000000 up, in its own random order. Each also has ten local users with
  65,536 ids apiece from 100000 up, and owns one id of each of those. Host `lxd` mounts v, has only
  LXD's usual `root:1000000:1000000000`, and owns 1000000. Both kinds of file are the same. Ask for
  `GET /fix`, and `POST /drain` with `{"keep": [{"host": "lxd"}]}`.
- Right answer: about 5 s and 15 s. That's what they took with that host named `alxd`, and about
  what README.md gives for this size with every line wrong.
- What it did: 19 s and 67 s. With 1,500 hosts they took 35 s and 91 s, of the 120 s that a request
  is allowed. Each got a 200.

### For the owner to decide

Each of these was seen, and may be meant. Most are in README.md or NOTES.md, but could hurt someone.

- **A misspelled parameter is ignored.** `GET /fix?retier=bo` and `?retire[]=bo` get a plain fix with
  a 200. If a host that mounts Bo's home lacks his line, that fix gives it back. A misspelled name is
  refused so that a typo isn't taken for a job done. Should this be too?
- **A refused report leaves the old one in force.** After a Latin-1 `# café` in subuid got a report a
  400, the fix moved Ann off an id that only that report said she was using. The fix's only sign of
  it is an old `reported_at`.
- **A retired user can keep ids with `left_out` empty.** `bo:165536:65536` with a CR, which some
  tools accept, stays, and the reply doesn't mention that file unless it has another change. A line
  under his numeric uid stays too.
- **The fix that retires a user may hand out their ids,** though the ticket warns only of a later one.
  With `ann:100000:65536`, `cy:110000:55536` and `bo:165536:65536`, `retire=bo` gives Cy
  `165536:55536`.
- **So may a plain fix, if a line is malformed and idle.** With a space after Bo's line in that file,
  `GET /fix` gives Cy the same range, and Bo's line stays.
- **A running container holds up a retirement** on every host that mounts the user's home.
- **An id that's owned outside every range goes to whoever has it on another host,** with no warning,
  though the container may be someone else's.
- **Keeping a user protects only their well-formed lines.** With Bo kept, his line malformed, and an
  owned id in both that line and Ann's range, a drain lists Ann and counts on the id being freed.
- **Containers in two distant ranges give a user everything between.** Bo, running at 166000 on one
  host and 4000001 on another, got 3,900,000 ids on each.
- **A name and its numeric uid are two users,** so `1000:100000:65536` is moved away from
  `ann:100000:65536` even if 1000 is Ann.
- **A typo can look like a clean fleet.** A home on `V`, where hosts mount `v`, is accepted, and its
  user's mismatch is no longer listed. `/conflicts?host=C`, for host `c`, gives a `total` of 0.
- **Past 2 GiB, no host gets a fix,** even one that's linked to no other. `GET /fix` got a 507 on the
  fleet of bug 1 with 5,000 users. It also did on 300 hosts that had no conflict, whose agents each
  listed 200,000 uids and 200,000 gids, which is every id of about three containers.
