# Notes

## Open questions
None.

## What must always hold
1. A file that's read and written back has the same lines.
2. A malformed line is reported with its number, and is never dropped, even by a fix.
3. No two ranges on a host overlap in a fix.
4. If my home is on a volume that several hosts mount, a fix gives me the same start and count on
   all of them.
5. A fix never takes an id from my running container, and never shrinks a range that I'm using.
6. Only a host's own key can report for it, and only administrators see the fleet.
7. A report that was acknowledged survives a crash.
8. A fix never gives me a reserved id (see below).
9. A fix leaves my host out only if a user is blocked on it, or on one that shared homes link it to.
10. A fix never gives my host a file with more lines than its agent may report.
11. A fix never changes a file that has a malformed line while a container on that host owns an id
    of that kind outside all of the file's ranges.
12. A session that's ten minutes old can't add an administrator or make a key without its owner's
    password.
13. If I stop just what a drain lists, and nothing else changes, `GET /fix` then gives exactly the
    changes, blocks and left-out files that its `after` promised.
14. A drain never lists a container that I kept, or counts on its stopping.
15. A drain changes nothing, and gives me no file to push.
16. Once I push a fix that retires a user, they have no range in any file that it didn't list in
    `left_out`.
17. Asking to retire someone changes nothing that's stored.
18. For ten minutes after my host's report arrives, none with an earlier `collected_at` replaces it.
19. An administrator who's been removed can do nothing more, even after a restart.
20. A fix never takes my login id from me on a host that has a line for it, unless I'm retired.

## Other rules
Files and reports
- A blank line, or one that starts with #, is kept and isn't a conflict, even if it ends in CR. A
  line of nothing but white space is blank.
- A number is plain decimal, with no sign, space or leading zero, since tools disagree about 010. A
  count is at least 1, the highest id is 4294967294, and any other line that ends in CR is
  malformed.
- A name has 1 to 255 bytes, with no ASCII space or control character. Names and volumes are
  compared exactly, so `ann` and her numeric uid are two users.
- Administrators record homes, and a user with no recorded home is local to each host.
- A home can't be recorded for a name that's `.` or `..`, or has one of those between slashes.
- A malformed line grants no range, even if it only ends in CR or a space, which some tools accept.
- A report is JSON, so one whose files aren't UTF-8 is refused.
- The stored report counts, however old it is, until it's replaced or its host is removed.
- `collected_at` is compared to the microsecond, and a null counts as missing. Each report that's
  accepted begins another ten minutes, and one that's refused doesn't.
- Those ten minutes are by the server's clock, and also end if it's set back to ten minutes before
  the stored report arrived.
- An agent is believed about its volumes and containers, so one bad host can block or reshape the
  fix for every host that it says it shares a home with.
- Only the first unknown parameter is named, and one with an empty name, as in `?=1`, gets no
  `field`.
- A host's name is in lower case. Its key outlasts the administrator who made it.
- A session under ten minutes old isn't asked for its owner's password, so a wrong one is ignored.
- Each administrator whom the settings add gets a higher `role` than anyone has, which a login
  shows. Older data may have several with role 1, and of those, the later by the server's clock
  ranks higher.

Conflicts
- subuid and subgid are handled apart, and don't have to match each other.
- A user may have several lines in one file, which is no conflict unless they overlap. A user with a
  shared home then needs the same set of ranges on each host.
- A line that overlaps several others is listed once, and names one of them.
- A mismatch is listed for the hosts that differ from the most common ranges, or for all in a tie.
- A user who has no range on any host that mounts their home isn't a conflict, and isn't given one.

Fixes
- A range in use may slide, giving up ids that nothing owns, but its count doesn't go down. One
  range may replace several in use, if it has as many ids as they have between them.
- A shared user with one line on each host, and containers running in two distant ranges, gets one
  that spans both. Idle users in between have to move, and running ones block it.
- Ranges in use are placed first, and idle ones give way. An idle shared user gets the range that
  the most hosts give, or in a tie the largest, so one host's larger idle copy may shrink.
- A range in use is sure to be as large as its usual idle copy only if there's room to grow upward,
  below the next range in use. Otherwise the copies may shrink, however many hosts have them.
- A user's own overlapping lines are joined into one, and so are their ranges in use that overlap
  across hosts. A user with several lines on some host keeps other ranges in use apart, even if that
  takes more lines than any host had.
- If the ranges in use of a user with several lines can't stay where they are, the user may be
  blocked where only a search would find a fit.
- An idle range that has to move goes to ids that nobody has on that host, or on those that shared
  homes link it to. If no such run is long enough, the user is blocked.
- A user is also blocked if their new line wouldn't fit in a file. And if users' second and later
  ranges would add over 1,000,000 lines to one kind of file on linked hosts, the user who needs the
  most is blocked.
- A fix needn't keep a report under 8 MiB, so a host near that may get a 413 after the push.
- For a file in doubt, the user who's blocked is the one in its first change.
- A fix is the same whenever the reports and homes are, but isn't always the smallest possible.
- A blocked user leaves out that kind of file on their hosts, and on every host that shared homes
  link to those. Other hosts still get their fix.
- Ids below `FIRST_FREE_ID` are reserved: a fix never gives one to a user on a host where they don't
  have it. So one host's `ann:0:65536` can't spread.
- An id that a container owns outside every range on its host is reserved too. It goes only to a
  user who has it on another host that mounts their home.

Login ids
- A login id may end up inside a longer range of its user's. If none of theirs has it, it gets a
  line of its own on each host that mounts their home.
- Another user's range that has a login id moves if it's idle, and slides if it's in use. If it
  can't, that other user is the one who's blocked.
- A user gets an entry in `blocked` for each login id that a host of theirs lacks. If linked hosts
  have no such entry, and several users have one login id on one of them, all but one get an entry.
- Such an entry's `running_on` has just the hosts where a container owns the id on its own line.
  Linked hosts then get no other entries but a retirement's, since no stop would be enough.
- A user's second and later login ids count toward the 1,000,000 lines, on each host that has no
  line for just that id.

Retiring
- A retired user is blocked if a container owns an id in one of their ranges, even an id that's in
  someone else's range too. They get one entry in `blocked` for each kind of file on the hosts that
  mount their home, and one for each such file on any other host.
- Taking a line out is a change like any other, so it's held back from a file in doubt.
- A retired user's malformed lines stay, and a name that has only those is refused.
- A retired user's home links hosts only to keep their ranges the same: if a file that's left out
  has one of their lines, every host that mounts their home is left out too.
- Everyone else is placed as if the retired users' lines were gone, so a range that moves may take
  their ids.
- Only the first wrong `retire` is named.

Drains
- An entry in `keep` is refused if it has neither field, names a host that has no report, or names a
  user who has no range in any report. Only the first such entry is named.
- An entry with both fields is accepted even if that user's ranges are all on other hosts, and then
  it protects nothing.
- A null `host` or `user` counts as missing. A null `keep`, or an unknown field, is refused.
- Stopping a user on a host frees every owned id in their ranges there, in both files, even one
  that's in someone else's range too. An id in a kept user's range there stays owned, and so does
  one outside every range.
- The quiet fix is the one that there would be if everyone who isn't kept were stopped everywhere.
- Each kind of file on each set of linked hosts is judged by itself. Stops are worthwhile there if
  the quiet fix doesn't leave the set out, and today's either does or has more changes in it.
- Where they're worthwhile, a range in use is in the way unless the quiet fix leaves its user a
  range on that host with every id that's owned in it, and at least as many ids. A user has to stop
  on a host just when one of their ranges there is in the way.
- A drain takes each of a user's lines as a range of its own, even if they overlap.
- A malformed line grants no range, so keeping its user alone protects none of its ids that are in
  someone else's range.
