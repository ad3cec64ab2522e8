# Notes

## Open questions
None.

## What must always hold
README.md says what linked hosts, reserved ids and login ids are.

1. A file that's read and written back has the same lines.
2. A malformed line is reported with its number, and is never dropped, even by a fix.
3. No two ranges on a host overlap in a fix.
4. If my home is on a volume that several hosts mount, a fix gives me the same start and count on
   all of them.
5. A fix never takes an id from my running container, and never shrinks a range that I'm using.
6. A fix never gives me a reserved id, and never takes my login id from me on a host that has a line
   for it, unless I'm retired.
7. A fix leaves my host out only if a user is blocked on it, or on one that shared homes link it to.
8. A fix never gives my host a file with more lines than its agent may report.
9. A fix never changes a file that has a malformed line while a container on that host owns an id of
   that kind outside all of the file's ranges.
10. Once I push a fix that retires a user, they have no range in any file that it didn't list in
    `left_out`.
11. Asking for a fix, a retirement or a drain changes nothing that's stored.
12. A drain gives me no file to push. If I stop just what it lists, and nothing else changes,
    `GET /fix` then gives exactly the changes, blocks and left-out files that its `after` promised.
13. A drain never lists a container that I kept, or counts on its stopping.
14. A report that was acknowledged survives a crash, and for ten minutes after it arrives, none with
    an earlier `collected_at` replaces it.
15. Only a host's own key can report for it, and only administrators see the fleet.
16. A session that's ten minutes old can't add an administrator or make a key without its owner's
    password.
17. An administrator who's been removed can do nothing more, even after a restart.

## Other rules
Files and reports
- A line that starts with # is a comment, and one of nothing but white space is blank, even if it
  ends in CR.
- A number is plain decimal, with no sign, space or leading zero, since tools disagree about 010. A
  count is at least 1, and the highest id is 4294967294.
- A user's name has 1 to 255 bytes, with no ASCII space or control character. Names and volumes are
  compared exactly, so `ann` and her numeric uid are two users. A host's name is in lower case.
- A home can't be recorded for a name that's `.` or `..`, or has one of those between slashes.
- `collected_at` is compared to the microsecond. Each report that's accepted begins another ten
  minutes, and one that's refused doesn't. They're by the server's clock, and also end if it's set
  back to ten minutes before the stored report arrived.

Requests and administrators
- Only the first unknown parameter, wrong `retire` or wrong entry in `keep` is named. A parameter
  with an empty name, as in `?=1`, gets no `field`.
- A null `collected_at` counts as missing, and so does a null `host` or `user` in `keep`. A null
  `keep`, or an unknown field, is refused.
- A session under ten minutes old isn't asked for its owner's password, so a wrong one is ignored.
- Each administrator whom the settings add gets a higher `role` than anyone has, which a login
  shows. Older data may have several with role 1, and of those, the later by the server's clock
  ranks higher.

Conflicts
- A user may have several lines in one file, which is no conflict unless they overlap.
- A line that overlaps several others is listed once, and names one of them.
- A mismatch is listed for the hosts that differ from the most common ranges, or for all in a tie.
- A user who has no range on any host that mounts their home isn't a conflict, and isn't given one.

Choosing ranges
- A fix is the same whenever the reports and homes are, but isn't always the smallest possible.
- Ranges in use are placed first, and idle ones give way. An idle shared user gets the range that
  the most hosts give, or in a tie the largest, so one host's larger idle copy may shrink.
- A shared user with one line on each host, and containers running in two distant ranges, gets one
  that spans both. Idle users in between have to move, and running ones block it.
- A range in use is sure to be as large as its usual idle copy only if there's room to grow upward,
  below the next range in use. Otherwise the copies may shrink, however many hosts have them.
- A user's own overlapping lines are joined into one, and so are their ranges in use that overlap
  across hosts. A user with several lines on some host keeps other ranges in use apart, even if that
  takes more lines than any host had.
- An idle range that has to move goes to ids that nobody has on that host, or on those linked to it.
  If no such run is long enough, the user is blocked.
- A login id that's in none of its user's longer ranges gets a line of its own on each host that
  mounts their home.
- Another user's range that has a login id moves if it's idle, and slides if it's in use. If it
  can't, that other user is the one who's blocked.

Who is blocked
- If the ranges in use of a user with several lines can't stay where they are, the user may be
  blocked where only a search would find a fit.
- A user is blocked if their new line wouldn't fit in a file.
- If users' second and later ranges would add over 1,000,000 lines to one kind of file on linked
  hosts, the user who needs the most is blocked. Their second and later login ids count too, on each
  host that has no line for just that id. So may the first, as when nobody else has a range there.
- For a file in doubt, the user who's blocked is the one in its first change.
- A user gets an entry in `blocked` for each login id that a host of theirs lacks. If linked hosts
  have no such entry, and several users have one login id on one of them, all but one get an entry.
- Such an entry's `running_on` has just the hosts where a container owns the id on its own line.
  Linked hosts then get no other entries but a retirement's, since no stop would be enough.
- An owned id blocks a retired user even if it's in someone else's range too. They get one entry for
  each kind of file on the hosts that mount their home, and one for each such file on any other
  host.

Drains
- An entry in `keep` with both fields is accepted even if that user's ranges are all on other hosts,
  and then it protects nothing.
- Keeping a user alone protects none of the ids of their malformed line that are in someone else's
  range.
- The quiet fix is the one that there would be if everyone who isn't kept were stopped everywhere.
  Each kind of file on each set of linked hosts is judged by itself. Stops are worthwhile there if
  the quiet fix doesn't leave the set out, and today's either does or has more changes in it.
- Where they're worthwhile, a range in use is in the way unless the quiet fix leaves its user a
  range on that host with every id that's owned in it, and at least as many ids. A user has to stop
  on a host just when one of their ranges there is in the way.
- A drain takes each of a user's lines as a range of its own, even if they overlap.
