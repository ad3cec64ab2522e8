# Notes

## Open questions
- **Who says where a user's home is?** An agent's report doesn't. Administrators record it, and a
  user with no recorded home is local to each host.
- **May a range in use move?** "Never shrink" is read as: its count doesn't go down, and it keeps
  every id that a running container owns. So a fix may slide it, giving up ids that nothing owns.
- **May a user have several lines in one file?** The system allows it, so it's no conflict unless
  they overlap. A user with a shared home then needs the same set of ranges on each host.

## What must always hold
1. A file that's read and written back has the same lines.
2. A malformed line is reported with its number, and is never dropped, even by a fix.
3. No two ranges on a host overlap in a fix.
4. If my home is on a volume that several hosts mount, a fix gives me the same start and count on
   all of them.
5. A fix never takes an id from my running container, and never shrinks a range that I'm using.
6. Only a host's own key can report for it, and only administrators see the fleet.
7. A report that was acknowledged survives a crash.
