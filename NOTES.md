# Notes

## Rules that must always hold
1. My line is never wider than I asked for.
2. My line never has part of a character in it, or anything that would move my cursor.
3. A more important item is never hidden while a less important one that takes as much room is shown,
   whether each appears by its answer or by its name.
4. An item whose fresh answer is blank takes no room at all.
5. A count at the end of my line is exactly how many of the items that I asked for are hidden for lack
   of room. When every short form fits, my line has no count and gives up no room for one.
6. An old answer never passes for a fresh one, even if it was blank or the daemon was paused.
7. What my command prints through another process is in its answer, if that process finishes within
   half a second of the command.
8. A hung command or directory never delays a reply, or holds up another directory's runs. Only a
   client without `--in` may wait, before it asks, if its own directory is on a dead disk.
9. A command never runs twice at once in one directory, even if that directory was forgotten or the
   daemon restarted, apart from README.md's limits.
10. A command that nobody is viewing isn't started. A view in one directory keeps no other running.
11. A per-directory command runs in the directory that was asked for, or not at all, and its answer is
    never shown for another.
12. No part of a directory's name is ever run as code, by the program or by README.md's settings.
13. Neither the daemon's memory nor its folder grows with the number of directories that I've visited.
14. The daemon never deletes or changes a file that it didn't make, apart from the names that README.md
    lists as its own.
15. Another user can't read my line, run my commands, or pose as my daemon.
16. The program needs neither systemd nor root.

## Other rules
These are the ones that neither SPEC.md nor README.md gives.

### The line
- Items appear in the config's order, or once each in the order that the client names them. Between
  items of equal importance, the one on the left gets the room.
- The old mark counts toward a form's room. The count never carries that mark, and takes only the room
  that its digits need.
- A short form that's wider than the long one is ignored.
- Colors and other escape sequences are dropped from every line, as are control characters. A
  sequence ends with its line. A tab becomes a space, and bytes that aren't UTF-8 become U+FFFD.
- A joined emoji is as wide as the sum of its parts, so the line may come out a little short.

### Runs
- An item that I ask for counts as viewed even if it's hidden for lack of room. A run that's under way
  isn't killed when its viewers leave.
- Any number of pokes during a run cause one more run. A poke of an item that nobody is viewing takes
  effect when someone does. Its `grace` counts from when the daemon reads it, which a pause may delay.
- Commands get the daemon's environment, apart from variables that begin with `STET_`, and no input.
  An ordinary one gets the daemon's working folder too.
- Besides by its exit code, a run fails if it times out, prints more than three lines or a bad
  importance, or writes more than 64 KiB to either stream. A process that it leaves behind doesn't
  fail it by exiting with an error, or by having to be killed after its half second.
- After a failed run, the next is at the interval or a poke. A command that couldn't be started at all
  is tried again after a second.
- A run is stopped by SIGTERM, and by SIGKILL a second later. If a process can't be killed, its item
  isn't run until it has ended, and its group gets a SIGURG each time that's checked.
- An item isn't run while its name in `runs` is an empty file that someone has locked, since that's
  what an earlier version's run looks like.
- Two items with the same command are two commands, and may run at once. So are an item before and
  after a restart that changes its name or its `per_directory`.
- A suspension counts as a pause, and so may a stall of the daemon on a very busy machine.

### Directories
- A directory is entered as the system resolves it, so `..` after a link leads to the parent of the
  link's target.
- A directory's 4,095 bytes count after `%` is decoded, and before needless parts are dropped. A client
  can't name a working directory that's longer.
- On the socket, hex digits may be in either case, and only `%` and whitespace have to be escaped.
- A bad directory is refused even if the request names only ordinary items.
- `poke NAME --in ''` pokes every directory, as if `--in` were left out.
- A run counts as under way, so that its directory can't be forgotten, while it waits for its lock
  and while it's being killed.

### The daemon and its clients
- The config is read once, at the start. A name is 1 to 100 letters, digits, `_` or `-`, and doesn't
  begin with `-`.
- The daemon won't start if another uses its folder, or if the hard limit on open files is below 100
  plus 10 for each ordinary item and 320 for each per-directory one.
- The daemon hangs up on a client that takes over 5 s, or sends a request of over 1 MiB.
- A client exits with 1 if the daemon hasn't answered in 2 s, and with 2 if its request is refused.
- `status` says `nothing to show` of a fresh blank answer, and `old` of an overdue one.
