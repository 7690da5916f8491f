# Notes

## Open questions about the spec
- **Does "stops running commands that nobody is viewing" kill a run that's under way?** Here it
  doesn't: no new run starts, and the current one ends by itself or at its timeout. Killing it would
  leave a client that asks rarely with no answer from a slow command, ever.
- **Is an item that's hidden for lack of room being viewed?** Here it is, if a client asked for it.
  Otherwise a hidden battery item could never report that it has become important.
- **How wide is an emoji that's made of several characters?** Terminals disagree, so here it counts
  as the most that any of them draws: the sum of its parts. The line may come out a little short.

## Rules that must always hold
1. My line is never wider than I asked for.
2. My line never has part of a character in it, or anything that would move my cursor.
3. A more important item is never hidden while a less important one that takes as much room is shown.
4. A hung command never makes me wait for my line.
5. A command never runs twice at once.
6. An old answer never passes for a fresh one.
7. A command that nobody is viewing isn't started.
