# Reviews

## 2027-01-07, at bfe8c46
One bug was found.

### Bug: the daemon deletes and empties files that aren't its own
If the folder that `--folder` names already has a `runs` folder, as a project or a home folder may:

```sh
mkdir -m 700 w w/runs
echo data > w/runs/results.csv
echo data > w/runs/clock
echo '{"items": [{"name": "clock", "command": "date"}]}' > c.json
statusline --folder w serve --config c.json &
sleep 1; statusline --folder w line 80
sleep 1; ls -l w/runs
```

- **Right answer:** both files still hold `data`, whether the daemon starts or refuses to. `--help`
  and README.md say only that `--folder` is where the socket is, and nothing warns of losing files.
- **What it did:** `results.csv` was deleted as the daemon started, and `clock` was emptied at the
  first `line`. Nothing was printed. Every plain file there with a dot in its name went, also with
  `--folder .` and no items at all. With mode 755 they went too, and it only advised `chmod 700`.

The default folders are the program's own, so it takes `--folder` to meet this.

### Known gaps that could hurt, for the owner to decide
README.md or NOTES.md gives the rule behind each of these, and each was seen.
- **The count can push out a warning.** With `raid?` at importance 0 and `14:05` at 1, `line 5` gives
  `+2`, though either would fit. `line 1` is empty, with no sign of more.
- **A `more_mark` that ends in a digit misstates the count.** With `"1"`, one hidden item gives
  `14:05 | 11`.
- **With 33 directories viewed in turn, the item vanishes from all of them, with no mark.** Each is
  forgotten just before its next view. With 32, all had their answers.
- **A poke through a link does nothing, and exits with 0.** Where `b` links to `a`, a client in `b`
  still had the earlier answer, unmarked, 3 s after `poke g --in /…/b`. That's what `--in "$PWD"` does.
- **A command can run twice at once** in three ways: in a directory that's asked for both by a link
  and by its real path; when the daemon's folder is deleted and a second daemon is started; and when
  a Python child in a session of its own outlives a SIGKILL of the daemon and its helper processes.
- **A survivor is never timed out.** After that same SIGKILL, a plain `sleep` outlived its 2 s timeout,
  and the new daemon only said `an earlier run is still alive`. A SIGKILL of the daemon alone was fine.
- **A warning whose first run hangs looks like all is well** until its timeout, and isn't counted.

### What was tried, and was right
- 15,000 lines against a separate model, with up to 24 items, ties, repeated names, wide and combining
  characters, and five pairs of separator and `more_mark`.
- Odd output: escape sequences, CRLF, zero bytes, emoji, odd importances, and 64 KiB and just over.
  Commands that stop or kill themselves, close their output, or leave processes behind.
- Bad and extreme requests and configs, linked config files and folders, and a deleted working folder.
- Four clients viewing and poking 40 directories, across timeouts and six daemons, half ended by
  SIGKILL. In 8,373 runs none overlapped, and no line had another directory's answer.
- 640 hung commands, and 1,500 idle clients. The slowest reply took 48 ms.
- README.md's configs, with nested, bare and broken repositories. Its tmux setting in a real tmux,
  with `#`, `%` and emoji in answers, and quotes, newlines and bad UTF-8 in directories' names.

Not tried: another user, a suspended machine, a dead disk, and a terminal that draws ° as two columns.
