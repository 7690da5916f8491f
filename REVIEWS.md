# Reviews

## 2027-01-07, at bfe8c46
One bug was found.

### Bug: the daemon deletes and empties files that aren't its own
If the folder that `--folder` names already has a `runs` folder, as a project or a home folder may:

```sh
mkdir -m 700 w w/runs
echo data > w/runs/results.csv
echo data > w/runs/clock
echo '{"items": [{"name": "clock", "command": "date"}]}' > c.json
statusline --folder w serve --config c.json &
sleep 1; statusline --folder w line 80
sleep 1; ls -l w/runs
```

- **Right answer:** both files still hold `data`, whether the daemon starts or refuses to. `--help`
  and README.md say only that `--folder` is where the socket is, and nothing warns of losing files.
- **What it did:** `results.csv` was deleted as the daemon started, and `clock` was emptied at the
  first `line`. Nothing was printed. Every plain file there with a dot in its name went, also with
  `--folder .` and no items at all. With mode 755 they went too, and it only advised `chmod 700`.

The default folders are the program's own, so it takes `--folder` to meet this.

### Known gaps that could hurt, for the owner to decide
README.md or NOTES.md gives the rule behind each of these, and each was seen.
- **The count can push out a warning.** With `raid?` at importance 0 and `14:05` at 1, `line 5` gives
  `+2`, though either would fit. `line 1` is empty, with no sign of more.
- **A `more_mark` that ends in a digit misstates the count.** With `"1"`, one hidden item gives
  `14:05 | 11`.
- **With 33 directories viewed in turn, the item vanishes from all of them, with no mark.** Each is
  forgotten just before its next view. With 32, all had their answers.
- **A poke through a link does nothing, and exits with 0.** Where `b` links to `a`, a client in `b`
  still had the earlier answer, unmarked, 3 s after `poke g --in /…/b`. That's what `--in "$PWD"` does.
- **A command can run twice at once** in three ways: in a directory that's asked for both by a link
  and by its real path; when the daemon's folder is deleted and a second daemon is started; and when
  a Python child in a session of its own outlives a SIGKILL of the daemon and its helper processes.
- **A survivor is never timed out.** After that same SIGKILL, a plain `sleep` outlived its 2 s timeout,
  and the new daemon only said `an earlier run is still alive`. A SIGKILL of the daemon alone was fine.
- **A warning whose first run hangs looks like all is well** until its timeout, and isn't counted.

### What was tried, and was right
- 15,000 lines against a separate model, with up to 24 items, ties, repeated names, wide and combining
  characters, and five pairs of separator and `more_mark`.
- Odd output: escape sequences, CRLF, zero bytes, emoji, odd importances, and 64 KiB and just over.
  Commands that stop or kill themselves, close their output, or leave processes behind.
- Bad and extreme requests and configs, linked config files and folders, and a deleted working folder.
- Four clients viewing and poking 40 directories, across timeouts and six daemons, half ended by
  SIGKILL. In 8,373 runs none overlapped, and no line had another directory's answer.
- 640 hung commands, and 1,500 idle clients. The slowest reply took 48 ms.
- README.md's configs, with nested, bare and broken repositories. Its tmux setting in a real tmux,
  with `#`, `%` and emoji in answers, and quotes, newlines and bad UTF-8 in directories' names.

Not tried: another user, a suspended machine, a dead disk, and a terminal that draws ° as two columns.

## 2027-01-07, at 4141ae8
A second review, of what the first didn't try. Three small bugs were found, two of them in README.md's
own settings. The bug above hasn't been mended yet.

### Bug: README.md's warnings say nothing if their file has an odd byte
Use README.md's config with `backup` and `raid`, a UTF-8 locale, and GNU grep (3.8 here). One file has
a Latin-1 name in it, and the other a zero byte, as a crash can leave:

```sh
printf 'backup failed: caf\351.txt\n' > ~/backup.state
printf '\0\nmd0 degraded\n' > ~/raid.state
statusline serve &
sleep 1; statusline line 80; sleep 1; statusline line 80; statusline status
```

- **Right answer:** both warnings, or at least `backup? | raid?`. README.md gives these as the way to
  write a warning that hides no error, and both files have the word that's looked for.
- **What it did:** the line was empty, and `status` said `nothing to show` of both.

### Bug: after the daemon is paused, an old answer passes for a fresh one
The daemon is stopped during a run and later continued, as by Ctrl-Z and `bg`:

```sh
echo '{"items": [{"name": "t", "command": "date +%T; sleep 2", "interval": "3s", "timeout": "1m"}]}' > c.json
statusline serve --config c.json &
sleep 1; statusline line 80
sleep 1; kill -STOP $!; sleep 50; kill -CONT $!
sleep 1; date +%T; statusline line 80
```

- **Right answer:** `08:13:29?`. That run ended 50 s before. README.md says, as proved, that an age
  counts from the end of the run, and that the mark comes after `interval` plus `grace`, which is 5 s.
- **What it did:** at 08:14:21 the line was `08:13:29`, and `status` said `fresh`, until the next run ended.

### Bug: README.md's tmux setting cuts the line in a very wide terminal
Use that setting in a terminal of 480 columns, with a `more_mark` of `+`. Nine items print
`Bohemian Rhapsody - Queen`, and a tenth prints `RAID degraded` with an importance of 10.

- **Right answer:** the line that `statusline line 240` gives, which ends with `RAID degraded | +2`.
  README.md says that the line gets half of tmux's, and a form is never cut to fit.
- **What it did:** the screen ended with `Queen | RAID`, and had no count. It takes a line of over 200
  columns, and so a terminal of over 400.

### Known gaps that could hurt, for the owner to decide
- **A script that logs through `tee` can lose its warning, with no mark.** NOTES.md says that what a
  command leaves in the background is killed, but not that the output so far then counts as its whole
  answer. With `degraded` in raid.state, `bash raid.sh` printed `RAID degraded` 100 times of 100 into
  `$(…)`. As an item it was `nothing to show` 100 times of 100. It's a race: scripts that ran a `grep`
  before they printed were right every time.

  ```sh
  exec > >(tee -a raid.log)
  read -r state < raid.state
  [[ $state == ok ]] || echo "RAID $state"
  ```
- **Commands share the terminal that `statusline serve &` was typed in.** One that wrote to /dev/tty,
  as a password prompt does, wrote over the shell there. With `stty tostop`, one that read from /dev/tty
  left the whole daemon stopped, and every client timed out. Without `tostop`, only that run failed.

### What was tried, and was right
- The program's file replaced and deleted under a running daemon, and 20 daemons started at once.
- A daemon started under `nohup`, with its streams closed, with odd umasks, and with each of six signals
  ignored or blocked. SIGTERM to it and its helper processes together left nothing running.
- A real terminal: Ctrl-Z, `bg`, `fg`, Ctrl-C, Ctrl-S, closing it, and commands that prompt or run `bash -i`.
- Running out of descriptors, from which it recovered. A plain file named `socket` or `lock` was kept.
- Commands that call `statusline` themselves, hand their output to another process, or time out while
  starting processes in sessions of their own.
- Clients in /, /proc and the daemon's folder, items named `help` and `007`, bad widths, empty and
  non-UTF-8 XDG variables, and times from 1 µs to 10,000 years.
- 13,700 new directories in 90 s, among floods and timeouts. Memory stayed under 6 MB, and `runs` at 35
  files. With no viewers, 50 items used no CPU time.

Still not tried: another user, a suspended machine, and a dead or full disk.
