// These tests run the real main on a simulated machine. The scripts in test/ use real processes.
import exec { Script }
import json
import sim
import sockets { Credentials }
import tasks
import server/scenarios { CommandResult, run_command, start_command, wait, write_file }
import ./scenes/helpers {
  ItemSetup, Setup, answers, clock, config_path, hangs, line, poke, runs_as, runs_of, send, status,
  volume, warm_up, with_config, with_daemon,
}

with scenarios

test "the daemon answers on its socket" {
  with_daemon(_ => {
    expect send("line 80\n") == "ok \n"
    wait(1s)
    expect send("line 80\n") == "ok Wed 14:05 | volume 40%\n"
    expect send("line 11 volume clock\r\n") == "ok 40% | 14:05\n"
    expect send("poke volume\n") == "ok \n"
    expect send("poke mail\n") == "error no item is named mail\n"
    expect send("line -1\n") == "error the width must be a whole number of columns\n"
  })
}

test "a second daemon refuses to start" {
  with_daemon(_ => {
    expect run_command("serve")
      == CommandResult { exit_code: 1, stderr: "statusline: the daemon is already running\n" }
    expect send("line 80\n") == "ok \n"
  })
}

test "a bad config is refused" {
  with_daemon(_ => {
    write_file("bad.json", `{"item": []}`)
    result = run_command("serve --config bad.json")
    expect result.exit_code == 2 and result.stderr.contains("item")
  })
}

test "a poke runs a command again" {
  with_daemon(_ => {
    warm_up()
    answers("mixer", "muted\n")
    wait(20s)
    expect line("80 volume") == "volume 40%"
    poke("volume")
    wait(1s)
    expect line("80 volume") == "muted"
  })
}

test "a hung command delays no reply, isn't started again, and has its answer marked" {
  with_daemon(_ => {
    warm_up()
    runs_as("mixer", hangs(ignores_signals: true))
    _ = tasks.map_index(3, _ => poke("volume"))
    wait(3s)
    runs_before = runs_of("mixer")
    expect runs_before == 2

    start = Clock.monotonic()
    (lines, _) = tasks.all(
      () => tasks.map_index(3, _ => line("80")),
      () => tasks.map_index(3, _ => poke("volume")),
    )
    expect Clock.monotonic() - start < 500ms
    expect lines.all(text => text == "Wed 14:05 | volume 40%?")

    // It's killed 11 s after it started, and only then are the later pokes served, by one run.
    answers("mixer", "muted\n")
    wait(6s)
    expect runs_of("mixer") == 2
    wait(3s)
    expect runs_of("mixer") == 3 and line("80 volume") == "muted"
  })
}

test "commands stop when nobody views them, and start again when someone does" {
  with_daemon(_ => {
    wait(1m)
    expect Exec.calls.is_empty()
    _ = line("80 clock")
    wait(2m)
    runs = runs_of("date")
    expect 12 <= runs <= 13 and runs_of("mixer") == 0
    wait(5m)
    expect runs_of("date") == runs
    expect line("80 clock") == "Wed 14:05?"
    wait(1s)
    expect line("80 clock") == "Wed 14:05"
  })
}

test "a run goes on after its viewers have left" {
  slow = ItemSetup { name: "slow", command: "sleep 2; echo done" }
  with_config(Setup { items: [slow], idle_after: "500ms" }, _ => {
    runs_as("sleep 2; echo done", Script { steps: [:sleep(2s), :stdout("done\n")] })
    _ = line("80")
    wait(3s)
    expect status() == "slow: not viewed, fresh\n"
    expect line("80") == "done"
  })
}

test "an item that's hidden for lack of room is still viewed" {
  player = ItemSetup { name: "song", command: "player", interval: "200ms" }
  with_config(Setup { items: [player], idle_after: "1s" }, _ => {
    answers("player", "Bohemian Rhapsody\n")
    start = Clock.monotonic()
    for count in 1..=15 {
      expect line("3") == ""
      wait(start + 200ms * count - Clock.monotonic())
      expect runs_of("player") == count
    }

    expect line("80") == "Bohemian Rhapsody"
  })
}

test "two items with the same command run at once" {
  a = ItemSetup { name: "a", command: "greet" }
  with_config(Setup { items: [a, ItemSetup { ..a, name: "b" }] }, _ => {
    runs_as("greet", Script { steps: [:sleep(1s), :stdout("hi\n")] })
    _ = line("80")
    wait(500ms)
    expect status() == "a: running, no answer yet\nb: running, no answer yet\n"
    wait(1s)
    expect line("80") == "hi | hi"
  })
}

test "the config is read only at the start" {
  a = ItemSetup { name: "a", command: "echo one" }
  with_config(Setup { items: [a] }, _ => {
    answers("echo one", "one\n")
    answers("echo two", "two\n")
    warm_up()
    edited = Setup { items: [ItemSetup { ..a, command: "echo two" }, ItemSetup { ..a, name: "b" }] }
    write_file(config_path, json.encode(edited))
    poke("a")
    wait(1s)
    expect line("80") == "one" and runs_of("echo one") == 2
    expect run_command("line 80 b")
      == CommandResult { exit_code: 2, stderr: "statusline: no item is named b\n" }
  })
}

test "a client that says nothing holds up nobody, and is dropped" {
  with_daemon(_ => {
    warm_up()
    (silent, other) = tasks.all(
      () => send("line"),
      () => {
        wait(1s)
        line("5")
      },
    )
    expect silent == "" and other == "14:05"
  })
}

test "a client reports what went wrong" {
  with_daemon(server => {
    expect run_command("poke mail")
      == CommandResult { exit_code: 2, stderr: "statusline: no item is named mail\n" }
    expect run_command(each("line", "line -1", "poke", "poke a/b")).exit_code == 2

    server.signal(:term)
    expect server.wait_for_exit(2s) == 143
    result = run_command("line 80")
    expect result.exit_code == 1 and result.stderr.contains("no answer from the daemon")
  })
}

test "status says what each item is doing, and isn't a view" {
  with_daemon(_ => {
    expect status() == "clock: not viewed, no answer yet\nvolume: not viewed, no answer yet\n"
    expect Exec.calls.is_empty()

    runs_as("mixer", Script { steps: [:sleep(3s), :stderr("no card\n")], code: 1 })
    warm_up()
    expect status() == "clock: waiting, fresh\nvolume: running, no answer yet\n"
    wait(2m)
    expect status()
      == "clock: not viewed, old\nvolume: not viewed, failed: it exited with 1: no card\n"

    answers("mixer", "")
    poke("volume")
    warm_up()
    expect status() == "clock: waiting, fresh\nvolume: waiting, nothing to show\n"
  })
}

// No setting here has its default, and no two have the same value.
const every_setting = Setup {
  items: [
    ItemSetup { ..clock, interval: "7s" },
    ItemSetup { ..volume, timeout: "20s", grace: "4s" },
  ],
  separator: " 〜 ",
  old_mark: "\u{1b}[2m(old)",
  idle_after: "30s",
}

test "the line has the config's separator and old mark, and makes room for them" {
  with_config(every_setting, _ => {
    warm_up()
    expect line("80") == "Wed 14:05 〜 volume 40%"

    runs_as("mixer", Script { code: 1 })
    poke("volume")
    wait(1s)
    expect line("28") == "Wed 14:05 〜 volume 40%(old)"
    expect line("27") == "Wed 14:05 〜 40%(old)"
    expect line("17") == "14:05 〜 40%(old)"
    expect line("16") == "Wed 14:05"
  })
}

test "a command runs at the config's pace" {
  with_config(every_setting, _ => {
    warm_up()
    runs_as("mixer", hangs())
    poke("volume")
    wait(3s)
    expect line("80 volume") == "volume 40%"
    wait(2s)
    expect line("80 volume") == "volume 40%(old)"
    wait(14s)
    expect status().contains("volume: running")
    wait(2s)
    expect status().contains("volume: waiting, failed: it timed out")

    // The clock was only viewed at the start, so it ran after 0, 7, 14, 21 and 28 s.
    wait(2m)
    expect runs_of("date") == 5
  })
}

// Makes the next peer that's looked at be another user, or one that the system can't identify.
fn next_peer_is_a_stranger() {
  stranger = Credentials { process: 7, user: 1001, group: 0 }
  Sockets.peer_credentials.answer_next(each(:known(stranger), :unknown))
}

test "the daemon hangs up on another user, and does nothing for them" {
  with_daemon(_ => {
    next_peer_is_a_stranger()
    expect send("line 80\n") == "the connection was lost"  // It was closed with the request unread.
    wait(1s)
    expect Exec.calls.is_empty()
    expect send("line 80\n") == "ok \n"
  })
}

test "a client sends nothing to another user's daemon" {
  with_daemon(_ => {
    next_peer_is_a_stranger()
    result = run_command("line 80")
    expect result.exit_code == 1 and result.stdout == ""
    expect result.stderr.contains("it belongs to another user")
    wait(1s)
    expect Exec.calls.is_empty()
  })
}

test "no poke is lost, in any order of pokes, views and runs" {
  with_daemon(_ => {
    warm_up()
    sim.set_max_delay(1s)  // The daemon rightly hangs up on a client that's held back for 5 s.
    simulate(only: [], () => {
      _ = tasks.map_index(3, n => {
        answers("mixer", "level {n}\n")
        expect send("poke volume\n") == "ok \n"
        expect send("line 80 volume\n").starts_with("ok ")
      })

      answers("mixer", "muted\n")
      expect send("poke volume\n") == "ok \n"
    })

    // A simulation may resume a task late. Nothing in this wait could make up for a lost poke.
    sim.set_max_delay(0ms)
    wait(30s)
    expect line("80 volume") == "muted"
  })
}

test "without the XDG variables, the config and the socket are under the home folder" {
  scenarios.run(
    main,
    autostart: false,
    settings: ["HOME=/home/ann"],
    files: [("/home/ann/.config/statusline/config.json", json.encode(Setup { items: [] }))],
    () => {
      _ = start_command("serve")
      wait(1s)
      expect run_command("line 80") == CommandResult { stdout: "\n" }
      expect run_command("--folder /home/ann/.local/state/statusline line 80").exit_code == 0
    },
  )
}

test "a client doesn't wait while a stopping daemon kills a hung command" {
  with_daemon(server => {
    runs_as("mixer", hangs(ignores_signals: true))
    warm_up()
    server.signal(:term)
    wait(100ms)

    start = Clock.monotonic()
    expect run_command("line 80").exit_code == 1
    expect Clock.monotonic() - start < 200ms
  })
}

type Tenths = Int where 0 <= it <= 120

test "a client never waits, at any point in a hung command's life or the daemon's" (
  hung_for: Tenths,
  is_stopping: Bool,
) {
  with_daemon(server => {
    runs_as("mixer", hangs(ignores_signals: true))
    _ = line("80")
    wait(100ms * hung_for)
    if is_stopping { server.signal(each(:term, :int, :hup)) }

    for request in ["line 80", "poke volume", "status", "line 5 volume"] {
      wait(300ms)
      start = Clock.monotonic()
      expect run_command(request).exit_code == if is_stopping { 1 } else { 0 }
      expect Clock.monotonic() - start < 200ms
    }
  })
}

test "the daemon doesn't start with a more_mark that isn't visible" {
  setup = Setup { items: [], more_mark: each("", " ", "\u{1b}[2m") }
  scenarios.run(main, autostart: false, files: [("config.json", json.encode(setup))], () => {
    result = run_command("--folder /run/me serve --config config.json")
    expect result.exit_code == 2
    expect result.stderr.contains("more_mark") and result.stderr.contains("must be visible")
  })
}
