// When commands run, and what happens while they hang.
import exec { Script }
import sim
import tasks
import server/scenarios { run_command, wait }
import ./helpers {
  ItemSetup, Setup, answers, hangs, line, poke, runs_as, runs_of, send, status, warm_up,
  with_config, with_daemon,
}

with scenarios

type Tenths = Int where 0 <= it <= 120

test "a poke runs a command again" {
  with_daemon(_ => {
    warm_up()
    answers("mixer", "muted\n")
    wait(20s)
    expect line("80 volume") == "volume 40%"
    poke("volume")
    wait(1s)
    expect line("80 volume") == "muted"
  })
}

test "no poke is lost, in any order of pokes, views and runs" {
  with_daemon(_ => {
    warm_up()
    sim.set_max_delay(1s)  // The daemon rightly hangs up on a client that's held back for 5 s.
    simulate(only: [], () => {
      _ = tasks.map_index(3, n => {
        answers("mixer", "level {n}\n")
        expect send("poke volume\n") == "ok \n"
        expect send("line 80 volume\n").starts_with("ok ")
      })

      answers("mixer", "muted\n")
      expect send("poke volume\n") == "ok \n"
    })

    // A simulation may resume a task late. Nothing in this wait could make up for a lost poke.
    sim.set_max_delay(0ms)
    wait(30s)
    expect line("80 volume") == "muted"
  })
}

test "commands stop when nobody views them, and start again when someone does" {
  with_daemon(_ => {
    wait(1m)
    expect Exec.calls.is_empty()
    _ = line("80 clock")
    wait(2m)
    runs = runs_of("date")
    expect 12 <= runs <= 13 and runs_of("mixer") == 0
    wait(5m)
    expect runs_of("date") == runs
    expect line("80 clock") == "Wed 14:05?"
    wait(1s)
    expect line("80 clock") == "Wed 14:05"
  })
}

test "a run goes on after its viewers have left" {
  slow = ItemSetup { name: "slow", command: "sleep 2; echo done" }
  with_config(Setup { items: [slow], idle_after: "500ms" }, _ => {
    runs_as("sleep 2; echo done", Script { steps: [:sleep(2s), :stdout("done\n")] })
    _ = line("80")
    wait(3s)
    expect status() == "slow: not viewed, fresh\n"
    expect line("80") == "done"
  })
}

test "an item that's hidden for lack of room is still viewed" {
  player = ItemSetup { name: "song", command: "player", interval: "200ms" }
  with_config(Setup { items: [player], idle_after: "1s" }, _ => {
    answers("player", "Bohemian Rhapsody\n")
    start = Clock.monotonic()
    for count in 1..=15 {
      expect line("3") == ""
      wait(start + 200ms * count - Clock.monotonic())
      expect runs_of("player") == count
    }

    expect line("80") == "Bohemian Rhapsody"
  })
}

test "two items with the same command run at once" {
  a = ItemSetup { name: "a", command: "greet" }
  with_config(Setup { items: [a, ItemSetup { ..a, name: "b" }] }, _ => {
    runs_as("greet", Script { steps: [:sleep(1s), :stdout("hi\n")] })
    _ = line("80")
    wait(500ms)
    expect status() == "a: running, no answer yet\nb: running, no answer yet\n"
    wait(1s)
    expect line("80") == "hi | hi"
  })
}

test "status says what each item is doing, and isn't a view" {
  with_daemon(_ => {
    expect status() == "clock: not viewed, no answer yet\nvolume: not viewed, no answer yet\n"
    expect Exec.calls.is_empty()

    runs_as("mixer", Script { steps: [:sleep(3s), :stderr("no card\n")], code: 1 })
    warm_up()
    expect status() == "clock: waiting, fresh\nvolume: running, no answer yet\n"
    wait(2m)
    expect status()
      == "clock: not viewed, old\nvolume: not viewed, failed: it exited with 1: no card\n"

    answers("mixer", "")
    poke("volume")
    warm_up()
    expect status() == "clock: waiting, fresh\nvolume: waiting, nothing to show\n"
  })
}

test "a hung command delays no reply, isn't started again, and has its answer marked" {
  with_daemon(_ => {
    warm_up()
    runs_as("mixer", hangs(ignores_signals: true))
    _ = tasks.map_index(3, _ => poke("volume"))
    wait(3s)
    runs_before = runs_of("mixer")
    expect runs_before == 2

    start = Clock.monotonic()
    (lines, _) = tasks.all(
      () => tasks.map_index(3, _ => line("80")),
      () => tasks.map_index(3, _ => poke("volume")),
    )
    expect Clock.monotonic() - start < 500ms
    expect lines.all(text => text == "Wed 14:05 | volume 40%?")

    // It's killed 11 s after it started, and only then are the later pokes served, by one run.
    answers("mixer", "muted\n")
    wait(6s)
    expect runs_of("mixer") == 2
    wait(3s)
    expect runs_of("mixer") == 3 and line("80 volume") == "muted"
  })
}

test "a client doesn't wait while a stopping daemon kills a hung command" {
  with_daemon(server => {
    runs_as("mixer", hangs(ignores_signals: true))
    warm_up()
    server.signal(:term)
    wait(100ms)

    start = Clock.monotonic()
    expect run_command("line 80").exit_code == 1
    expect Clock.monotonic() - start < 200ms
  })
}

test "a client never waits, at any point in a hung command's life or the daemon's" (
  hung_for: Tenths,
  is_stopping: Bool,
) {
  with_daemon(server => {
    runs_as("mixer", hangs(ignores_signals: true))
    _ = line("80")
    wait(100ms * hung_for)
    if is_stopping { server.signal(each(:term, :int, :hup)) }

    for request in ["line 80", "poke volume", "status", "line 5 volume"] {
      wait(300ms)
      start = Clock.monotonic()
      expect run_command(request).exit_code == if is_stopping { 1 } else { 0 }
      expect Clock.monotonic() - start < 200ms
    }
  })
}
