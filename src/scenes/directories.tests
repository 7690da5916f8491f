// Items that answer for the directory that a line is asked for.
import io
import sim
import tasks
import server/scenarios { CommandResult, main_host, run_command, wait }
import ./helpers {
  ItemSetup, Setup, answers, branch_is, clock, git, hangs, line, poke, prints, runs_as, runs_of,
  send, status, volume, warm_up, with_config, with_daemon,
}

with scenarios

// git is per-directory, and the clock has already answered.
fn with_git(interval: Text? = none, timeout: Text? = none, idle_after: Text? = none, scene: fn()) {
  setup = Setup { items: [ItemSetup { ..git, interval, timeout }, clock], idle_after }
  with_config(setup, _ => {
    answers("date", "14:05\n")
    branch_is("/w/a", prints("main\n"))
    branch_is("/w/b", prints("fix-login\n"))
    _ = line("80 clock")
    wait(100ms)
    scene()
  })
}

fn view_both() {
  expect line("80 --in /w/a") == "14:05" and line("80 --in /w/b") == "14:05"
  wait(100ms)
}

fn lock_count() -> Int {
  main_host()
    .run_function(() => io.list_names("/run/me/statusline/.statusline-runs").size catch _ { -1 })
}

fn visit(number: Int) {
  branch_is("/w/{number}", prints("branch {number}\n"))
  expect send("line 80 /w/{number}\n") == "ok 14:05\n"
  wait(100ms)
  expect send("line 80 /w/{number}\n") == "ok branch {number} | 14:05\n"
}

test "an ordinary item ignores the directory" {
  with_daemon(_ => {
    warm_up()
    expect line("80 volume --in {each("/w/a", "''")}") == "volume 40%"
    expect send("line 80 volume /w/b\n") == "ok volume 40%\n"
    expect runs_of("mixer") == 1

    poke("volume --in /w/c")
    wait(1s)
    expect runs_of("mixer") == 2
  })
}

test "a bad directory is refused, and nothing runs" {
  with_daemon(_ => {
    verb = each("line 80", "poke volume")
    expect run_command("{verb} --in w/a")
      == CommandResult { exit_code: 2, stderr: "statusline: a directory must begin with /\n" }
    expect run_command("{verb} --in /{"a".repeat(4095)}").exit_code == 2
    expect send("{verb} /w/a%2\n")
      == "error a % in a directory must be followed by two hex digits\n"
    expect send("{verb} /w/a%00\n") == "error a directory can't have a zero byte\n"
    wait(1s)
    expect Exec.calls.is_empty()
  })
}

test "each directory has its own answer" {
  with_git(() => {
    expect status() == "git: not viewed, no answer yet\nclock: waiting, fresh\n"
    for (directory, expected) in [("/w/a", "main | 14:05"), ("/w/b", "fix-login | 14:05")] {
      expect line("80 --in {directory}") == "14:05"
      wait(1s)
      expect line("80 --in {directory}") == expected
    }

    expect line("80 --in /w//a/./") == "main | 14:05"
    expect line("12 --in /w/a") == "main | 14:05"
    expect line("12 --in /w/b") == "fix-login" and line("8 --in /w/b") == "14:05"
    wait(1s)
    expect runs_of("cat branch") == 2 and runs_of("date") == 1
  })
}

test "a poke reaches one directory or all that are remembered, and adds none" {
  with_git(() => {
    view_both()
    branch_is("/w/a", prints("one\n"))
    branch_is("/w/b", prints("two\n"))
    poke("git --in /w/a")
    wait(5s)
    expect line("80 --in /w/a") == "one | 14:05" and line("80 --in /w/b") == "fix-login | 14:05"

    poke(each("git", "git --in ''"))
    wait(1s)
    expect line("80 --in /w/b") == "two | 14:05"

    poke("git --in /w/c")
    expect line("80 clock --in /w/c") == "14:05"
    wait(1s)
    expect [runs_of("/w/a"), runs_of("/w/b"), runs_of("cat branch")] == [3, 2, 5]
    expect status()
      == "git in /w/a: waiting, fresh\ngit in /w/b: waiting, fresh\nclock: waiting, fresh\n"
  })
}

test "a run that hangs in one directory holds up no other" {
  with_git(interval: "1s", timeout: "1m", () => {
    view_both()
    branch_is("/w/a", hangs())
    wait(3400ms)
    expect line("80 --in /w/a") == "main? | 14:05" and line("80 --in /w/b") == "fix-login | 14:05"
    expect status().starts_with("git in /w/a: running, old\n")
    wait(10s)
    expect runs_of("/w/a") == 2 and runs_of("/w/b") == 14
  })
}

test "a view in one directory keeps no other running" {
  with_git(interval: "200ms", idle_after: "1s", () => {
    view_both()
    wait(1s)
    runs = runs_of("/w/a")
    expect runs == 6  // At the view, and every 200 ms until a second after it.
    for _ in 0..10 {
      expect line("80 --in /w/b") == "fix-login | 14:05"
      wait(500ms)
    }

    expect runs_of("/w/a") == runs and line("80 --in /w/a") == "main? | 14:05"
    wait(100ms)
    expect line("80 --in /w/a") == "main | 14:05"
  })
}

test "a request with no directory leaves a per-directory item out, and doesn't view it" {
  with_git(() => {
    expect line("80 --in ''") == "14:05" and line("80 git --in ''") == ""
    expect send("line 80\n") == "ok 14:05\n"
    wait(1s)
    expect runs_of("cat branch") == 0 and status().starts_with("git: not viewed, no answer yet\n")
  })
}

test "a new directory is marked at once, and isn't run, while 32 others hang" {
  with_git(timeout: "1m", () => {
    runs_as("cat branch", hangs())
    _ = tasks.map_index(32, at => line("80 --in /w/{at + 1}"))
    wait(1s)
    expect line("80 --in /w/33") == "git? | 14:05"
    wait(1s)
    expect runs_of("cat branch") == 32 and not status().contains("/w/33")
  })
}

test "the directory that was viewed longest ago is forgotten, and so is its lock's file" {
  with_git(() => {
    for number in 1..=32 { visit(number) }
    expect line("80 --in /w/1") == "branch 1 | 14:05"
    visit(33)
    lines = status().lines().filter_map(text => copy text.strip_prefix("git in "))
    expect lines.size == 32 and lines[..2] == ["/w/1: waiting, fresh", "/w/10: waiting, fresh"]
    expect not lines.has("/w/2: waiting, fresh")

    visit(2)
    expect lock_count() == 33  // One is the clock's.
  })
}

test "no line has another directory's answer, while clients make it forget them in any order" {
  with_git(() => {
    for number in 1..=30 { visit(number) }
    for number in 31..=36 { branch_is("/w/{number}", prints("branch {number}\n")) }
    sim.set_max_delay(100ms)
    simulate(only: [], () => {
      _ = tasks.map([[31, 1, 32], [33, 2, 31], [34, 35, 1], [36, 3, 33]], numbers => {
        for number in numbers {
          reply = send("line 80 git /w/{number}\n")
          expect reply == "ok \n" or reply == "ok branch {number}\n"
        }
      })
    })

    sim.set_max_delay(0ms)
    wait(10s)
    for number in 31..=36 { expect line("80 git --in /w/{number}") == "branch {number}" }
    expect status().count("waiting, fresh") == 33 and lock_count() <= 33

    // A slow sweep may remove the idle file of a directory that has come back. Its next run makes
    // another.
    poke("git")
    wait(1s)
    expect lock_count() == 33
  })
}
