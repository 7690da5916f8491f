import clock { FakeRandom }
import exec { FakeExec, FakeStreams, Script, Scripts }
import io
import sim
import system { Disks, FakeDisk }
import unix { FakeProcess }
import ./board { Items }
import ./config { Config, Period }

const clock_config = ItemConfig { name: "clock", command: "date", interval: Period { length: 5s } }
const still_alive = "an earlier run is still alive"

with Fs, Disk, Disks, FileInfo, FileControl = FakeDisk.new(),
  Exec, Scripts = FakeExec.new(),
  Net = FakeStreams.new(),
  Process, ProcessControl = FakeProcess.new(),
  Random = FakeRandom.new(),
  Board = Items(Config { items: [clock_config] })

fn make_lock_folder() { io.make_folders(own_folder.lock_folder("w")) }

fn outcome_with(script: Script, directory: Directory? = none) -> Outcome {
  make_lock_folder()
  Exec.register("/bin/sh", script)
  run_once(clock_config, directory, "w").outcome
}

// Keeps the clock's command running while `scene` plays. Each run takes a second.
fn while_running(scene: concurrent fn()) {
  sim.set_max_delay(0ms)
  make_lock_folder()
  Exec.register("/bin/sh", Script { steps: [:sleep(1s), :stdout("14:05\n")] })
  tasks.cancel_when(scene, () => keep_running(clock_config, 0, "w"))
}

fn shown() -> Text {
  Board.view([], none, uptime()).map(entry => entry.long.text()).join("")
}

test "a command's answer is read if it succeeds" {
  expect outcome_with(Script { steps: [:stdout("a\nb\n7\n")] }) is :answered(:text(entry))
    and entry.importance == 7
  expect Exec.calls == [["/bin/sh", "-c", launcher, "sh", "date"]]
}

test "each way to fail is told apart" {
  complains = Script { steps: [:stdout("a\n"), :stderr("first\n\u{1b}[1mlast\n\n")], code: 3 }
  expect outcome_with(complains) == :failed("it exited with 3: last")
  expect outcome_with(Script { steps: [:stdout("a\n"), :sleep(1h)], ignores_signals: true })
    == :failed("it timed out")
  expect outcome_with(Script { steps: [:stdout("y".repeat(70_000))] })
    == :failed("it printed more than 65536 bytes")
  expect outcome_with(Script { steps: [:stdout("a\nb\nc\n")] })
    == :failed("its third line isn't a whole number")
  expect outcome_with(Script { runnable: false }) == :not_started("/bin/sh can't be run")
}

test "a complaint is reported even if its color is reset on the next line" {
  expect outcome_with(Script { steps: [:stderr("\u{1b}[31mno card\n\u{1b}[0m")], code: 1 })
    == :failed("it exited with 1: no card")
}

test "a command doesn't start while an earlier run holds its lock" {
  make_lock_folder()
  _lock = io.lock(own_folder.lock_file("w", "clock"))
  expect outcome_with(Script {}) == :not_started(still_alive)
  expect Exec.calls.is_empty()
}

test "nor while an earlier version's run holds its lock, though another file in runs/ doesn't count" {
  (contents, may_run) = each(("", false), ("data\n", true), ("1 ".repeat(5000), true))
  io.make_folders("w/runs")
  io.save("w/runs/clock", contents)
  lock = io.lock("w/runs/clock")
  expect outcome_with(Script {})
    == if may_run { :answered(:blank(0)) } else { :not_started(still_alive) }

  _ = take lock
  expect outcome_with(Script {}) is :answered(_)
}

test "a directory is passed to the shell as an argument of its own" {
  expect outcome_with(Script {}, Directory("/w/$(touch x)'")) is :answered(_)
  expect Exec.calls == [["/bin/sh", "-c", launcher, "sh", "date", "/w/$(touch x)'"]]
  expect Exec.start_settings[0].folder is none  // Or the daemon would wait for a dead disk.
}

test "a run that's alive in one directory holds back only that item, in that directory" {
  Exec.register("/bin/sh", Script {})
  make_lock_folder()
  _lock = io.lock(own_folder.lock_file("w", lock_files.name_of("clock", Directory("/w/a"))))
  other_config = ItemConfig { name: "other", command: "date" }
  for (item_config, directory, may_run) in [
    (clock_config, some(Directory("/w//a/")), false),
    (clock_config, some(Directory("/w/b")), true),
    (clock_config, some(Directory("/" + "a".repeat(4094))), true),
    (other_config, some(Directory("/w/a")), true),
  ] {
    outcome = run_once(item_config, directory, "w").outcome
    expect outcome == if may_run { :answered(:blank(0)) } else { :not_started(still_alive) }
  }
}

test "a command runs at its interval from a view until the view lapses" {
  while_running(() => {
    _ = tasks.sleep(1h)
    expect Exec.calls.is_empty()
    _ = shown()
    _ = tasks.sleep(12s)
    expect Exec.calls.size == 3
    _ = tasks.sleep(1h)
    expect Exec.calls.size == 13
  })
}

test "an answer is old when a suspended machine wakes, and is replaced at once" {
  while_running(() => {
    expect shown() == ""
    _ = tasks.sleep(2s)
    expect shown() == "14:05"

    Process.time_asleep += 8h
    expect shown() == "14:05?"
    _ = tasks.sleep(1100ms)
    expect shown() == "14:05"
  })
}

test "an answer is old if the machine was suspended in the middle of its run" {
  while_running(() => {
    expect shown() == ""
    _ = tasks.sleep(500ms)
    Process.time_asleep += 8h
    _ = tasks.sleep(1s)
    expect shown() == "14:05?"
    _ = tasks.sleep(1100ms)
    expect shown() == "14:05"
  })
}

test "a run that's killed, or floods its error stream, gives no answer" {
  expect outcome_of(exec.RunResult { status: :killed(9), unchecked_output: ['a'] })
    == :failed("it was killed by signal 9")
  expect outcome_with(Script { steps: [:stdout("a\n"), :stderr("y".repeat(65_537))] })
    == :failed("it printed more than 65536 bytes")
}

test "a command doesn't run without a lock, and is tried again a second later" {
  while_running(() => {
    io.remove(own_folder.lock_folder("w"))
    expect shown() == ""
    _ = tasks.sleep(500ms)
    expect Exec.calls.is_empty() and Board.status(uptime()).contains("failed")

    make_lock_folder()
    _ = tasks.sleep(600ms)
    expect Exec.calls.size == 1
  })
}

test "whatever fails around a run, a replaced answer never passes for fresh, and the item recovers" {
  while_running(() => {
    _ = shown()
    _ = tasks.sleep(2s)
    Exec.register("/bin/sh", Script { steps: [:sleep(1s), :stdout("14:06\n")] })
    simulate(() => {
      Board.poke(["clock"], none, uptime())
      _ = tasks.sleep(2100ms)
      expect shown() is "14:06" | "14:05?"
    })

    _ = shown()  // A fault can take a day to settle, and the last view has lapsed by then.
    _ = tasks.sleep(20s)
    expect shown() == "14:06"
  })
}
