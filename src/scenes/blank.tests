// Items with a blank answer or with none, which appear by their names once something is wrong.
import exec { Script }
import server/scenarios { wait }
import ./helpers {
  Importance, ItemSetup, Setup, Width, answers, clock, hangs, line, poke, prints, runs_as, status,
  warm_up, with_config,
}

with scenarios

// A warning, which is blank while all is well, beside a clock that's always fresh.
const raid = ItemSetup { name: "raid", command: "disks" }
const warning_items = Setup { items: [raid, clock] }

// Has the warning's command run once more, as this script.
fn warning_runs(script: Script) {
  runs_as("disks", script)
  poke("raid")
  warm_up()
}

// The ways to be left without a new answer for a few seconds.
type Breakage = exits | hangs | babbles | cannot_start

table script_of(breakage: Breakage) -> Script {
  :exits        => Script { code: 1 }
  :hangs        => hangs()
  :babbles      => prints("a\nb\n99\nd\n")
  :cannot_start => Script { runnable: false }
}

test "a warning that fails shows its name if it was blank, and otherwise its text" {
  with_config(warning_items, _ => {
    answers("date", "14:05\n")
    for (script, expected) in [
      (prints(""), "14:05"),
      (Script { code: 1 }, "raid? | 14:05"),
      (prints(""), "14:05"),
      (prints("md0 degraded\n"), "md0 degraded | 14:05"),
      (Script { code: 1 }, "md0 degraded? | 14:05"),
      (prints(""), "14:05"),
      (Script { code: 1 }, "raid? | 14:05"),
    ] {
      warning_runs(script)
      expect line("80") == expected
    }
  })
}

test "a blank warning that hangs shows its name once it's overdue" {
  setup = Setup { items: [ItemSetup { ..raid, interval: "1s", timeout: "1m" }, clock] }
  with_config(setup, _ => {
    answers("date", "14:05\n")
    answers("disks", "")
    _ = line("80")
    wait(500ms)
    runs_as("disks", hangs())
    wait(2s)
    expect line("80") == "14:05"
    expect status() == "raid: running, nothing to show\nclock: waiting, fresh\n"
    wait(1s)
    expect line("80") == "raid? | 14:05"
    expect status() == "raid: running, old\nclock: waiting, fresh\n"

    // It stays there through several timeouts.
    for _ in 0..10 {
      wait(20s)
      expect line("80") == "raid? | 14:05"
    }
  })
}

test "an item that has never answered shows its name once a run has failed" {
  setup = Setup { items: [ItemSetup { name: "bat", command: "sleep 1; exit 127" }, clock] }
  with_config(setup, _ => {
    answers("date", "14:05\n")
    runs_as("sleep 1; exit 127", Script { steps: [:sleep(1s)], code: 127 })
    _ = line("80")
    wait(500ms)
    expect line("80") == "14:05"
    wait(1s)
    expect line("80") == "bat? | 14:05"
    expect line("80 clock") == "14:05"
  })
}

test "a name has the importance that its blank answer gave, or else 0" {
  with_config(warning_items, _ => {
    warning_runs(prints("\n\n10\n"))
    warning_runs(Script { code: 1 })
    expect [17, 16, 13, 12, 5, 4].map(width => line("{width}"))
      == ["raid? | Wed 14:05", "raid? | 14:05", "raid? | 14:05", "raid?", "raid?", ""]

    warning_runs(prints(""))
    warning_runs(Script { code: 1 })
    expect [13, 12, 5].map(width => line("{width}")) == ["raid? | 14:05", "Wed 14:05", "14:05"]
  })
}

test "a blank answer with no interval stays fresh, and a name needs room for the config's mark" {
  with_config(Setup { items: [raid], old_mark: " (old)" }, _ => {
    warning_runs(prints(""))
    wait(24h)
    expect line("80 raid") == ""
    warning_runs(Script { code: 1 })
    expect line("10 raid") == "raid (old)"
    expect line("9 raid") == ""
  })
}

test "a blank answer grows old while nobody is viewing" {
  setup = Setup { items: [ItemSetup { ..raid, interval: "1s" }], idle_after: "1s" }
  with_config(setup, _ => {
    answers("disks", "")
    warm_up()
    wait(10s)
    expect line("80 raid") == "raid?"
    wait(500ms)
    expect line("80 raid") == ""
  })
}

test "a blank warning takes no room until it breaks, and then competes for it like any item" (
  importance: Importance,
  width: Width,
  breakage: Breakage,
) {
  with_config(warning_items, _ => {
    answers("date", "14:05\n")
    warning_runs(prints("\n\n{importance}\n"))
    expect line("{width}") == if width >= 5 { "14:05" } else { "" }

    warning_runs(script_of(breakage))
    wait(2s)
    choices: [Text] = ["raid? | 14:05", if importance >= 0 { "raid?" } else { "14:05" }]
    expect line("{width}") == (choices.first_where(text => text.size <= width) else "")
  })
}
