// How a line fits its width, and counts the items that it hides.
import exec { Script }
import tasks
import unicode
import server/scenarios { wait }
import ./helpers {
  Importance, ItemSetup, Setup, Width, answers, branch_is, clock, git, line, poke, prints, runs_as,
  runs_of, send, status, warm_up, with_config, with_daemon,
}

with scenarios

// What a command might print: wide and combining characters, and ways to move the cursor.
table Piece | printed: Str | shown: Str {
  letter    | "a"          | "a"
  wide      | "東"         | "東"
  accent    | "e\u{301}"   | "e\u{301}"
  tab       | "\t"         | " "
  color     | "\u{1b}[31m" | ""
  move_up   | "\u{1b}[2A"  | ""
  erase     | "\u{8}\r"    | ""
}

type Pieces = List<Piece> where it.size <= 4

const song = ItemSetup { name: "song", command: "player" }
const load = ItemSetup { name: "load", command: "uptime" }
const counted = Setup { items: [song, load, clock], more_mark: "+" }

// No command has run yet. The clock is the most important, and the song the least.
fn with_answers(setup: Setup, scene: fn()) {
  with_config(setup, _ => {
    answers("player", "Bohemian Rhapsody - Queen\n")
    answers("uptime", "load 0.52\n0.52\n1\n")
    answers("date", "14:05\n14:05\n10\n")
    scene()
  })
}

test "a line fits each client's width, when they all ask at once" {
  with_daemon(_ => {
    _ = tasks.map_index(4, _ => line("80"))
    wait(1s)
    expect tasks.map([22, 21, 11, 10, 3, 0], width => line("{width}"))
      == ["Wed 14:05 | volume 40%", "Wed 14:05 | 40%", "14:05 | 40%", "Wed 14:05", "40%", ""]
    expect runs_of("date") == 1 and runs_of("mixer") == 1
  })
}

test "a printed line keeps the spec's rules, whatever two commands print" (
  left: Pieces,
  right: Pieces,
  importance: Importance,
  width: Width,
  right_fails: Bool,
) {
  with_daemon(_ => {
    answers("date", "L{left.map(piece => piece.printed).join("")}\n\n{importance}")
    answers("mixer", "R{right.map(piece => piece.printed).join("")}")
    warm_up()
    if right_fails {
      runs_as("mixer", Script { steps: [:stdout("wrong")], code: 1 })
      poke("volume")
      wait(1s)
    }

    left_form = "L{left.map(piece => piece.shown).join("")}"
    right_form = "R{right.map(piece => piece.shown).join("")}{if right_fails { "?" } else { "" }}"
    (first, second) = if importance >= 0 {
      (left_form, right_form)
    } else {
      (right_form, left_form)
    }

    choices: [Text] = ["{left_form} | {right_form}", first, second]
    expect line("{width}")
      == (choices.first_where(text => unicode.display_width(text) <= width) else "")
  })
}

test "a line ends with a count just when it hides an item and the config has a mark" {
  (more_mark, narrow) = each((some("+"), "load 0.52 | 14:05 | +1"), (none, "load 0.52 | 14:05"))
  with_answers(Setup { ..counted, more_mark }, () => {
    warm_up()
    expect tasks.map([45, 40, 30], width => line("{width}")) == [
      "Bohemian Rhapsody - Queen | load 0.52 | 14:05",
      "Bohemian Rhapsody - Queen | 0.52 | 14:05",
      narrow,
    ]
  })
}

test "only the items that are asked for are counted, once each" {
  with_answers(counted, () => {
    warm_up()
    expect line("20 song clock song") == "14:05 | +1"
    expect line("20 song") == "+1" and line("20 clock") == "14:05"
    expect send("line 20 song clock\n") == "ok 14:05 | +1\n"
    expect line("5 song clock") == "+2" and line("1 song clock") == ""
  })
}

test "an item with nothing to show isn't counted, and an old answer is" {
  with_answers(counted, () => {
    runs_as("player", Script { steps: [:sleep(3s)] })
    warm_up()
    expect line("30") == "load 0.52 | 14:05" and status().starts_with("song: running, no answer")
    wait(3s)
    expect line("30") == "load 0.52 | 14:05" and status().starts_with("song: waiting, nothing to")

    for script in [prints("Bohemian Rhapsody - Queen\n"), Script { code: 1 }] {
      runs_as("player", script)
      poke("song")
      wait(1s)
      expect line("30") == "load 0.52 | 14:05 | +1"
    }

    expect line("30 song") == "Bohemian Rhapsody - Queen?"
  })
}

test "an item that would appear by its name is counted" {
  backup = ItemSetup { name: "nightly-offsite-backup", command: "backup" }
  with_answers(Setup { ..counted, items: [song, load, clock, backup] }, () => {
    runs_as("backup", Script { code: 1 })
    warm_up()
    expect line("31 nightly-offsite-backup clock") == "nightly-offsite-backup? | 14:05"
    expect line("20 nightly-offsite-backup clock") == "14:05 | +1"
  })
}

test "a per-directory item is counted by its answer for the directory that's asked for" {
  with_answers(Setup { ..counted, items: [git, song, load, clock] }, () => {
    branch_is("/w/a", prints("main\n"))
    branch_is("/w/b", prints("feature/rework-the-login-page\n"))
    for directory in ["/w/a", "/w/b"] { _ = line("80 --in {directory}") }
    wait(1s)
    expect line("30 --in /w/a") == "main | load 0.52 | 14:05 | +1"
    expect line("30 --in /w/b") == "load 0.52 | 14:05 | +2"
    expect line("30 --in ''") == "load 0.52 | 14:05 | +1"
  })
}

test "a count may have two digits" {
  songs = List.filled_by(12, at => ItemSetup { ..song, name: "song{at}" })
  with_answers(Setup { ..counted, items: songs + [clock] }, () => {
    warm_up()
    expect line("20") == "14:05 | +12" and line("10") == "+13"
  })
}

// An unfinished escape sequence mustn't swallow the number.
test "the count has the config's separator and its cleaned mark" {
  more_mark = each("…", "\u{1b}[2m…\n", "…\u{1b}[")
  with_answers(Setup { ..counted, separator: " · ", more_mark }, () => {
    warm_up()
    expect line("30") == "load 0.52 · 14:05 · …1"
  })
}
