// How the daemon starts, reads its config and talks to clients, on a simulated machine. The other
// subjects each have a file in scenes/, and the scripts in test/ use real processes.
import exec { Script }
import json
import sockets { Credentials }
import tasks
import server/scenarios { CommandResult, run_command, start_command, wait, write_file }
import ./scenes/helpers {
  ItemSetup, Setup, answers, clock, config_path, hangs, line, poke, runs_as, runs_of, send, status,
  volume, warm_up, with_config, with_daemon,
}

with scenarios

// No setting here has its default, and no two have the same value.
const every_setting = Setup {
  items: [
    ItemSetup { ..clock, interval: "7s" },
    ItemSetup { ..volume, timeout: "20s", grace: "4s" },
  ],
  separator: " 〜 ",
  old_mark: "\u{1b}[2m(old)",
  idle_after: "30s",
}

// Makes the next peer that's looked at be another user, or one that the system can't identify.
fn next_peer_is_a_stranger() {
  stranger = Credentials { process: 7, user: 1001, group: 0 }
  Sockets.peer_credentials.answer_next(each(:known(stranger), :unknown))
}

test "a second daemon refuses to start" {
  with_daemon(_ => {
    expect run_command("serve")
      == CommandResult { exit_code: 1, stderr: "statusline: the daemon is already running\n" }
    expect send("line 80\n") == "ok \n"
  })
}

test "without the XDG variables, the config and the socket are under the home folder" {
  scenarios.run(
    main,
    autostart: false,
    settings: ["HOME=/home/ann"],
    files: [("/home/ann/.config/statusline/config.json", json.encode(Setup { items: [] }))],
    () => {
      _ = start_command("serve")
      wait(1s)
      expect run_command("line 80") == CommandResult { stdout: "\n" }
      expect run_command("--folder /home/ann/.local/state/statusline line 80").exit_code == 0
    },
  )
}

test "a bad config is refused" {
  with_daemon(_ => {
    write_file("bad.json", `{"item": []}`)
    result = run_command("serve --config bad.json")
    expect result.exit_code == 2 and result.stderr.contains("item")
  })
}

test "the daemon doesn't start with a more_mark that isn't visible" {
  setup = Setup { items: [], more_mark: each("", " ", "\u{1b}[2m") }
  scenarios.run(main, autostart: false, files: [("config.json", json.encode(setup))], () => {
    result = run_command("--folder /run/me serve --config config.json")
    expect result.exit_code == 2
    expect result.stderr.contains("more_mark") and result.stderr.contains("must be visible")
  })
}

test "the config is read only at the start" {
  a = ItemSetup { name: "a", command: "echo one" }
  with_config(Setup { items: [a] }, _ => {
    answers("echo one", "one\n")
    answers("echo two", "two\n")
    warm_up()
    edited = Setup { items: [ItemSetup { ..a, command: "echo two" }, ItemSetup { ..a, name: "b" }] }
    write_file(config_path, json.encode(edited))
    poke("a")
    wait(1s)
    expect line("80") == "one" and runs_of("echo one") == 2
    expect run_command("line 80 b")
      == CommandResult { exit_code: 2, stderr: "statusline: no item is named b\n" }
  })
}

test "the line has the config's separator and old mark, and makes room for them" {
  with_config(every_setting, _ => {
    warm_up()
    expect line("80") == "Wed 14:05 〜 volume 40%"

    runs_as("mixer", Script { code: 1 })
    poke("volume")
    wait(1s)
    expect line("28") == "Wed 14:05 〜 volume 40%(old)"
    expect line("27") == "Wed 14:05 〜 40%(old)"
    expect line("17") == "14:05 〜 40%(old)"
    expect line("16") == "Wed 14:05"
  })
}

test "a command runs at the config's pace" {
  with_config(every_setting, _ => {
    warm_up()
    runs_as("mixer", hangs())
    poke("volume")
    wait(3s)
    expect line("80 volume") == "volume 40%"
    wait(2s)
    expect line("80 volume") == "volume 40%(old)"
    wait(14s)
    expect status().contains("volume: running")
    wait(2s)
    expect status().contains("volume: waiting, failed: it timed out")

    // The clock was only viewed at the start, so it ran after 0, 7, 14, 21 and 28 s.
    wait(2m)
    expect runs_of("date") == 5
  })
}

test "the daemon answers on its socket" {
  with_daemon(_ => {
    expect send("line 80\n") == "ok \n"
    wait(1s)
    expect send("line 80\n") == "ok Wed 14:05 | volume 40%\n"
    expect send("line 11 volume clock\r\n") == "ok 40% | 14:05\n"
    expect send("poke volume\n") == "ok \n"
    expect send("poke mail\n") == "error no item is named mail\n"
    expect send("line -1\n") == "error the width must be a whole number of columns\n"
  })
}

test "a client that says nothing holds up nobody, and is dropped" {
  with_daemon(_ => {
    warm_up()
    (silent, other) = tasks.all(
      () => send("line"),
      () => {
        wait(1s)
        line("5")
      },
    )
    expect silent == "" and other == "14:05"
  })
}

test "a client reports what went wrong" {
  with_daemon(server => {
    expect run_command("poke mail")
      == CommandResult { exit_code: 2, stderr: "statusline: no item is named mail\n" }
    expect run_command(each("line", "line -1", "poke", "poke a/b")).exit_code == 2

    server.signal(:term)
    expect server.wait_for_exit(2s) == 143
    result = run_command("line 80")
    expect result.exit_code == 1 and result.stderr.contains("no answer from the daemon")
  })
}

test "the daemon hangs up on another user, and does nothing for them" {
  with_daemon(_ => {
    next_peer_is_a_stranger()
    expect send("line 80\n") == "the connection was lost"  // It was closed with the request unread.
    wait(1s)
    expect Exec.calls.is_empty()
    expect send("line 80\n") == "ok \n"
  })
}

test "a client sends nothing to another user's daemon" {
  with_daemon(_ => {
    next_peer_is_a_stranger()
    result = run_command("line 80")
    expect result.exit_code == 1 and result.stdout == ""
    expect result.stderr.contains("it belongs to another user")
    wait(1s)
    expect Exec.calls.is_empty()
  })
}
