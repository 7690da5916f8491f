// What the scenes share. A scene runs the real main on a simulated machine, where each command is
// played by a script.
import exec { Script }
import json { Json }
import net
import server/scenarios { CommandResult, HostProcess, main_host, run_command, start_command, wait }
import /src/main

with scenarios

// A config file, as a user would write it. It may be invalid, and leaves out a setting that's none.
pub data Setup is Json {
  items: List<ItemSetup>,
  separator: Text? = none,
  old_mark: Text? = none,
  more_mark: Text? = none,
  idle_after: Text? = none,
}

pub data ItemSetup is Json {
  name: Text,
  command: Text,
  per_directory: Bool? = none,
  interval: Text? = none,
  timeout: Text? = none,
  grace: Text? = none,
}

pub type Importance = Int where -1 <= it <= 1
pub type Width = Int where 0 <= it <= 30

pub const config_path = "/config/statusline/config.json"
pub const clock = ItemSetup { name: "clock", command: "date" }
pub const volume = ItemSetup { name: "volume", command: "mixer" }
pub const git = ItemSetup { name: "git", command: "cat branch", per_directory: true }

// The daemon hasn't been started.
pub fn with_machine(setup: Setup, scene: fn()) {
  scenarios.run(
    main.main,
    autostart: false,
    settings: ["XDG_RUNTIME_DIR=/run/me", "XDG_CONFIG_HOME=/config"],
    files: [(config_path, json.encode(setup))],
    scene,
  )
}

// The daemon is up, and nobody has viewed its items.
pub fn with_config(setup: Setup, scene: fn(HostProcess)) {
  with_machine(setup, () => {
    answers("date", "Wed 14:05\n14:05\n5\n")
    answers("mixer", "volume 40%\n40%\n1\n")
    server = start_command("serve")
    wait(1s)
    scene(server)
  })
}

pub fn with_daemon(scene: fn(HostProcess)) {
  with_config(Setup { items: [ItemSetup { ..clock, interval: "5s" }, volume] }, scene)
}

pub fn prints(output: Str) -> Script { Script { steps: [:stdout(output)] } }

pub fn hangs(ignores_signals: Bool = false) -> Script {
  Script { steps: [:sleep(24h)], ignores_signals }
}

pub fn runs_as(command: Str, script: Script) { Exec.register("/bin/sh", script, [command]) }

pub fn answers(command: Str, output: Str) { runs_as(command, prints(output)) }

pub fn branch_is(directory: Str, script: Script) {
  Exec.register("/bin/sh", script, ["cat branch", directory])
}

pub fn runs_of(command: Str) -> Int { Exec.calls.count(words => words.has(command)) }

pub fn line(arguments: Str) -> Text {
  result = run_command("line {arguments}")
  expect result.exit_code == 0 and result.stderr == ""
  result.stdout.strip_suffix("\n") else panic("a line ends with a newline")
}

pub fn poke(arguments: Str) { expect run_command("poke {arguments}") == CommandResult {} }

pub fn status() -> Text { run_command("status").stdout }

// Views every item, and gives the commands time to answer.
pub fn warm_up() {
  _ = line("80")
  wait(1s)
}

// Writes straight to the socket. Returns the reply, or what went wrong.
pub fn send(request: Str) -> Text {
  main_host()
    .run_function(
      () => {
        connection = net.connect_at("/run/me/statusline/socket")
        connection.add(request)
        var reply = List<u8>()
        while connection.next() is some(chunk) { reply.extend(chunk) }
        reply.utf8_lossy()
      } catch e {
        "{e}"
      }
    )
}
