// These tests run the real main on a simulated machine. test/run.sh uses real processes.
import exec { Script }
import net
import server/scenarios {
  CommandResult, HostProcess, anonymous, main_host, run_command, start_command, wait,
}

with scenarios

const two_items = """
  \{"items": [
    \{"name": "clock", "command": "date", "interval": "5s"},
    \{"name": "volume", "command": "mixer"}
  ]}
  """

fn answers(command: Str, output: Str) {
  Exec.register("/bin/sh", Script { steps: [:stdout(output)] }, [command])
}

fn with_daemon(scene: fn(HostProcess)) {
  scenarios.run(
    main,
    autostart: false,
    settings: ["XDG_RUNTIME_DIR=/run/me", "XDG_CONFIG_HOME=/config"],
    files: [("/config/statusline/config.json", two_items), ("bad.json", `{"item": []}`)],
    () => {
      answers("date", "Wed 14:05\n14:05\n5\n")
      answers("mixer", "volume 40%\n40%\n1\n")
      server = start_command("serve")
      wait(1s)
      scene(server)
    },
  )
}

fn send(request: Str) -> Text {
  main_host()
    .run_function(
      () => {
        connection = net.connect_at("/run/me/statusline/socket")
        connection.add(request)
        var reply = List<u8>()
        while connection.next() is some(chunk) { reply.extend(chunk) }
        reply.utf8_lossy()
      } catch e {
        "{e}"
      }
    )
}

test "the daemon answers on its socket" {
  with_daemon(_ => {
    expect send("line 80\n") == "ok \n"
    wait(1s)
    expect send("line 80\n") == "ok Wed 14:05 | volume 40%\n"
    expect send("line 11 volume clock\r\n") == "ok 40% | 14:05\n"
    expect send("poke volume\n") == "ok \n"
    expect send("poke mail\n") == "error no item is named mail\n"
    expect send("line -1\n") == "error the width must be a whole number of columns\n"
  })
}

test "a second daemon refuses to start" {
  with_daemon(_ => {
    expect run_command("serve")
      == CommandResult { exit_code: 1, stderr: "statusline: the daemon is already running\n" }
    expect send("line 80\n") == "ok \n"
  })
}

test "a bad config is refused" {
  with_daemon(_ => {
    result = run_command("serve --config bad.json")
    expect result.exit_code == 2 and result.stderr.contains("item")
  })
}
