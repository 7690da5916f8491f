// statusline serve
// statusline line WIDTH [NAME...] [--in DIR]
// statusline poke NAME... [--in DIR]
// statusline status
//
// Runs small status commands, each at its own pace, and fits their latest answers into a line.
import cli
import exec
import io
import net
import settings
import sockets
import system
import unix
import ./board { Board }
import ./boot_clock
import ./client
import ./config { Config, Name }
import ./daemon
import ./directory { BadDirectory, Directory }
import ./earlier_runs
import ./protocol { Request }
import ./runner

// The claims on these functions cover the whole program, since nothing goes around them.
claim never uses Exec except [runner.keep_running]
claim never uses programs except [runner.keep_running, earlier_runs.has_survivors]
claim never uses io.remove except [earlier_runs.remove_unless_alive]
claim never uses Board.start except [runner.keep_running]
claim never uses Board.finish except [runner.keep_running]
claim never uses Board.view except [daemon.reply_to]
claim never uses net.Conn.add except [daemon.serve_client, client.ask]
claim never uses Net.write except [net.Conn.add, runner.keep_running]
claim never uses Process.read_clock except [boot_clock.uptime]

// Runs status commands, and fits their latest answers into a line.
data Options {
  folder: cli.File?,  // where the socket is, if not $XDG_RUNTIME_DIR/statusline
  action: Action,
}

type Action =
  | serve(Serve)  // run the daemon
  | line(width: Size, names: List<Name>, Line)  // print a line of these items, or of all of them
  | poke(names: SomeNames, Poke)  // run these items' commands again
  | status  // say what each item is doing, and why it last failed

type SomeNames = List<Name> where it.size > 0

data Serve {
  config: cli.File?,  // the list of commands, if not ~/.config/statusline/config.json
}

data Line {
  directory: Text?,  // the directory that the line is for, if not this one
}

data Poke {
  directory: Text?,  // the directory to run them in, if not every one that's remembered
}

Options is cli.Cli { folder as "--folder FOLDER", action as "COMMAND" }
Serve is cli.Cli { config as "--config FILE" }
Line is cli.Cli { directory as "--in DIR" }
Poke is cli.Cli { directory as "--in DIR" }

// After a signal, how long the daemon has to stop its commands.
const shutdown_time = 5s

fn socket_folder(given: cli.File?) -> Path {
  given?.path()
    else settings.path("XDG_RUNTIME_DIR/statusline")
    else settings.path("HOME/.local/state/statusline")
    else fail settings.invalid("HOME", "it isn't set, so pass --folder")
}

fn config_file(given: cli.File?) -> Path {
  given?.path()
    else settings.path("XDG_CONFIG_HOME/statusline/config.json")
    else settings.path("HOME/.config/statusline/config.json")
    else fail settings.invalid("HOME", "it isn't set, so pass --config")
}

// An empty argument means no directory.
fn directory_of(argument: Str) -> Directory? {
  if argument.is_empty() { none } else { Directory(system.raw_name_bytes(argument)) }
}

// A client that can't name its directory, as when that has been deleted, still gets a line.
fn working_directory() -> Directory? {
  directory_of(io.real_path(".")) catch _ { none }
}

fn line_directory(options: Line) -> Directory? {
  if options.directory is some(argument) { directory_of(argument) } else { working_directory() }
}

fn serve(folder: Path, options: Serve) -> u8 {
  setup = settings.json_file<Config>(config_file(options.config)) catch e {
    return settings.report(e)
  }

  (exit_code, received) = sockets.until_signal([:int, :term, :hup], shutdown_time, () => {
    daemon.serve(setup, folder) catch e { return io.report(1, "statusline: {e}") }
    0
  })

  if received is some(signal) { Signals.exit_with_signal(signal) }
  exit_code
}

fn ask(folder: Path, request: Request) -> u8 {
  // It prints only the daemon's reply to this request.
  claim before Console.print(text) {
    any client.ask(_, asked) returned reply {
      asked == request and reply is :ok(said) and text == said
    }
  }

  reply = client.ask(folder, request) catch e {
    return io.report(1, "statusline: no answer from the daemon in {folder.display()}: {e}")
  }

  match reply {
    :ok(text) => if request is not :poke(_, _) { Console.print(text) }
    :error(message) => return io.report(2, "statusline: {system.unquoted_line(message)}")
  }

  0
}

fn refuse(problem: BadDirectory) -> u8 {
  io.report(2, "statusline: {system.unquoted_line(problem.message)}")
}

fn main() -> u8 {
  // A client asks for the width, the items and the directory on its command line.
  claim before client.ask(_, request) {
    any cli.read<Options>(_, _, _, _, _) returned options {
      if options.action is :line(width, names, given) {
        request is :line(asked_width, asked_names, directory)
          and asked_width == width
          and asked_names == names
          and line_directory(given) returned directory
      }
    }
  }

  options = cli.read<Options>("statusline") catch e { return cli.report(e) }
  folder = socket_folder(options.folder) catch e { return settings.report(e) }
  request: Request = match options.action {
    :serve(serve_options) => return serve(folder, serve_options)
    :line(width, names, given) =>
      :line(width, names, line_directory(given) catch e { return refuse(e) })
    :poke(names, given) =>
      :poke(names, directory_of(given.directory else "") catch e { return refuse(e) })
    :status => :status
  }

  ask(folder, request)
}
