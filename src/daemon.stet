// The daemon: a task for each run that may be under way at once, and a task for each client.
import error
import net
import streams
import tasks
import unix
import ./board { Board, Items }
import ./boot_clock { uptime }
import ./config { Config, ItemConfig }
import ./directory { BadDirectory }
import ./item
import ./label { Label }
import ./layout { Entry, Style }
import ./lock_files
import ./own_folder
import ./protocol { BadRequest, Reply, Request }
import ./runner

// How long a client has to send its request and read the reply.
const client_time = 5s

// A run takes about seven file descriptors.
const files_per_run = 10
const files_for_clients = 100

// Serves until the task is canceled, and then stops the commands that are running.
pub fn serve(setup: Config, folder: Path) {
  // The board, and the style that each client gets, come from the config.
  claim before Items.new(given) { given == setup }
  claim before serve_client(_, style) {
    style.separator == Label(setup.separator) and match setup.more_mark {
      some(mark) => style.more_mark == Label(mark)
      none => style.more_mark is none
    }
  }

  check_file_limit(setup.items.sum(item_config => item.slot_count(item_config.per_directory)))
  _lock = own_folder.take_over(folder)
  listener = net.listen_at(own_folder.socket(folder))
  style = Style {
    separator: Label(setup.separator),
    more_mark: setup.more_mark.map(mark => Label(mark)),
  }

  with Board = Items(setup) {
    _ = tasks.all(
      () => {
        tasks.workers(() => listener.next_client(), client => serve_client(client, style))
        Net.close(listener)  // Or new clients would wait until the last hung command is killed.
      },
      () => tasks.each_index(setup.items.size, at => run_slots(setup.items[at], folder)),
      () => lock_files.keep_tidy(folder),
    )
  }
}

fn run_slots(item_config: ItemConfig, folder: Path) {
  tasks.each_index(
    item.slot_count(item_config.per_directory),
    slot => runner.keep_running(item_config, slot, folder),
  )
}

// If hung commands used up the descriptors, no client could be accepted until they timed out.
fn check_file_limit(run_count: Int) {
  needed = run_count * files_per_run + files_for_clients
  match Process.resource_limit(:files) {
    :ok(limit, _) => if limit < needed {
      fail error.other("these items need ulimit -n to be at least {needed}")
    }
    :failed(cause) => fail error.other("can't read the limit on open files: {cause}")
  }
}

fn serve_client(client: net.Conn, style: Style) {
  // Nothing is done for another user, or sent to one.
  claim before reply_to(_, _) { protocol.is_same_user(client) returned true }
  claim before net.Conn.add(to, _) { protocol.is_same_user(to) returned true }

  // It has no other way to learn of a command, and so can't wait for one.
  claim never uses Board except [reply_to]

  // All that a client is sent is one reply, to the line that it sent.
  claim net.Conn.add.calls.size <= 1
  claim before net.Conn.add(_, sent) {
    any reply_to(line, given) returned reply {
      given == style
        and sent == reply.encode()
        and any net.Conn.next_line(from, lines, _) returned true {
          from == client and line == lines.line()
        }
    }
  }

  if not protocol.is_same_user(client) { return }

  // A client that stalls or goes away has nobody to hear about it.
  tasks.limit_waits(client_time, () => {
    var lines = streams.LineReader.new_fail_fast(protocol.max_request_bytes)
    if client.next_line(edit lines) { client.add(reply_to(lines.line(), style).encode()) }
  }) catch _ {}
}

// The text is the whole characters of a fair line.
spec fn is_fair_text(text: [u8], entries: [Entry], style: Style, width: Int) -> Bool {
  any line: Label {
    utf8_chars(text) == line.chars.map(c => Int(c))
      and layout.is_fair_line(line, entries, style, width)
  }
}

// It can use only the board and the clock, and neither can wait, so no command can delay a reply.
fn reply_to(line: [u8], style: Style) -> Reply uses Board, Process.read_clock {
  // The board is told the time of this request.
  claim before Board.view(_, _, now) { last uptime returned now }
  claim before Board.poke(_, _, now) { last uptime returned now }

  // A request for a line gets a fair one, of the width, the items and the directory that it names.
  // It's only refused if one of the items is unknown.
  claim if protocol.parse_request(line) returns :line(width, names, directory) {
    match result {
      :ok(text) => any Board.view(viewed, viewed_in, _) returned entries {
        viewed == names and viewed_in == directory and is_fair_text(text, entries, style, width)
      }
      :error(_) => Board.view(names, _, _) failed _
    }
  }

  // No other request counts as a view, and a poke always reaches the board.
  claim before Board.view(viewed, viewed_in, _) {
    protocol.parse_request(line) returns :line(_, names, directory)
      and viewed == names
      and viewed_in == directory
  }

  claim if protocol.parse_request(line) returns :poke(names, directory) {
    Board.poke(names, directory, _) called
  }

  request = protocol.parse_request(line) catch e {
    return match e {
      BadRequest(problem) => :error(problem.message)
      BadDirectory(problem) => :error(problem.message)
    }
  }

  carry_out(request, style) catch e { :error("no item is named {e.name}") }
}

fn carry_out(request: Request, style: Style) -> Reply {
  match request {
    :line(width, names, directory) =>
      :ok(layout.compose(Board.view(names, directory, uptime()), style, width).text())
    :poke(names, directory) => {
      Board.poke(names, directory, uptime())
      :ok("")
    }
    :status => :ok(Board.status(uptime()))
  }
}
