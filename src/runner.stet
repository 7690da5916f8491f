// Runs one item's command, over and over, in a task of its own for each of the item's slots.
import exec
import net
import system
import tasks
import unix
import ./answer
import ./board { Board }
import ./boot_clock { Uptime, uptime }
import ./config { ItemConfig }
import ./directory { Directory }
import ./earlier_runs
import ./job { Outcome }
import ./lock_files
import ./own_folder
import ./run_end

const max_output_bytes = 64 << 10

// How long a command has to clean up, between SIGTERM and SIGKILL.
const stop_grace = 1s

// How long the processes that a command leaves behind have to finish, once it has exited.
const leftover_time = 500ms

// A shell script that becomes the shell that runs the command in $1, in the directory $2 if there
// is one. That can hang, so it's entered here and not by the daemon, and only once the note is
// left.
const launcher = """
  {earlier_runs.leave_note}
  if [ $# = 2 ]; then cd -P -- "$2" || exit; fi
  exec /bin/sh -c -- "$1"
  """

data Run { outcome: Outcome, ended_at: Uptime }

// Runs the command for whichever directory has this slot. Returns when the task is canceled.
pub fn keep_running(item_config: ItemConfig, slot: Size, folder: Path) {
  claim before exec.start(_, _) { last Board.start(name: item_config.name) returned true }

  // Each clearance is for one run, in the directory that was cleared, and the board hears how and
  // when it ended there.
  claim before run_once(given, directory, given_folder) {
    given == item_config
      and last Board.start(item_config.name, directory, _) returned true
      and given_folder == folder
      and Board.start.calls.count(call => call.result == true) == run_once.calls.size + 1
  }

  claim before Board.finish(name, directory, outcome, ended_at) {
    name == item_config.name
      and last run_once(_, directory, _) returned run
      and run == Run { outcome, ended_at }
  }

  claim if succeeds { Board.finish.calls.size == run_once.calls.size }

  // The board is told the time as it was last read.
  claim before Board.start(_, _, now) { last uptime returned now }

  name = item_config.name
  while not tasks.is_canceled() {
    // An item that's already due is only waiting for a viewer.
    due_in = Board.due_at(name, slot) - uptime()
    timeout = if due_in > 0s { due_in } else { forever }
    is_ready = board.changed.wait_until(timeout, () => Board.is_ready(name, slot, uptime()))
    directory = Board.directory_in(name, slot)
    if is_ready and Board.start(name, directory, uptime()) {
      run = run_once(item_config, directory, folder)
      Board.finish(name, directory, run.outcome, run.ended_at)
    }
  }
}

// The directory is an argument of its own, so no part of its name is read as code.
fn shell_arguments(item_config: ItemConfig, directory: Directory?) -> List<Text> {
  claim result.size == if directory is none { 4 } else { 5 }
  claim result[0] == "-c" and result[1] == launcher and result[3] == item_config.command
  claim if directory is some(entered) { result[4] == system.escaped_name(entered.path) }

  var arguments: List<Text> = ["-c", launcher, "sh", item_config.command]
  if directory is some(entered) { arguments.push(system.decode_file_name(entered.path)) }
  arguments
}

// Runs the command, unless an earlier run of it is still alive in this directory.
fn run_once(item_config: ItemConfig, directory: Directory?, folder: Path) -> Run {
  claim before exec.start(_, _) {
    any earlier_runs.acquire(_, _) returned file {
      last earlier_runs.has_survivors(file) returned false
    }
  }

  claim exec.start.calls.size <= 1

  // The shell gets a fixed script, the config's command and the directory, and nothing else.
  claim before exec.run(command, _, _, _, _, _) {
    command == exec.any_program("/bin/sh", shell_arguments(item_config, directory))
  }

  // The run inherits its own file, which was locked, and has the config's time limit.
  claim before exec.run(_, options, timeout, _, _, _) {
    timeout == item_config.timeout.length
      and options.group is :tree(_)
      and any earlier_runs.acquire(path, _) returned file {
        path == own_folder.lock_file(folder, lock_files.name_of(item_config.name, directory))
          and any Exec.from_file(handle, _) returned :ok(lock) {
            handle == file.handle and options.extra_fds == [lock.id()]
          }
      }
  }

  // There's no answer unless the command ran, and exited with 0.
  claim if result.outcome is :answered(_) {
    any exec.run returned run { run.status is :exited(0) }
      or any exec.run failed e { e.result.status is :exited(0) }
  }

  // Its end is one of the times that were read from the clock.
  claim any uptime returned time { time == result.ended_at }

  name = lock_files.name_of(item_config.name, directory)
  file = earlier_runs.lock_for_new_run(folder, name) catch e { return not_started("{e}") }
  lock = match Exec.from_file(file.handle, 0) {
    :ok(descriptor) => descriptor
    :failed(cause) => return not_started("its lock can't be passed on: {cause}")
  }

  (result, ended_at) = run_end.watch(() => run_shell(item_config, directory, lock))

  // If this fails, so be it: the next run looks again.
  as_cleanup(() => earlier_runs.clear_note_unless_alive(file)) catch _ {}

  Run { outcome: outcome_of(result), ended_at }
}

fn run_shell(item_config: ItemConfig, directory: Directory?, lock: net.Conn) -> exec.RunResult {
  // In a tree, whatever the command starts is waited for and then killed, even in a session of its
  // own. `read_after` is for a process outside the tree, to which it has handed its output.
  options = exec.Start {
    group: :tree(leftover_time),
    extra_fds: [lock.id()],
    first_extra_fd: earlier_runs.lock_fd,
  }

  exec.run(
    exec.any_program("/bin/sh", shell_arguments(item_config, directory)),
    options,
    timeout: item_config.timeout.length,
    max_output_bytes: max_output_bytes,
    stop: exec.StopOptions { grace: stop_grace, read_after: leftover_time },
  ) catch e {
    e.result
  }
}

fn not_started(why: Str) -> Run { Run { outcome: :not_started(why), ended_at: uptime() } }

fn outcome_of(run: exec.RunResult) -> Outcome {
  // A run that failed never passes for one that answered.
  claim if result is :answered(_) { run.status is :exited(0) }

  match run.status {
    :exited(0) =>
      :answered(answer.parse(run.unchecked_output) catch e { return :failed(e.message) })
    :exited(code) => :failed("it exited with {code}{last_complaint(run.error)}")
    :killed(signal) => :failed("it was killed by signal {signal}")
    :timed_out => :failed("it timed out")
    :too_large => :failed("it printed more than {max_output_bytes} bytes")
    :needs_terminal => :failed("it tried to use the terminal")
    :canceled => :failed("the daemon is stopping")
    :not_runnable => :not_started("/bin/sh can't be run")
    :failed(cause) => :not_started("it didn't start: {cause}")
  }
}

fn last_complaint(errors: [u8]) -> Text {
  lines = answer.visible_lines(errors)
  line = lines.last() else return ""
  ": {line.text()}"
}
