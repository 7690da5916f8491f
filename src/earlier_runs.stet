// Tells whether an earlier run of a command is still alive. A run can outlive our attempt to kill
// it, as on a dead network disk, and can outlive the daemon too. Its file shows that in two ways:
// - The run inherits a lock on it, which the system releases only when the last process that has it
//   open is gone.
// - The run leaves a note of its process group in it, since programs such as sudo, ssh and Python
//   close the descriptors that they or their children would inherit.
import io
import tasks
import unix
import ./own_folder

// Where a run has its lock. It's above the descriptors that a shell script can redirect, and so
// close by accident.
pub const lock_fd = 30

// A shell script that leaves the note. It goes on if the note can't be written, since a full disk
// is something that a line should show.
pub const leave_note = """
  \{ read -r statusline_stat < /proc/self/stat
    echo "$statusline_stat" >> /proc/self/fd/{lock_fd}
  } 2> /dev/null
  """

// A process that's being started for another item has a copy of our descriptors for a moment, so a
// lock can briefly outlast its run.
const lock_wait = 500ms

// A read that stalls is given up on, so that the item is soon tried again.
const search_time = 5s

// A note has 52 numbers and a short name.
const max_note_bytes = 2048

// A note can outlast its group, as after a power cut. The session tells that group from a later one
// that has the same ID.
data Group { id: GroupId, session: Int }
type GroupId = Int where it > 1

data ProcessStat { group: Group, is_alive: Bool }

pub type StillAlive {}

pub StillAlive is Shown {
  fn text(self) -> LogLine { "an earlier run is still alive" }
}

// Returns the file of this name, locked and empty, for a new run to inherit. Fails if an earlier
// run is alive.
pub fn lock_for_new_run(folder: Path, name: Str) -> io.File {
  path = own_folder.lock_file(folder, name)
  file = acquire(path, lock_wait) catch io.Error { reason: :busy, .. } { fail StillAlive {} }
  if has_survivors_of_old_version(folder, name) or has_survivors(file) { fail StillAlive {} }
  clear_note(file)
  file
}

// A run's note has to go once it has ended, before its group's ID can be reused.
pub fn clear_note_unless_alive(file: io.File) {
  if not has_survivors(file) { clear_note(file) }
}

// The file is the only record of a process that has outlived its run.
pub fn remove_unless_alive(path: Path) {
  claim before io.remove(removed, _) {
    any acquire(locked, _) returned file {
      locked == removed and last has_survivors(file) returned false
    }
  }

  file = acquire(path, 0s)
  if not has_survivors(file) { io.remove(path, durable: false) }
}

// A file is only removed by the holder of its lock, so the one that's returned keeps its name.
fn acquire(path: Path, wait: Duration) -> io.File {
  claim if succeeds {
    io.open_to_write(path, _) returned result
      and any io.File.lock(locked, _, shared) returned _ { locked == result and not shared }
  }

  loop {
    file = io.open_to_write(path, durable: false)
    file.lock(wait)

    // It may have been removed since it was opened, and then no later run would find this lock.
    if io.stat(path) is some(named) and named.is_same_file(file.stat()) { return file }
  }
}

fn clear_note(file: io.File) {
  tasks.limit_waits(search_time, () => if file.size() > 0 { file.resize(0) })
}

// Whether a process of the run that left its note in this file is alive.
fn has_survivors(file: io.File) -> Bool {
  tasks.limit_waits(search_time, () => names_live_group(file.read_all()))
}

// Whether a run that an earlier version started still holds its lock, or has a process in its
// group. That version's file may as well be the user's, so it's only read, and only counts if it's
// empty or holds a note.
fn has_survivors_of_old_version(folder: Path, name: Str) -> Bool {
  file = own_folder.open_old_lock_file(folder, name) else return false
  tasks.limit_waits(search_time, () => {
    if file.size() > max_note_bytes { return false }
    note = file.read_all()
    if not note.is_empty() and parse_stat(note) is none { return false }

    file.lock(0s, shared: true) catch io.Error { reason: :busy, .. } { return true }
    names_live_group(note)
  })
}

fn names_live_group(note: [u8]) -> Bool {
  parse_stat(note) is some(shell) and has_live_process(shell.group)
}

fn has_live_process(group: Group) -> Bool {
  // The group is nearly always gone, and this says so cheaply. SIGURG is ignored by default.
  if ProcessControl.signal_group(group.id, :urg) is :failed(:missing) { return false }

  io.list_names("/proc").any(name => stat_of(name) == ProcessStat { group, is_alive: true })
}

// Returns none if this name in /proc isn't a process, or is one that has gone or is hidden from us.
fn stat_of(name: Str) -> ProcessStat? {
  pid = try name.to_int()
  stat = io.read("/proc/{name}/stat") catch e {
    if e.reason is :missing | :denied or not Process.is_alive(pid) { return none }
    fail e
  }

  parse_stat(stat)
}

// Reads a line of /proc/PID/stat, which proc(5) describes. The program's name comes before these
// fields, in parentheses, and may have any bytes in it.
fn parse_stat(line: [u8]) -> ProcessStat? {
  (_, after_name) = line.cut_last(')')
  fields = (try after_name).words().list()
  [state, _, group, session, ..] = fields else return none
  thread_count = try fields.get(17)
  ProcessStat {
    group: Group { id: try GroupId.of(try group.to_int()), session: try session.to_int() },
    // A process shows as a zombie once its first thread has ended, even if another is stuck.
    is_alive: state != "Z" or thread_count != "1",
  }
}
