// Finds the processes that have outlived a run. Its lock can't tell of them all, since programs
// such as sudo, ssh and Python close the descriptors that they or their children would inherit. So
// each run also notes its process group in the lock's file, where a later daemon can read it too.
import io
import tasks
import unix

// Where a run has its lock. It's above the descriptors that a shell script can redirect, and so
// close by accident.
pub const lock_fd = 30

// A shell script that leaves the note. It goes on if the note can't be written, since a full disk
// is something that a line should show.
pub const leave_note = """
  \{ read -r statusline_stat < /proc/self/stat
    echo "$statusline_stat" >> /proc/self/fd/{lock_fd}
  } 2> /dev/null
  """

// A read that stalls is given up on, so that the item is soon tried again.
const search_time = 5s

// A note has 52 numbers and a short name.
const max_note_bytes = 2048

// A note can outlast its group, as after a power cut. The session tells that group from a later one
// that has the same ID.
data Group { id: GroupId, session: Int }
type GroupId = Int where it > 1

data ProcessStat { group: Group, is_alive: Bool }

// Whether a process of the run that left its note in this file is alive. If none is, the note is
// removed.
pub fn remain(lock: io.File) -> Bool {
  tasks.limit_waits(search_time, () => {
    note = lock.read_all()
    if parse_stat(note) is some(shell) and has_live_process(shell.group) { return true }
    if not note.is_empty() { lock.resize(0) }
    false
  })
}

// Whether this is a run's file, and a process of that run holds its lock or is in its group. It
// changes nothing, so it may be given any file.
pub fn are_shown_by(file: io.File) -> Bool {
  tasks.limit_waits(search_time, () => {
    if file.size() > max_note_bytes { return false }
    note = file.read_all()
    shell = parse_stat(note)
    if shell is none and not note.is_empty() { return false }

    file.lock(0s, shared: true) catch io.Error { reason: :busy, .. } { return true }
    shell is some(noted) and has_live_process(noted.group)
  })
}

fn has_live_process(group: Group) -> Bool {
  // The group is nearly always gone, and this says so cheaply. SIGURG is ignored by default.
  if ProcessControl.signal_group(group.id, :urg) is :failed(:missing) { return false }

  io.list_names("/proc").any(name => stat_of(name) == ProcessStat { group, is_alive: true })
}

// Returns none if this name in /proc isn't a process, or is one that has gone or is hidden from us.
fn stat_of(name: Str) -> ProcessStat? {
  pid = try name.to_int()
  stat = io.read("/proc/{name}/stat") catch e {
    if e.reason is :missing | :denied or not Process.is_alive(pid) { return none }
    fail e
  }

  parse_stat(stat)
}

// Reads a line of /proc/PID/stat, which proc(5) describes. The program's name comes before these
// fields, in parentheses, and may have any bytes in it.
fn parse_stat(line: [u8]) -> ProcessStat? {
  (_, after_name) = line.cut_last(')')
  fields = (try after_name).words().list()
  [state, _, group, session, ..] = fields else return none
  thread_count = try fields.get(17)
  ProcessStat {
    group: Group { id: try GroupId.of(try group.to_int()), session: try session.to_int() },
    // A process shows as a zombie once its first thread has ended, even if another is stuck.
    is_alive: state != "Z" or thread_count != "1",
  }
}
