import system { Disks, FakeDisk }
import unix { FakeProcess }

with Fs, Disk, Disks, FileInfo, FileControl = FakeDisk.new(),
  Process, ProcessControl = FakeProcess.new()

fn stat_line(state: Str, group: Int, session: Int, threads: Int = 1) -> Text {
  "71 (a) b) {state} 1 {group} {session} 0 -1 4194304 82 0 0 0 0 0 0 0 20 0 {threads} 0 9137\n"
}

// Leaves a note of group 70 in session 50, and one process on the machine, which has this stat.
fn lock_with(stat: Str) -> io.File {
  io.make_folders("/proc/71")
  io.open_to_write("/proc/71/stat").add(stat)
  ProcessControl.signal_group.answer_next(each(:done, :failed(:denied)))
  lock = io.open_to_write("lock")
  lock.add(stat_line("R", 70, 50))
  lock
}

test "a live process of the noted group is a survivor, and the note is kept" {
  lock = lock_with(each(stat_line("D", 70, 50), stat_line("Z", 70, 50, threads: 2)))
  expect remain(lock) and lock.size() > 0
}

test "a zombie isn't one, nor is a process of another group or of one that reuses the ID" {
  lock = lock_with(each(stat_line("Z", 70, 50), stat_line("S", 71, 50), stat_line("S", 70, 70)))
  expect not remain(lock) and lock.size() == 0
}

test "a damaged note is removed, and nothing is signaled" {
  lock = io.open_to_write("lock")
  lock.add(each("\n", "71 (sh) R 1 7", stat_line("R", 1, 1), stat_line("R", -1, 1)))
  expect not remain(lock) and lock.size() == 0
  expect ProcessControl.signal_group never called
}
