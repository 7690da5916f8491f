import clock { FakeRandom }
import system { Disks, FakeDisk }
import unix { FakeProcess }

with Fs, Disk, Disks, FileInfo, FileControl = FakeDisk.new(),
  Process, ProcessControl = FakeProcess.new(),
  Random = FakeRandom.new()

fn stat_line(state: Str, group: Int, session: Int, threads: Int = 1) -> Text {
  "71 (a) b) {state} 1 {group} {session} 0 -1 4194304 82 0 0 0 0 0 0 0 20 0 {threads} 0 9137\n"
}

// Leaves a note of group 70 in session 50, and one process on the machine, which has this stat.
fn lock_with(stat: Str) -> io.File {
  io.make_folders("/proc/71")
  io.open_to_write("/proc/71/stat").add(stat)
  ProcessControl.signal_group.answer_next(each(:done, :failed(:denied)))
  lock = io.open_to_write("lock")
  lock.add(stat_line("R", 70, 50))
  lock
}

test "a live process of the noted group is a survivor, and the note is kept" {
  lock = lock_with(each(stat_line("D", 70, 50), stat_line("Z", 70, 50, threads: 2)))
  expect has_survivors(lock)

  ProcessControl.signal_group.answer_next(:done)
  clear_note_unless_alive(lock)
  expect lock.size() > 0
}

test "a zombie isn't one, nor is a process of another group or of one that reuses the ID" {
  lock = lock_with(each(stat_line("Z", 70, 50), stat_line("S", 71, 50), stat_line("S", 70, 70)))
  expect not has_survivors(lock) and lock.size() > 0

  ProcessControl.signal_group.answer_next(:done)
  clear_note_unless_alive(lock)
  expect lock.size() == 0
}

test "a damaged note is removed, and nothing is signaled" {
  lock = io.open_to_write("lock")
  lock.add(each("\n", "71 (sh) R 1 7", stat_line("R", 1, 1), stat_line("R", -1, 1)))
  expect not has_survivors(lock)
  clear_note_unless_alive(lock)
  expect lock.size() == 0
  expect ProcessControl.signal_group never called
}

test "a new run's file has no note of a run that has ended" {
  io.make_folders(own_folder.lock_folder("w"))
  io.save(own_folder.lock_file("w", "clock"), stat_line("R", 70, 50))
  ProcessControl.signal_group.answer_next(:failed(:missing))
  expect lock_for_new_run("w", "clock").size() == 0
}

test "a lock that was waited for still keeps others out, if its file was removed meanwhile" {
  removed = acquire("lock", 0s)
  (_held, _) = tasks.all(
    () => acquire("lock", 1s),
    () => {
      _ = tasks.sleep(100ms)
      io.remove("lock")
      removed.unlock()
    },
  )
  expect acquire("lock", 0s) fails io.Error { reason: :busy, .. }
}
