import clock { FakeRandom }
import system { Disks, FakeDisk }
import unix { FakeProcess }
import ./board { Items }
import ./config { Config, ItemConfig }

with Fs, Disk, Disks, FileInfo, FileControl = FakeDisk.new(),
  Process, ProcessControl = FakeProcess.new(),
  Random = FakeRandom.new(),
  Board = Items(Config { items: [ItemConfig { name: "git", command: "git", per_directory: true }] })

fn leave_file(item: Str, directory: Directory?) -> io.File {
  io.make_folders(own_folder.lock_folder("w"))
  io.open_to_write(own_folder.lock_file("w", name_of(item, directory)))
}

fn names_left() -> List<Text> { io.list_names(own_folder.lock_folder("w")) }

test "only the files of directories that aren't remembered are removed" {
  _ = Board.view([], Directory("/w/a"), 0s)
  _ = leave_file("clock", none)
  for item in ["git", "renamed"] {
    for path in ["/w/a", "/w/b"] { _ = leave_file(item, Directory(path)) }
  }

  tidy("w")
  expect names_left() == ["clock", name_of("git", Directory("/w/a"))]
}

test "a file stays for as long as a process holds its lock" {
  held = leave_file("git", Directory("/w/a"))
  held.lock()
  _ = leave_file("git", Directory("/w/b"))
  tidy("w")
  expect names_left() == [name_of("git", Directory("/w/a"))]

  held.unlock()
  tidy("w")
  expect names_left().is_empty()
}

test "a file stays for as long as the group in its note is alive" {
  stat = "71 (sh) D 1 70 50 0 -1 4194304 82 0 0 0 0 0 0 0 20 0 1 0 9137\n"
  io.make_folders("/proc/71")
  io.save("/proc/71/stat", stat)
  leave_file("git", Directory("/w/a")).add(stat)
  ProcessControl.signal_group.answer_next(:done)
  tidy("w")
  expect names_left().size == 1

  io.remove_tree("/proc/71")
  tidy("w")
  expect names_left().is_empty()
}
