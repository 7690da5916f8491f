// What the daemon keeps in the folder that it's given, where the user may have files too. It writes
// and removes files only in one subfolder, whose name README.md reserves.
import error
import io

// Where earlier versions kept their lock files. The user may have a folder of this name, so nothing
// in it is ever changed.
const old_lock_folder = "runs"

pub fn socket(folder: Path) -> Path { "{folder}/socket" }

pub fn lock_folder(folder: Path) -> Path { "{folder}/.statusline-runs" }

pub fn lock_file(folder: Path, name: Str) -> Path { "{lock_folder(folder)}/{name}" }

// Keeps other daemons out until the lock is dropped. The lock's file is never written, so it may be
// the user's.
pub fn take_over(folder: Path) -> io.Lock {
  io.make_private_folders(folder, durable: false)

  // Listening replaces a dead socket, which is only ours if a daemon has been here.
  if io.exists(socket(folder)) and not has_been_used(folder) {
    fail error.other("{socket(folder).display()} is in the way, so move it or use another --folder")
  }

  lock = io.lock("{folder}/lock", 0s) catch io.Error { reason: :busy, .. } {
    fail error.other("the daemon is already running")
  }

  io.make_private_folders(lock_folder(folder), durable: false)
  lock
}

fn has_been_used(folder: Path) -> Bool {
  io.exists(lock_folder(folder))
    or (io.exists("{folder}/{old_lock_folder}") and io.exists("{folder}/lock"))
}

// Opens an earlier version's file of this name for reading, if there is one.
pub fn open_old_lock_file(folder: Path, name: Str) -> io.File? {
  io.Folder.open_to_read(folder).open("{old_lock_folder}/{name}") catch e {
    if e.reason is :missing | :not_folder | :is_folder | :not_file | :link | :denied { return none }
    fail e
  }
}
