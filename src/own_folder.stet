// What the daemon keeps in the folder that it's given, where the user may have files too. It writes
// and removes files only in one subfolder, whose name README.md reserves.
import error
import io

pub fn runs(folder: Path) -> Path { "{folder}/.statusline-runs" }

pub fn lock_file(folder: Path, name: Str) -> Path { "{runs(folder)}/{name}" }

// Keeps other daemons out until the lock is dropped. The lock's file is never written, so it may be
// the user's.
pub fn take_over(folder: Path) -> io.Lock {
  io.make_private_folders(folder, durable: false)

  // Listening replaces a dead socket, which is only ours if a daemon has been here.
  socket: Path = "{folder}/socket"
  if io.exists(socket) and not has_been_used(folder) {
    fail error.other("{socket.display()} is in the way, so move it or use another --folder")
  }

  lock = io.lock("{folder}/lock", 0s) catch io.Error { reason: :busy, .. } {
    fail error.other("the daemon is already running")
  }

  io.make_private_folders(runs(folder), durable: false)
  lock
}

// Earlier versions kept their runs' files in runs/.
fn has_been_used(folder: Path) -> Bool {
  io.exists(runs(folder)) or (io.exists("{folder}/runs") and io.exists("{folder}/lock"))
}

// Opens the file of this name in runs/ for reading, if there is one.
pub fn open_old_lock_file(folder: Path, name: Str) -> io.File? {
  io.Folder.open_to_read(folder).open("runs/{name}") catch e {
    if e.reason is :missing | :not_folder | :is_folder | :not_file | :link | :denied { return none }
    fail e
  }
}
