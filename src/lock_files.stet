// The files whose locks keep a command from running twice at once. There's one for each ordinary
// item, and one for each directory that a per-directory item has run in.
import codec
import io
import sha256
import ./board { Board }
import ./directory { Directory }
import ./survivors

// A directory's path may be too long for a file's name, so its hash stands in. No item's name has
// a dot.
pub fn name_of(item: Str, directory: Directory?) -> Text {
  some(entered) = directory else return item
  "{item}.{codec.hex(sha256.sha256(entered.path))}"
}

// A file is only removed by the holder of its lock, so the one that's returned keeps its name.
pub fn acquire(path: Path, wait: Duration) -> io.File {
  claim if succeeds {
    io.open_to_write(path, _) returned result
      and any io.File.lock(locked, _, shared) returned _ { locked == result and not shared }
  }

  loop {
    file = io.open_to_write(path, durable: false)
    file.lock(wait)

    // It may have been removed since it was opened, and then no later run would find this lock.
    if io.stat(path) is some(named) and named.is_same_file(file.stat()) { return file }
  }
}

// Removes the files of forgotten directories, including those that an earlier daemon left. Whatever
// has to stay is tried again when another is forgotten. Returns when the task is canceled.
pub fn keep_tidy(locks: Path) {
  loop {
    end = board.forgot.watch(watch => {
      tidy(locks) catch _ {}
      watch.wait()
    })

    if end is not :woke { return }
  }
}

fn tidy(locks: Path) {
  names = io.list_names(locks)
  in_use = Set.of(Board.remembered().map(((item, directory)) => name_of(item, directory)))
  for name in names {
    if name.has('.') and not in_use.has(name) {
      remove_unless_alive("{locks}/{name}") catch _ {}
    }
  }
}

// The file is the only record of a process that has outlived its run.
fn remove_unless_alive(path: Path) {
  claim before io.remove(removed, _) {
    any acquire(locked, _) returned file {
      locked == removed and last survivors.remain(file) returned false
    }
  }

  file = acquire(path, 0s)
  if not survivors.remain(file) { io.remove(path, durable: false) }
}
