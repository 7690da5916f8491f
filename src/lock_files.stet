// The files whose locks keep a command from running twice at once. There's one for each ordinary
// item, and one for each directory that a per-directory item has run in.
import codec
import io
import sha256
import ./board { Board }
import ./directory { Directory }
import ./earlier_runs

// A directory's path may be too long for a file's name, so its hash stands in. No item's name has
// a dot.
pub fn name_of(item: Str, directory: Directory?) -> Text {
  some(entered) = directory else return item
  "{item}.{codec.hex(sha256.sha256(entered.path))}"
}

// Removes the files of forgotten directories, including those that an earlier daemon left. Whatever
// has to stay is tried again when another is forgotten. Returns when the task is canceled.
pub fn keep_tidy(locks: Path) {
  loop {
    end = board.forgot.watch(watch => {
      tidy(locks) catch _ {}
      watch.wait()
    })

    if end is not :woke { return }
  }
}

fn tidy(locks: Path) {
  names = io.list_names(locks)
  in_use = Set.of(Board.remembered().map(((item, directory)) => name_of(item, directory)))
  for name in names {
    if name.has('.') and not in_use.has(name) {
      earlier_runs.remove_unless_alive("{locks}/{name}") catch _ {}
    }
  }
}
