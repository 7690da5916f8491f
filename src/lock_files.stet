// The files whose locks keep a command from running twice at once. There's one for each ordinary
// item, and one for each directory that a per-directory item has run in.
import codec
import io
import sha256
import ./board { Board }
import ./directory { Directory }
import ./earlier_runs
import ./own_folder

// A directory's path may be too long for a file's name, so its hash stands in.
pub fn name_of(item: Str, directory: Directory?) -> Text {
  some(entered) = directory else return item
  "{item}.{codec.hex(sha256.sha256(entered.path))}"
}

// No item's name has a dot, so only the name of a directory's file does.
fn is_for_a_directory(name: Str) -> Bool { name.has('.') }

// Removes the files of forgotten directories, including those that an earlier daemon left. Whatever
// has to stay is tried again when another is forgotten. Returns when the task is canceled.
pub fn keep_tidy(folder: Path) {
  loop {
    end = board.forgot.watch(watch => {
      tidy(folder) catch _ {}
      watch.wait()
    })

    if end is not :woke { return }
  }
}

fn tidy(folder: Path) {
  names = io.list_names(own_folder.lock_folder(folder))
  in_use = Set.of(Board.remembered().map(((item, directory)) => name_of(item, directory)))
  for name in names {
    if is_for_a_directory(name) and not in_use.has(name) {
      earlier_runs.remove_unless_alive(own_folder.lock_file(folder, name)) catch _ {}
    }
  }
}
