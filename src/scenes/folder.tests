// The files that a user keeps in the daemon's folder.
import file_details
import io
import net
import server/scenarios { main_host, start_command, wait, write_file }
import /src/directory { Directory }
import /src/lock_files
import ./helpers { Setup, answers, clock, git, line, send, with_machine }

with scenarios

// Where I might keep a file in the daemon's folder. These include each name that a version of the
// daemon has used.
table Subfolder | prefix: Str {
  top           | ""
  runs          | "runs/"
  deeper        | "runs/old/"
}

type FileName = item | item_in_directory | dotted | hidden | lock | socket | runs
type FileKind = text | empty | note | link | dead_socket
data MyFile { subfolder: Subfolder, name: FileName, kind: FileKind }
type MyFiles = List<MyFile> where it.size <= 4

fn MyFile.path(self) -> Path {
  name: Text = match @name {
    :item => "clock"
    :item_in_directory => lock_files.name_of("git", Directory("/w/0"))
    :dotted => "results.csv"
    :hidden => ".gitkeep"
    else => @name.name
  }

  folder: Path = "/run/me/statusline"
  folder.inside("{@subfolder.prefix}{name}") else panic("it's a relative path")
}

// Fails if the name is taken.
fn MyFile.make(self) {
  path = @path()
  if io.exists(path) { fail io.error(path, :exists) }
  if @subfolder is not :top { io.make_folders("/run/me/statusline/runs/old") }
  match @kind {
    :text => io.save_new(path, "data\n")
    :empty => io.save_new(path, "")
    :note => io.save_new(path, "71 (sh) R 1 70 50 0 -1 4194304 82 0 0 0 0 0 0 0 20 0 1 0 9137\n")
    :link => file_details.make_symlink("/run/me/statusline/target", path)
    :dead_socket => _ = net.listen_at(path)
  }
}

// What each file is, when it was last written, and what can be read from it.
fn states_of(files: [MyFile]) -> List<Text> {
  main_host().run_function(() => files.map(file => {
    found = file_details.metadata(file.path(), follow: false) catch _ { none }
    about = found else return "gone"
    contents = io.read_text(file.path()) catch _ { "" }
    "{about.kind} {about.inode} {about.modified} {contents}"
  }))
}

// Returns the ones that could be made.
fn make_files(files: [MyFile]) -> List<MyFile> {
  main_host().run_function(() => files.filter(file => {
    file.make() catch _ { return false }
    true
  }))
}

fn has_entry(name: Str) -> Bool {
  main_host().run_function(() => io.exists("/run/me/statusline/{name}") catch _ { false })
}

test "my files stay as they are, whether I made them before the daemon started or after" (
  earlier: MyFiles,
  later: MyFiles,
) {
  with_machine(Setup { items: [git, clock] }, () => {
    write_file("/run/me/statusline/target", "data\n")
    answers("date", "14:05\n")
    answers("cat branch", "main\n")
    var mine = make_files(earlier)

    // With these beside it, nothing tells a dead socket from the one that an earlier version left.
    if has_entry("lock") and has_entry("runs") {
      mine.retain(file => file != MyFile { subfolder: :top, name: :socket, kind: :dead_socket })
    }

    var before = states_of(mine)
    server = start_command("serve")
    wait(1s)
    added = make_files(later)
    mine.extend(added)
    before.append(states_of(added))

    if server.exit_code() is some(code) {
      expect code == 1 and mine.any(file => server.stderr().contains(file.path().display()))
    } else {
      for number in 0..=32 {
        _ = send("line 80 /w/{number}\n")
        wait(100ms)
      }

      expect states_of(mine) == before
      expect send("line 80 /w/32\n") == "ok main | 14:05\n"
      server.signal(:term)
      wait(1s)
    }

    expect states_of(mine) == before
  })
}
