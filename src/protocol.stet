// What goes over the socket. A client sends one line, and the daemon replies and closes.
//
//     line WIDTH [NAME...] [DIR]   ok TEXT
//     poke NAME... [DIR]           ok
//     status                       ok TEXT, which has a line for each item
//     anything that's refused      error MESSAGE
import net
import sockets
import unix
import ./config { Name }
import ./directory { Directory }

pub const max_request_bytes = 1 << 20  // including the newline

pub type Request =
  | line(width: Size, names: List<Name>, directory: Directory?)
  | poke(names: List<Name>, directory: Directory?)
  | status

pub type Reply = ok(Text) | error(Text)

pub table BadRequest | message: Str {
  unknown_verb       | "expected `line WIDTH [NAME...]`, `poke NAME...` or `status`"
  bad_width          | "the width must be a whole number of columns"
  bad_name           | "that can't be the name of an item"
}

// Each side hangs up on another user.
pub fn is_same_user(connection: net.Conn) -> Bool {
  claim result
    == (last Sockets.peer_credentials(connection) returned :known(peer)
      and Process.user returned peer.user)

  Sockets.peer_credentials(connection) is :known(peer) and peer.user == Process.user()
}

pub fn parse_request(line: [u8]) -> Request {
  // The width, the names and the directory are those that were written.
  spec written = line.word_list()
  claim if succeeds and result is :line(width, names, directory) {
    written.size == names.size + (if directory is none { 2 } else { 3 })
      and written[0] == "line"
      and width == value_of_digits(written[1], 10)
      and every at, name in names { name == written[at + 2] }
      and if directory is some(given) {
        Directory.from_spelling(written[written.size - 1]) returns given
      }
  }

  // Only the directory may have bytes that aren't UTF-8.
  var raw_words = line.words().list()
  has_directory = raw_words.last() is some(last) and last.starts_with("/")
  spelling = if has_directory { raw_words.pop() } else { none }
  words = raw_words.map(word => word.utf8() else fail BadRequest.unknown_verb)
  match words {
    ["line", width, ..] =>
      :line(parse_width(width), parse_names(words[2..]), parse_directory(spelling))
    ["poke", _, ..] => :poke(parse_names(words[1..]), parse_directory(spelling))
    ["status"] if not has_directory => :status
    else => fail BadRequest.unknown_verb
  }
}

fn parse_width(word: Str) -> Size {
  number = word.parse_digits(10) else fail BadRequest.bad_width
  Size.of(number) else fail BadRequest.bad_width
}

fn parse_names(words: [Str]) -> List<Name> {
  words.map(word => Name.of(word) else fail BadRequest.bad_name)
}

fn parse_directory(spelling: [u8]?) -> Directory? { Directory.from_spelling(try spelling) }

pub fn Request.encode(self) -> Text {
  claim if self is :line(width, _, _) {
    result.word_list().get(1) is some(word) and value_of_digits(word, 10) == width
  }

  match self {
    :line(width, names, directory) =>
      "line {width} {names.join(" ")} {directory?.spelling() else ""}\n"
    :poke(names, directory) => "poke {names.join(" ")} {directory?.spelling() else ""}\n"
    :status => "status\n"
  }
}

pub fn Reply.encode(self) -> Text {
  match self {
    :ok(text) => "ok {text}\n"
    :error(message) => "error {message}\n"
  }
}

// Returns none if it isn't a reply, or was cut off in the middle of a line.
pub fn parse_reply(bytes: [u8]) -> Reply? {
  whole = try bytes.strip_suffix("\n")
  match (try whole.utf8()).cut(' ') {
    ("ok", some(text)) => Reply.ok(text)
    ("error", some(message)) => Reply.error(message)
    else => none
  }
}

// A client reads just the reply that the daemon wrote.
pub proof fn reply_reads_back(reply: Reply) { claim parse_reply(reply.encode()) == reply }
