// What goes over the socket. A client sends one line, and the daemon replies and closes.
//
//     line WIDTH [NAME...]      ok TEXT
//     poke NAME...              ok
//     status                    ok TEXT, which has a line for each item
//     anything that's refused   error MESSAGE
import net
import sockets
import unix
import ./config { Name }

pub const max_request_bytes = 1 << 20  // including the newline

pub type Request = line(width: Size, names: List<Name>) | poke(names: List<Name>) | status
pub type Reply = ok(Text) | error(Text)

pub table BadRequest | message: Str {
  unknown_verb       | "expected `line WIDTH [NAME...]`, `poke NAME...` or `status`"
  bad_width          | "the width must be a whole number of columns"
  bad_name           | "that can't be the name of an item"
}

// Each side hangs up on another user.
pub fn is_same_user(connection: net.Conn) -> Bool {
  claim result
    == (last Sockets.peer_credentials(connection) returned :known(peer)
      and Process.user returned peer.user)

  Sockets.peer_credentials(connection) is :known(peer) and peer.user == Process.user()
}

pub fn parse_request(line: [u8]) -> Request {
  // The width and the names are those that were written.
  spec written = line.word_list()
  claim if succeeds and result is :line(width, names) {
    written.size == names.size + 2
      and written[0] == "line"
      and width == value_of_digits(written[1], 10)
      and every at, name in names { name == written[at + 2] }
  }

  text = line.utf8() else fail BadRequest.unknown_verb
  words = text.words().list()
  match words {
    ["line", width, ..] => :line(parse_width(width), parse_names(words[2..]))
    ["poke", _, ..] => :poke(parse_names(words[1..]))
    ["status"] => :status
    else => fail BadRequest.unknown_verb
  }
}

fn parse_width(word: Str) -> Size {
  number = word.parse_digits(10) else fail BadRequest.bad_width
  Size.of(number) else fail BadRequest.bad_width
}

fn parse_names(words: [Str]) -> List<Name> {
  words.map(word => Name.of(word) else fail BadRequest.bad_name)
}

pub fn Request.encode(self) -> Text {
  claim if self is :line(width, _) {
    result.word_list().get(1) is some(word) and value_of_digits(word, 10) == width
  }

  match self {
    :line(width, names) => "line {width} {names.join(" ")}\n"
    :poke(names) => "poke {names.join(" ")}\n"
    :status => "status\n"
  }
}

pub fn Reply.encode(self) -> Text {
  match self {
    :ok(text) => "ok {text}\n"
    :error(message) => "error {message}\n"
  }
}

// Returns none if it isn't a reply, or was cut off in the middle of a line.
pub fn parse_reply(bytes: [u8]) -> Reply? {
  whole = try bytes.strip_suffix("\n")
  match (try whole.utf8()).cut(' ') {
    ("ok", some(text)) => Reply.ok(text)
    ("error", some(message)) => Reply.error(message)
    else => none
  }
}

// A client reads just the reply that the daemon wrote.
pub proof fn reply_reads_back(reply: Reply) { claim parse_reply(reply.encode()) == reply }
