// The directory that a request is for. It's only a name here: the daemon never looks it up, since
// that could hang.
const max_path_bytes = 4095

// These stand for themselves in a directory's spelling.
const plain_bytes = ascii_set_where(c => c is '!'..='~' and c != '%')

// Its path has no needless slashes or `.` parts, so paths that differ only by those are equal.
pub type Directory { pub readonly path: List<u8> }

pub Directory is Equal

pub table BadDirectory | message: Str {
  relative             | "a directory must begin with /"
  zero_byte            | "a directory can't have a zero byte"
  too_long             | "a directory can't be over 4,095 bytes"
  bad_escape           | "a % in a directory must be followed by two hex digits"
}

pub fn Directory.new(path: [u8]) -> Directory {
  claim succeeds == (path.starts_with("/") and not path.has(0) and path.size <= 4095)

  if not path.starts_with("/") { fail BadDirectory.relative }
  if path.has(0) { fail BadDirectory.zero_byte }
  if path.size > max_path_bytes { fail BadDirectory.too_long }

  parts = path.split('/').filter(part => not part.is_empty() and part != ".")
  Directory { path: concat(["/", parts.join("/")]) }
}

// One word of printable ASCII, for the socket and for `status`.
pub fn Directory.spelling(self) -> Text { @path.percent_encode(plain_bytes) }

pub fn Directory.from_spelling(word: [u8]) -> Directory {
  Directory(word.percent_decode() else fail BadDirectory.bad_escape)
}
