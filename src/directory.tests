test "repeated and trailing slashes, and . parts, make no difference" {
  expect Directory(each("/w/a", "/w//a/./", "//w/a", "/./w/a/.", "/w/a///")).spelling() == "/w/a"
  expect Directory(each("/", "//", "/./.")).spelling() == "/"
}

test "anything else does" {
  path = each("/w/b/../a", "/w/a/..", "/w/a.", "/w/.a", "/w/...", "/W/a", "/wa")
  expect Directory(path).spelling() == path and Directory(path) != Directory("/w/a")
}

test "a path is refused if it's relative, has a zero byte or is too long" {
  expect Directory(each("", "w/a", "./a", "~/a", " /a")) fails BadDirectory.relative
  expect Directory("/w/a\u{0}") fails BadDirectory.zero_byte
  expect Directory("/" + each("a", "/").repeat(4095)) fails BadDirectory.too_long
  expect Directory.from_spelling("/" + "%FF".repeat(4094)).path.size == 4095
}

test "a spelling escapes each space, % and byte outside printable ASCII, and no others" {
  expect Directory("/w/my 100%").spelling() == "/w/my%20100%25"
  expect Directory(concat(["/\n\té", [0x7f, 0xff]])).spelling() == "/%0A%09%C3%A9%7F%FF"
  expect Directory(`/!$(touch)'#{pid}+\~`).spelling() == `/!$(touch)'#{pid}+\~`
}

test "a % stands for a byte, once, and needs two hex digits" {
  expect Directory.from_spelling("/w%2f%2E%2Fa+%2525") == Directory("/w/a+%25")
  expect Directory.from_spelling(
    each("/%", "/a%2", "/%zz", "/%+1", "/%%20")
  ) fails BadDirectory.bad_escape
  expect Directory.from_spelling("/w/a%00") fails BadDirectory.zero_byte
}

test "any name reads back from its spelling" (name: List<u8>) {
  directory = Directory(concat(["/", name.filter(c => c != 0).first_items(4094)]))
  expect directory.spelling().bytes.all(c => c is '!'..='~')
  expect Directory.from_spelling(directory.spelling()) == directory
}
