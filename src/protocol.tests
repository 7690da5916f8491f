import ./directory { BadDirectory }

expect parse_request("line 80") == :line(80, [], none)
expect parse_request(" line  0 clock cpu-1 ") == :line(0, ["clock", "cpu-1"], none)
expect parse_request("poke volume") == :poke(["volume"], none)
expect parse_request("status") == :status

test "a request that makes no sense is refused" {
  expect parse_request(each("", "line", "poke", "LINE 80")) fails BadRequest.unknown_verb
  expect parse_request([0xff]) fails BadRequest.unknown_verb
  expect parse_request("poke a/b") fails BadRequest.bad_name
}

test "a width is a whole number" {
  width = each("-1", "1.5", "wide", "9223372036854775807", "99999999999999999999")
  expect parse_request("line {width}") fails BadRequest.bad_width
}

test "a line or a poke may end with a directory" {
  expect parse_request("line 80 /w//a/") == :line(80, [], Directory("/w/a"))
  expect parse_request("line 80 git /w/my%20100%25\r")
    == :line(80, ["git"], Directory("/w/my 100%"))
  expect parse_request(concat(["poke git /é", [0xff]]))
    == :poke(["git"], Directory.from_spelling("/%C3%A9%FF"))
}

test "a directory is refused anywhere else, or if it's bad" {
  expect parse_request(each("/w", "line /w", "poke /w", "status /w")) fails BadRequest.unknown_verb
  expect parse_request(
    each("line 80 /w git", "line 80 /w /w", "line 80 %2Fw", "line 80 w/a")
  ) fails BadRequest.bad_name
  expect parse_request("line 80 /w/a%2") fails BadDirectory.bad_escape
  expect parse_request("poke git /w/a%00") fails BadDirectory.zero_byte
}

test "a request reads back" (width: Size) {
  directory: Directory? = each(none, Directory("/"), Directory(concat(["/a b\n%", [0xff]])))
  request = each(
    Request.line(width, [], directory),
    Request.line(width, ["a", "b"], directory),
    Request.poke(["a"], directory),
  )
  expect parse_request(request.encode().trim_suffix("\n")) == request
}

test "a reply reads back" (reply: Reply) { expect parse_reply(reply.encode()) == reply }

expect parse_reply("ok 14:0") is none
expect parse_reply("") is none
expect parse_reply("okay 14:05\n") is none
