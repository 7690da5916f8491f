expect parse_request("line 80") == :line(80, [])
expect parse_request(" line  0 clock cpu-1 ") == :line(0, ["clock", "cpu-1"])
expect parse_request("poke volume") == :poke(["volume"])
expect parse_request("status") == :status

test "a request that makes no sense is refused" {
  expect parse_request(each("", "line", "poke", "LINE 80")) fails BadRequest.unknown_verb
  expect parse_request([0xff]) fails BadRequest.unknown_verb
  expect parse_request("poke a/b") fails BadRequest.bad_name
}

test "a width is a whole number" {
  width = each("-1", "1.5", "wide", "9223372036854775807", "99999999999999999999")
  expect parse_request("line {width}") fails BadRequest.bad_width
}

test "a request reads back" (width: Size) {
  request = each(Request.line(width, []), Request.line(width, ["a", "b"]), Request.poke(["a"]))
  expect parse_request(request.encode().trim_suffix("\n")) == request
}

test "a reply reads back" (reply: Reply) { expect parse_reply(reply.encode()) == reply }

expect parse_reply("ok 14:0") is none
expect parse_reply("") is none
expect parse_reply("okay 14:05\n") is none
