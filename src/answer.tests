fn parsed(output: [u8]) -> (Text, Text, Int)? {
  :text(entry) = parse(output) else return none
  (entry.long.text(), entry.short.text(), entry.importance)
}

expect parsed("battery 9%\n9%\n80\n") == ("battery 9%", "9%", 80)
expect parsed("battery 9%\r\n9%\r\n -3 \r\n\n\n") == ("battery 9%", "9%", -3)
expect parsed("  5%") == ("  5%", "  5%", 0)
expect parsed("a\nb\nhigh\n") fails Malformed.bad_importance
expect parsed("a\nb\n99999999999999999999\n") fails Malformed.bad_importance
expect parsed("a\nb\n1\nd\n") fails Malformed.too_many_lines

test "the long form stands in for a short one that's missing, blank or wider" {
  expect parsed("abc\n{each("", " ", "東京", "\u{1b}[m")}\n2") == ("abc", "abc", 2)
}

test "a blank first line means that there's nothing to show" {
  expect parsed(each("", "\n", " \t\nshort\n5\n", "\u{1b}[31m\u{200b}\n")) is none
}

test "a blank answer keeps its importance" {
  expect parse(each("", "\n", "\n10\n")) == :blank(0)
  expect parse(each("\n\n10", " \t\nshort\n10\n")) == :blank(10)
  expect parse("\n\nhigh\n") fails Malformed.bad_importance
}

test "half of a character is replaced" {
  expect parsed(concat(["ok ", "東".bytes[..2]])) == ("ok \u{fffd}", "ok \u{fffd}", 0)
}

test "any output is read or refused, without a panic" (output: List<u8>) {
  _ = parse(output) catch Malformed(_) { none }
}

test "a color that's reset after the last line doesn't fail the run" {
  expect parsed("\u{1b}[31mhot\nh\n\u{1b}[0m") == ("hot", "h", 0)
  expect parsed("\u{1b}[31mhot\nh\n5\n\u{1b}[0m") == ("hot", "h", 5)
}

test "a picture's escape sequence leaves nothing on the line" {
  expect parsed("\u{1b}_Gf=100;AAAA\u{1b}\\sunny") == ("sunny", "sunny", 0)
}

// There's one of each form in ECMA-48, and the title that tmux and screen add.
table Escape       | text: Str {
  save_cursor      | "\u{1b}7"
  character_set    | "\u{1b}(B"
  control_sequence | "\u{1b}[38;5;196m"
  device_control   | "\u{1b}Pq#0\u{1b}\\"
  start_of_string  | "\u{1b}Xabc\u{1b}\\"
  system_command   | "\u{1b}]0;abc\u{7}"
  privacy_message  | "\u{1b}^abc\u{1b}\\"
  program_command  | "\u{1b}_Gabc\u{1b}\\"
  window_title     | "\u{1b}kabc\u{1b}\\"
  shift_in         | "\u{f}"
}

test "an escape sequence changes nothing, wherever it is in the output" {
  plain = each("", "hot\n", "hot\nh\n", "hot\nh\n-15\n\n", "hot\n\n2", "\n\n10")
  at = each(0..=plain.size)
  escape = each(Escape.all)
  expect parse("{plain[..at]}{escape.text}{plain[at..]}") == parse(plain)
}
