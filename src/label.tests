expect Label("cpu 12%").columns == 7
expect Label("東京").columns == 4
expect Label("e\u{301}").columns == 1
expect Label("🇳🇴").columns == 2
expect Label("\u{2764}\u{fe0f}").columns == 2
expect Label("👩\u{200d}💻").columns == 4
expect Label("\u{6dd}١").columns == 2  // The end of a verse, in Arabic
expect Label("㉌").columns == 2
expect Label("\u{6dd}").is_visible() and not Label("\u{fe0f}").is_visible()

test "a number is written in decimal, and takes a column for each digit" {
  number: Size = each(0, 9, 10, 99, 100, 1234567890, 1 << 56)
  expect Label.of_number(number) == Label("{number}")
  expect digit_count(number) == Label("{number}").columns
}

test "ordinary text is kept as it is" {
  text = each("", " a | b ", "東京 e\u{301} [31m", "👩\u{200d}💻")
  expect Label(text).text() == text
}

test "escape sequences are dropped whole" {
  expect Label("\u{1b}[1;31mhot\u{1b}(B\u{1b}[m!").text() == "hot!"
  expect Label("\u{1b}]0;title\u{7}a").text() == "a"
  expect Label("\u{1b}]8;;file:///x\u{1b}\\link\u{1b}]8;;\u{1b}\\").text() == "link"
  expect Label("a\u{1b}[3").text() == "a"
}

test "control characters are dropped, and a tab is a space" {
  expect Label("a\tb\r\n\u{8}\u{9b}\u{202e}c").text() == "a bc"
}

// Characters that join, widen or attach to their neighbors.
table Piece | text: Str {
  letter    | "a"
  digit     | "1"
  wide      | "東"
  accent    | "\u{301}"
  heart     | "\u{2764}"
  selector  | "\u{fe0f}"
  keycap    | "\u{20e3}"
  joiner    | "\u{200d}"
  woman     | "👩"
  finger    | "\u{261d}"
  skin_tone | "\u{1f3fd}"
  flag_half | "\u{1f1f3}"
}

test "a terminal that joins emoji needs no more columns than are counted" (pieces: List<Piece>) {
  label = Label(pieces.map(piece => piece.text).join(""))
  expect unicode.display_width(label.text()) <= label.columns
}
