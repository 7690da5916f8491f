// Text that's safe to put on one line of a terminal, and the room that it takes there.
import unicode

const emoji_selector = '\u{fe0f}'

// Terminals draw a joined emoji as one picture or as each of its parts, and only some let the emoji
// selector widen the character before it. This counts the larger in both cases. It also makes a
// line as wide as the sum of its pieces, whatever meets at their edges.
pub fn char_columns(c: Char) -> Size {
  claim result <= 2
  claim result >= unicode.char_width(c)

  match c {
    _ if c == emoji_selector => 1
    // The C library, which terminals follow, counts these as wider than Unicode's tables do. They
    // are the signs that are drawn around a number, and the circled numbers on black squares.
    '\u{600}'..='\u{605}' | '\u{6dd}' | '\u{70f}' | '\u{890}' | '\u{891}' | '\u{8e2}' => 1
    '\u{110bd}' | '\u{110cd}' => 1
    '\u{3248}'..='\u{324f}' => 2
    else => unicode.char_width(c)
  }
}

pub spec fn columns_of(chars: [Char]) -> Int { chars.sum(c => char_columns(c)) }

// It holds characters and not bytes, so it can't end in the middle of one.
pub type Label { pub readonly chars: List<Char>, pub readonly columns: Size }
  claim @columns == columns_of(@chars)
  claim every c in @chars { not c.is_unsafe_to_print() }

pub fn Label.empty() -> Label { Label { chars: [], columns: 0 } }

// Drops escape sequences and control characters, and turns each tab into a space.
pub fn Label.new(text: Str) -> Label {
  var label = Label.empty(), state = Scan.text
  for c in text.chars {
    is_text = state is :text
    state = next_state(state, c)
    shown = if c == '\t' { ' ' } else { c }
    if is_text and not shown.is_unsafe_to_print() { label.push(shown) }
  }

  label
}

pub fn Label.of_number(number: Size) -> Label {
  claim result.chars == digits_of(number) and result.columns == decimal(number).size

  var label = Label.empty()
  digits = "{number}"
  for at, digit in digits.bytes {
    invariant label.chars == digits.bytes[..at].map(done => Char(done)) and label.columns == at

    label.push(Char(digit))
  }

  label
}

pub spec fn digits_of(number: Int) -> [Char] { decimal(number).map(digit => Char(digit)) }

pub fn digit_count(number: Size) -> Size {
  claim result == decimal(number).size

  var count = 1, rest = number
  while rest >= 10 {
    count += 1
    rest /= 10
  }

  count
}

pub proof fn next_has_at_most_one_more_digit(number: Int) {
  require number >= 0
  decreases number
  claim decimal(number).size <= decimal(number + 1).size <= decimal(number).size + 1

  if number >= 10 { next_has_at_most_one_more_digit(number / 10) }
}

fn Label.push(edit self, c: Char) {
  proved require not c.is_unsafe_to_print()

  @chars.push(c)
  @columns += char_columns(c)
}

pub fn Label.add(edit self, other: Label) {
  claim @chars == old @chars + other.chars
  claim @columns == old @columns + other.columns

  @chars.extend(other.chars)
  @columns += other.columns
}

pub fn Label.followed_by(take self, other: Label) -> Label {
  @add(other)
  self
}

// Whether it would leave a mark on the screen.
pub fn Label.is_visible(self) -> Bool {
  @chars.any(c => char_columns(c) > 0 and c != emoji_selector and not c.is_space())
}

pub fn Label.text(self) -> Text {
  claim utf8_chars(result) == @chars.map(c => Int(c))

  var text = ""
  for c in @chars {
    proof utf8_push(text, Int(c))
    text.push_char(c)
  }

  text
}

// Where a reader is in an escape sequence. Dropping only the escape itself would leave the rest,
// such as "[31m", on the line.
type Scan = text | after_escape | in_control_sequence | in_string

table next_state(state: Scan, c: Char) -> Scan {
  _                    | '\u{1b}'                               => :after_escape
  :text                | _                                      => :text
  :after_escape        | '['                                    => :in_control_sequence
  :after_escape        | ']' or 'P' or 'X' or '^' or '_' or 'k' => :in_string
  :after_escape        | ' '..='/'                              => :after_escape
  :after_escape        | _                                      => :text
  :in_control_sequence | ' '..='?'                              => :in_control_sequence
  :in_control_sequence | _                                      => :text
  :in_string           | '\u{7}'                                => :text
  :in_string           | _                                      => :in_string
}
