// Reads what a command printed: a long form, a short form and an importance, each on its own line.
import ./label { Label }
import ./layout { Entry }

pub table Malformed | message: Str {
  bad_importance    | "its third line isn't a whole number"
  too_many_lines    | "it printed more than three lines"
}

// Returns none if the command has nothing to show just now.
pub fn parse(output: [u8]) -> Entry? {
  text = output.utf8_lossy()
  lines = text.lines()
  if lines.find_last_where(line => not line.is_blank()) is some(last) and last >= 3 {
    fail Malformed.too_many_lines
  }

  importance = parse_importance(lines.get(2) else "")
  long = try visible(lines.get(0) else "")
  if visible(lines.get(1) else "") is some(short) and short.columns <= long.columns {
    return Entry { long, short, importance }
  }

  Entry { long, short: long, importance }
}

fn parse_importance(line: Str) -> Int {
  if line.is_blank() { return 0 }
  line.trim().to_int() else fail Malformed.bad_importance
}

// Returns none if the line would leave no mark on the screen.
pub fn visible(line: Str) -> Label? {
  form = Label(line)
  if form.is_visible() { form } else { none }
}
