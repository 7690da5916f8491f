// Reads what a command printed: a long form, a short form and an importance, each on its own line.
import ./label { Label }
import ./layout { Entry }

pub table Malformed | message: Str {
  bad_importance    | "its third line isn't a whole number"
  too_many_lines    | "it printed more than three lines"
}

// A blank answer has nothing to show just now. Its importance counts once it's old.
pub type Answer = text(Entry) | blank(importance: Int)

pub fn parse(output: [u8]) -> Answer {
  lines = visible_lines(output)
  if lines.size > 3 { fail Malformed.too_many_lines }

  importance = if lines.get(2) is some(line) {
    line.text().trim().to_int() else fail Malformed.bad_importance
  } else {
    0
  }

  long = lines.first() else return :blank(importance)
  if not long.is_visible() { return :blank(importance) }
  if lines.get(1) is some(short) and short.is_visible() and short.columns <= long.columns {
    return :text(Entry { long, short, importance })
  }

  :text(Entry { long, short: long, importance })
}

// Returns the lines as they'd look on a screen, up to the last one that would leave a mark.
pub fn visible_lines(output: [u8]) -> List<Label> {
  text = output.utf8_lossy()
  var lines = text.lines().map(line => Label(line))
  last = lines.find_last_where(line => line.is_visible()) else return []
  lines.truncate(last + 1)
  lines
}
