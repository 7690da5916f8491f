import unicode

fn entry(long: Str, short: Str, importance: Int) -> Entry {
  Entry { long: Label(long), short: Label(short), importance }
}

fn line_of(entries: [Entry], width: Size) -> Text { compose(entries, Label(" | "), width).text() }

test "a narrower line is first shortened, and then loses its least important entries" {
  entries = [
    entry("load 0.52", "0.5", 1),
    entry("battery 9%", "9%", 9),
    entry("Wed 14:05", "14:05", 5),
  ]
  expect line_of(entries, 34) == "load 0.52 | battery 9% | Wed 14:05"
  expect line_of(entries, 33) == "0.5 | battery 9% | Wed 14:05"
  expect line_of(entries, 24) == "0.5 | battery 9% | 14:05"
  expect line_of(entries, 16) == "0.5 | 9% | 14:05"
  expect line_of(entries, 15) == "9% | Wed 14:05"
  expect line_of(entries, 10) == "9% | 14:05"
  expect line_of(entries, 8) == "0.5 | 9%"
  expect line_of(entries, 2) == "9%"
  expect line_of(entries, 1) == ""
}

test "a wide character is shown whole or not at all" {
  expect line_of([entry("東京", "東", 0)], 4) == "東京"
  expect line_of([entry("東京", "東", 0)], 3) == "東"
  expect line_of([entry("東京", "東", 0)], 1) == ""
}

test "a tie goes to the left, and any importance can be compared" {
  expect line_of([entry("a", "a", 3), entry("b", "b", 3)], 1) == "a"
  expect line_of([entry("a", "a", Int.min_value()), entry("b", "b", Int.max_value())], 1) == "b"
}

expect line_of([], 80) == ""

type Small = Int where 0 <= it <= 4
data Sketch { short: Small, extra: Small, importance: Small, is_wide: Bool }

// Tries each form by writing out the whole line and measuring it.
fn model_line(entries: [Entry], width: Int) -> Text {
  var shown = List<Text?>.filled(entries.size, none)
  for is_long in [false, true] {
    for importance in reverse 0..=4 {
      for at, item in entries {
        if item.importance != importance or (is_long and shown[at] is none) { continue }
        var trial = copy shown
        trial[at] = if is_long { item.long.text() } else { item.short.text() }
        if unicode.display_width(trial.filter_map(text => text).join(" | ")) <= width {
          shown = trial
        }
      }
    }
  }

  shown.filter_map(text => text).join(" | ")
}

test "matches a plain model" (sketches: List<Sketch>, width: u8) {
  var entries = List<Entry>()
  for at, sketch in sketches {
    short = "{at}" + (if sketch.is_wide { "東" } else { "s" }).repeat(sketch.short)
    entries.push(entry(short + "+".repeat(sketch.extra), short, sketch.importance))
  }

  expect line_of(entries, width) == model_line(entries, width)
}
