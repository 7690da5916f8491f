import unicode

fn entry(long: Str, short: Str, importance: Int) -> Entry {
  Entry { long: Label(long), short: Label(short), importance }
}

fn line_of(entries: [Entry], width: Size, mark: Str? = none, separator: Str = " | ") -> Text {
  style = Style { separator: Label(separator), more_mark: mark.map(text => Label(text)) }
  compose(entries, style, width).text()
}

test "a narrower line is first shortened, and then loses its least important entries" {
  entries = [
    entry("load 0.52", "0.5", 1),
    entry("battery 9%", "9%", 9),
    entry("Wed 14:05", "14:05", 5),
  ]
  expect line_of(entries, 34) == "load 0.52 | battery 9% | Wed 14:05"
  expect line_of(entries, 33) == "0.5 | battery 9% | Wed 14:05"
  expect line_of(entries, 24) == "0.5 | battery 9% | 14:05"
  expect line_of(entries, 16) == "0.5 | 9% | 14:05"
  expect line_of(entries, 15) == "9% | Wed 14:05"
  expect line_of(entries, 10) == "9% | 14:05"
  expect line_of(entries, 8) == "0.5 | 9%"
  expect line_of(entries, 2) == "9%"
  expect line_of(entries, 1) == ""
}

test "a wide character is shown whole or not at all" {
  expect line_of([entry("東京", "東", 0)], 4) == "東京"
  expect line_of([entry("東京", "東", 0)], 3) == "東"
  expect line_of([entry("東京", "東", 0)], 1) == ""
}

test "a tie goes to the left, and any importance can be compared" {
  expect line_of([entry("a", "a", 3), entry("b", "b", 3)], 1) == "a"
  expect line_of([entry("a", "a", Int.min_value()), entry("b", "b", Int.max_value())], 1) == "b"
}

expect line_of([], 80) == ""
expect line_of([], 80, "+") == ""

fn plain(form: Str, importance: Int = 0) -> Entry { entry(form, form, importance) }

test "the count takes its room from long forms, then from entries, and counts those too" {
  entries = [plain("x".repeat(30)), entry("load 0.52", "0.52", 1), plain("14:05", 10)]
  expect [22, 21, 17, 16, 10, 9, 8, 2].map(width => line_of(entries, width, "+")) == [
    "load 0.52 | 14:05 | +1",
    "0.52 | 14:05 | +1",
    "0.52 | 14:05 | +1",
    "14:05 | +2",
    "14:05 | +2",
    "0.52 | +2",
    "+3",
    "+3",
  ]
}

test "no room is kept for a count while every short form fits" {
  expect line_of([entry("one", "1", 0), entry("two", "2", 0)], 5, "+") == "1 | 2"
}

test "a line that's too narrow for the count alone does without it" {
  expect line_of([plain("long"), plain("a")], 1, "+") == "a"
  expect line_of([plain("long"), plain("a")], 0, "+") == ""
  expect line_of([plain("long"), plain("a")], 2, "他") == "a"
  expect line_of(List.filled(9, plain("long")), 2, "+") == "+9"
  expect line_of(List.filled(10, plain("long")), 2, "+") == ""
}

test "an entry or a long form gets the column that a shorter count frees" {
  many = each(9, 99)
  wide = List.filled(many, plain("x".repeat(30)))
  for (entries, expected) in [
    (wide + [plain("a")], "a | +{many}"),
    (wide + [entry("ab", "a", 0)], "ab | +{many}"),
    (wide + [plain("a"), plain("b")], "a | b | +{many}"),
  ] {
    expect line_of(entries, expected.size, "+") == expected
  }
}

test "a count that loses a digit lets no entry past a more important one that's as wide" {
  entries =
    List.filled(8, plain("x".repeat(30))) + [plain("AAAA", 2), plain("b", 1), plain("cccc", 0)]
  expect [6, 7, 10, 11].map(width => line_of(entries, width, "+", ""))
    == ["b+10", "AAAAb+9", "AAAAb+9", "AAAAbcccc+8"]
}

type Small = Int where 0 <= it <= 4
data Sketch { short: Small, extra: Small, importance: Small, is_wide: Bool }

fn entries_of(sketches: [Sketch]) -> List<Entry> {
  var entries = List<Entry>()
  for at, sketch in sketches {
    short = "{at}" + (if sketch.is_wide { "東" } else { "s" }).repeat(sketch.short)
    entries.push(entry(short + "+".repeat(sketch.extra), short, sketch.importance))
  }

  entries
}

fn written(shown: [Text?], mark: Str?, separator: Str) -> Text {
  var parts = shown.filter_map(text => text)
  hidden = shown.size - parts.size
  if mark is some(text) and hidden > 0 { parts.push("{text}{hidden}") }
  parts.join(separator)
}

// Tries each form by writing out the whole line and measuring it.
fn model_forms(entries: [Entry], width: Int, mark: Str?, separator: Str) -> List<Text?> {
  var shown = List<Text?>.filled(entries.size, none)
  for is_long in [false, true] {
    for importance in reverse 0..=4 {
      for at, item in entries {
        if item.importance != importance or (is_long and shown[at] is none) { continue }
        var trial = copy shown
        trial[at] = if is_long { item.long.text() } else { item.short.text() }
        if unicode.display_width(written(trial, mark, separator)) <= width { shown = trial }
      }
    }
  }

  shown
}

fn model_line(entries: [Entry], width: Int, mark: Str? = none, separator: Str = " | ") -> Text {
  unmarked = model_forms(entries, width, none, separator)
  counted = written(model_forms(entries, width, mark, separator), mark, separator)
  if unmarked.any(text => text is none) and unicode.display_width(counted) <= width {
    counted
  } else {
    written(unmarked, none, separator)
  }
}

test "matches a plain model" (sketches: List<Sketch>, width: u8) {
  entries = entries_of(sketches)
  expect line_of(entries, width) == model_line(entries, width)
}

type Sketches = List<Sketch> where it.size <= 6
type Fillers = Int where 0 <= it <= 10

// The fillers never fit, and bring the count near to where it gains a digit.
test "matches a plain model at every width, with a count" (
  sketches: Sketches,
  fillers: Fillers,
  has_wide_mark: Bool,
  has_separator: Bool,
) {
  entries = entries_of(sketches) + List.filled(fillers, plain("x".repeat(41), 2))
  mark = if has_wide_mark { "他 " } else { "+" }
  separator = if has_separator { " | " } else { "" }
  for width in 0..=40 {
    expect line_of(entries, width, mark, separator) == model_line(entries, width, mark, separator)
  }
}
