// Chooses what to shorten or hide, so that the most important answers fit in a line.
import ./label { Label }

pub data Entry { long: Label, short: Label, importance: Int }
  where 0 < short.columns <= long.columns

// With a `more_mark`, a line that hides entries ends with that mark and their number.
pub data Style { separator: Label, more_mark: Label? }

type Form = hidden | short | long

// An entry, and the form that was chosen for it.
data Choice { entry: Entry, form: Form }

fn Choice.columns(self) -> Size {
  match @form {
    :hidden => 0
    :short => @entry.short.columns
    :long => @entry.long.columns
  }
}

// Each entry that's shown pays for one separator, of `gap` columns. The first one doesn't need its
// own, so a line can afford `width + gap`.
spec fn cost(choice: Choice, gap: Int) -> Int {
  if choice.form is :hidden { 0 } else { choice.columns() + gap }
}

spec fn total_cost(choices: [Choice], gap: Int) -> Int { choices.sum(choice => cost(choice, gap)) }

// What it would cost to show every entry in its short form.
spec fn least_cost(entries: [Entry], gap: Int) -> Int {
  entries.sum(entry => entry.short.columns + gap)
}

spec fn hidden_cost(choices: [Choice], gap: Int) -> Int {
  choices.sum(choice => if choice.form is :hidden { choice.entry.short.columns + gap } else { 0 })
}

spec fn hidden_count(choices: [Choice]) -> Int { choices.count(choice => choice.form is :hidden) }

proof fn nothing_hidden_costs_nothing(choices: [Choice], gap: Int) {
  claim if hidden_count(choices) == 0 { hidden_cost(choices, gap) == 0 }
}

// The count pays for a separator too. With no mark there's no count.
spec fn count_cost(mark: Label?, hidden: Int, gap: Int) -> Int {
  if mark is some(given) { gap + given.columns + decimal(hidden).size } else { 0 }
}

// A more important entry is never hidden while a less important one that takes as much room is
// shown.
spec fn respects_importance(choices: [Choice]) -> Bool {
  every hidden in choices, shown in choices {
    if hidden.form is :hidden
        and shown.form is not :hidden
        and hidden.entry.importance > shown.entry.importance {
      shown.columns() < hidden.entry.short.columns
    }
  }
}

// Nothing is hidden or shortened while there's room for more of it, beside the count that the line
// would then have.
spec fn wastes_no_room(choices: [Choice], mark: Label?, width: Int, gap: Int) -> Bool {
  hidden = hidden_count(choices)
  every choice in choices {
    match choice.form {
      :hidden => total_cost(choices, gap)
          + count_cost(mark, hidden - 1, gap)
          + choice.entry.short.columns
        > width
      :short => total_cost(choices, gap)
          + count_cost(mark, hidden, gap)
          - choice.entry.short.columns
          + choice.entry.long.columns
        > width + gap
      :long => true
    }
  }
}

// Even in its short form, this entry wouldn't fit in the spare room and what showing it would take
// off the count, nor in the spare room and the place of any one less important entry.
spec fn is_crowded_out(
  entry: Entry,
  choices: [Choice],
  mark: Label?,
  spare: Int,
  gap: Int,
) -> Bool {
  hidden = hidden_count(choices)
  saved = count_cost(mark, hidden, gap) - count_cost(mark, hidden - 1, gap)
  entry.short.columns + gap > spare + saved and every other in choices {
    if other.entry.importance < entry.importance {
      entry.short.columns + gap > spare + cost(other, gap)
    }
  }
}

// Returns the entries' positions, most important first. Ties go to the left.
fn rank(entries: [Entry]) -> List<Size> {
  claim result.size == entries.size
  claim every at in result { at < entries.size }
  claim every at in 0..entries.size { result.has(at) }
  claim every a in 0..result.size, b in 0..a { result[a] != result[b] }
  claim every a in 0..result.size, b in a..result.size {
    entries[result[a]].importance >= entries[result[b]].importance
  }

  var order = List<Size>.filled_by(entries.size, at => at)
  order.sort_with((a, b) => entries[a].importance > entries[b].importance)
  order
}

fn room_for_count(mark: Label?, hidden: Size, gap: Size) -> Int {
  claim result == count_cost(mark, hidden, gap)

  if mark is some(given) { gap + given.columns + label.digit_count(hidden) } else { 0 }
}

// Shows every short form that fits, and only then spends what's left on long forms. Both passes go
// from the most important entry down. With a mark, they leave room for the count.
fn choose_forms(entries: [Entry], mark: Label?, width: Size, gap: Size) -> List<Choice> {
  proved require count_cost(mark, entries.size, gap) <= width + gap
  claim result.size == entries.size
  claim every at in 0..entries.size { result[at].entry == entries[at] }
  claim total_cost(result, gap) + count_cost(mark, hidden_count(result), gap) <= width + gap
  claim respects_importance(result)
  claim wastes_no_room(result, mark, width, gap)
  claim if hidden_count(result) == 0 { least_cost(entries, gap) <= width + gap }
  claim if mark is none and least_cost(entries, gap) <= width + gap { hidden_count(result) == 0 }

  order = rank(entries)
  var choices = entries.map(entry => Choice { entry, form: :hidden }), hidden = entries.size
  var spare = width + gap - room_for_count(mark, hidden, gap)
  for done, at in order {
    invariant choices.size == entries.size
      and every i in 0..choices.size { choices[i].entry == entries[i] }
    invariant hidden == hidden_count(choices)
    invariant spare >= 0
      and spare + total_cost(choices, gap) + count_cost(mark, hidden, gap) == width + gap
    invariant total_cost(choices, gap) + hidden_cost(choices, gap) == least_cost(entries, gap)
    invariant if mark is none and least_cost(entries, gap) <= width + gap {
      hidden == entries.size - done
    }

    invariant every i in 0..choices.size {
      if choices[i].form is not :hidden { order[..done].has(i) }
    }

    invariant every i in order[..done] {
      if choices[i].form is :hidden { is_crowded_out(entries[i], choices, mark, spare, gap) }
    }

    // Showing one more may take a digit off the count.
    proof label.next_has_at_most_one_more_digit(hidden - 1)
    proof if hidden >= 2 { label.next_has_at_most_one_more_digit(hidden - 2) }
    saved = room_for_count(mark, hidden, gap) - room_for_count(mark, hidden - 1, gap)
    needed = entries[at].short.columns + gap - saved
    if needed <= spare {
      choices[at].form = :short
      hidden -= 1
      spare -= needed
    }
  }

  prove if hidden == 0 { least_cost(entries, gap) <= width + gap } by {
    nothing_hidden_costs_nothing(choices, gap)
  }

  for done, at in order {
    invariant hidden == hidden_count(choices)
    invariant spare >= 0
      and spare + total_cost(choices, gap) + count_cost(mark, hidden, gap) == width + gap
    invariant every i in 0..choices.size {
      if choices[i].form is :hidden { is_crowded_out(entries[i], choices, mark, spare, gap) }
    }

    invariant every i in order[..done] {
      if choices[i].form is :short { entries[i].long.columns - entries[i].short.columns > spare }
    }

    needed = entries[at].long.columns - entries[at].short.columns
    if choices[at].form is :short and needed <= spare {
      choices[at].form = :long
      spare -= needed
    }
  }

  choices
}

// The whole of each chosen form, in order, with a separator before each.
spec fn spelled(choices: [Choice], separator: [Char]) -> [Char] {
  choices.flat_map(choice => match choice.form {
    :hidden => []
    :short => separator + choice.entry.short.chars
    :long => separator + choice.entry.long.chars
  })
}

// The line has the chosen forms, with a separator between each two, and nothing else.
spec fn spells_out(line: Label, choices: [Choice], separator: Label) -> Bool {
  if choices.all(choice => choice.form is :hidden) {
    line.chars.is_empty()
  } else {
    separator.chars + line.chars == spelled(choices, separator.chars)
      and separator.columns + line.columns == total_cost(choices, separator.columns)
  }
}

fn join(choices: [Choice], separator: Label) -> Label {
  claim spells_out(result, choices, separator)

  var line = Label.empty(), is_first = true
  for at, choice in choices {
    // The line is empty until an entry is shown, and from then on lacks only its first separator.
    invariant is_first == choices[..at].all(done => done.form is :hidden)
    invariant if is_first { line.chars.is_empty() and line.columns == 0 }
    invariant spelled(choices[..at], separator.chars)
      == if is_first { [] } else { separator.chars + line.chars }
    invariant total_cost(choices[..at], separator.columns)
      == if is_first { 0 } else { separator.columns + line.columns }

    if choice.form is :hidden { continue }
    if not is_first { line.add(separator) }
    line.add(if choice.form is :long { choice.entry.long } else { choice.entry.short })
    is_first = false
  }

  line
}

// The line has the chosen forms, then the mark and how many are hidden, with a separator between
// each two, and nothing else.
spec fn spells_out_with_count(
  line: Label,
  choices: [Choice],
  separator: Label,
  mark: Label,
) -> Bool {
  separator.chars + line.chars
    == spelled(choices, separator.chars)
      + separator.chars
      + mark.chars
      + label.digits_of(hidden_count(choices))
}

spec fn ends_with_count(line: Label, mark: Label, hidden: Int) -> Bool {
  count = mark.chars + label.digits_of(hidden)
  start = line.chars.size - count.size
  start >= 0 and line.chars[start..] == count
}

fn join_with_count(choices: [Choice], separator: Label, mark: Label) -> Label {
  claim spells_out_with_count(result, choices, separator, mark)
  claim ends_with_count(result, mark, hidden_count(choices))
  claim separator.columns + result.columns
    == total_cost(choices, separator.columns)
      + count_cost(mark, hidden_count(choices), separator.columns)

  hidden = choices.count(choice => choice.form is :hidden)
  var line = join(choices, separator)
  if hidden < choices.size { line.add(separator) }
  line.add(mark)
  line.add(Label.of_number(hidden))
  line
}

// If the choices hide anything and there's a mark, the line counts them, unless the count alone
// would be too wide. It has no count if every short form would fit without one.
spec fn is_full_line(
  line: Label,
  choices: [Choice],
  entries: [Entry],
  style: Style,
  width: Int,
) -> Bool {
  gap = style.separator.columns
  if style.more_mark is some(mark)
      and hidden_count(choices) > 0
      and mark.columns + decimal(entries.size).size <= width {
    least_cost(entries, gap) > width + gap
      and wastes_no_room(choices, mark, width, gap)
      and spells_out_with_count(line, choices, style.separator, mark)
  } else {
    wastes_no_room(choices, none, width, gap) and spells_out(line, choices, style.separator)
  }
}

// All that's promised of a line: it fits, and it spells out a fair choice of these entries' forms.
pub spec fn is_fair_line(line: Label, entries: [Entry], style: Style, width: Int) -> Bool {
  line.columns <= width and any choices: List<Choice> {
    choices.size == entries.size
      and every at in 0..entries.size { choices[at].entry == entries[at] }
      and respects_importance(choices)
      and is_full_line(line, choices, entries, style, width)
  }
}

pub fn compose(entries: [Entry], style: Style, width: Size) -> Label {
  claim result.columns <= width
  claim is_fair_line(result, entries, style, width)

  // The mark changes only a line that would hide something without it.
  claim if choose_forms(entries, none, width, style.separator.columns) returns unmarked {
    if style.more_mark is none or hidden_count(unmarked) == 0 {
      result == join(unmarked, style.separator)
    }
  }

  // Wherever there's room to say so, a line that can't hold everything never looks complete.
  claim if style.more_mark is some(mark)
      and least_cost(entries, style.separator.columns) > width + style.separator.columns
      and mark.columns + decimal(entries.size).size <= width {
    any hidden in 1..=entries.size { ends_with_count(result, mark, hidden) }
  }

  // No line with a count is narrower than the one that hides everything.
  gap = style.separator.columns
  if style.more_mark is some(mark)
      and entries.sum(entry => entry.short.columns + gap) > width + gap
      and room_for_count(mark, entries.size, gap) <= width + gap {
    return join_with_count(choose_forms(entries, mark, width, gap), style.separator, mark)
  }

  join(choose_forms(entries, none, width, gap), style.separator)
}
