// The config file, which lists the commands.
import json { Json }
import time
import ./job { Pace }
import ./label { Label }

// A name goes in requests and names a lock file, so it has no spaces or slashes.
pub type Name = Text
  where is_name(it), "must be 1 to 100 letters, digits, _ or -, and not begin with -"

const name_bytes = ascii_set_where(c => c is 'a'..='z' | 'A'..='Z' | '0'..='9' | '_' | '-')

pub fn is_name(text: Str) -> Bool {
  1 <= text.size <= 100 and text.bytes.all(c => name_bytes.has(c)) and not text.starts_with("-")
}

type Command = Text where not it.is_blank() and not it.has(0), "must be a shell command"
type Mark = Text where Label(it).is_visible(), "must be visible"

pub data Period { length: Duration }

pub Period is Shown {
  fn text(self) -> Text { time.format_duration(@length) }
}

pub Period is FromText {
  misfit = "must be a time above zero, such as 500ms, 5s or 1h30m"

  fn read(text: Str) -> Period? {
    length = try time.parse_duration(text)
    if length > 0s { Period { length } } else { none }
  }
}

// What the config says of one item.
pub data ItemConfig is Json {
  name: Name,
  command: Command,
  per_directory: Bool = false,
  interval: Period? = none,
  timeout: Period = Period { length: 10s },
  grace: Period = Period { length: 2s },
}

pub data Config is Json {
  items: List<ItemConfig>,
  separator: Text = " | ",
  old_mark: Mark = "?",
  more_mark: Mark? = none,
  idle_after: Period = Period { length: 1m },
} where has_distinct_names(items), "two items have the same name"

fn has_distinct_names(items: [ItemConfig]) -> Bool {
  Set.of(items.map(item_config => item_config.name)).size == items.size
}

pub fn Config.pace_of(self, item_config: ItemConfig) -> Pace {
  Pace {
    interval: item_config.interval?.length else forever,
    timeout: item_config.timeout.length,
    grace: item_config.grace.length,
    idle_after: @idle_after.length,
  }
}
