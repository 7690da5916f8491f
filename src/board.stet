// The daemon's state: every item, by name. It's all that the clients' tasks and the commands' tasks
// share, and none of its methods can wait, so a command has no way to hold up a client.
import tasks
import ./config { Config, Name }
import ./item { Item, Outcome, Uptime }
import ./label { Label }
import ./layout { Entry }

// Woken whenever a view or a poke may have made an item ready to run.
pub const changed = tasks.Notify.new()

pub shared port Board = Items { view, poke, status, is_ready, due_at, start, finish }

pub type Items { by_name: Map<Text, Item>, old_mark: Label }
  // The mark can be seen, and nothing changes it.
  claim @old_mark.is_visible()
  claim every method except [named] { @old_mark == old @old_mark }

pub data UnknownItem { name: Name }

pub fn Items.new(setup: Config) -> Items {
  claim result.old_mark == Label(setup.old_mark)
  claim every source in setup.items {
    result.by_name.get(source.name) == Item(setup.pace_of(source))
  }

  Items {
    by_name: Map.of(setup.items, source => (source.name, Item(setup.pace_of(source)))),
    old_mark: Label(setup.old_mark),
  }
}

// Counts as a view of these items, or of all of them if `names` is empty. Returns the answers of
// those that have something to show.
fn Items.view(edit self, names: [Name], now: Uptime) -> List<Entry> fails UnknownItem {
  @check_known(names)
  viewed = if names.is_empty() { @by_name.keys() } else { Set<Text>.of(names).keys() }
  var entries = List<Entry>()
  for name in viewed {
    edit each_item = @named(name)
    each_item.view(now)
    if each_item.entry(now, @old_mark) is some(entry) { entries.push(entry) }
  }

  changed.wake_all()
  entries
}

fn Items.poke(edit self, names: [Name], now: Uptime) fails UnknownItem {
  @check_known(names)
  for name in names { @named(name).poke(now) }
  changed.wake_all()
}

// Has a line for each item. It doesn't count as a view.
fn Items.status(self, now: Uptime) -> Text {
  @by_name.map((name, each_item) => "{name}: {each_item.status(now)}").join("\n")
}

fn Items.is_ready(self, name: Str, now: Uptime) -> Bool { @named(name).is_ready(now) }
fn Items.due_at(self, name: Str) -> Uptime { @named(name).due_at }
fn Items.start(edit self, name: Str, now: Uptime) -> Bool { @named(name).start(now) }

fn Items.finish(edit self, name: Str, take outcome: Outcome, now: Uptime) {
  @named(name).finish(outcome, now)
}

fn Items.check_known(self, names: [Name]) {
  if names.first_where(name => not @by_name.has(name)) is some(name) { fail UnknownItem { name } }
}

fn Items.named(self, name: Str) -> edit Item {
  @by_name.get(name) else panic("a name comes from the config, or has been checked")
}
