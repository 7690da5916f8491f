// The daemon's state: every item, by name. It's all that the clients' tasks and the commands' tasks
// share, and none of its methods can wait, so a command has no way to hold up a client.
import tasks
import ./boot_clock { Uptime }
import ./config { Config, Name }
import ./directory { Directory }
import ./item { Item }
import ./job { Outcome }
import ./label { Label }
import ./layout { Entry }

// Woken whenever a view or a poke may have made an item ready to run.
pub const changed = tasks.Notify.new()

// Woken whenever an item forgets a directory.
pub const forgot = tasks.Notify.new()

pub shared port Board = Items {
  view,
  poke,
  status,
  remembered,
  is_ready,
  due_at,
  directory_in,
  start,
  finish,
}

pub type Items { by_name: Map<Text, Item>, old_mark: Label }
  // The mark can be seen, and nothing changes it.
  claim @old_mark.is_visible()
  claim every method except [named] { @old_mark == old @old_mark }
  // No request makes an answer look fresher, moves it to another directory, or lets a running
  // command start again. A failure is only forgotten along with its directory.
  claim every method except [named, finish] {
    every name, was in old @by_name {
      @by_name.get(name) is some(item) and item.is_no_fresher_than(was)
    }
  }
  // Only a view keeps a command running, or changes which directories are remembered.
  claim every method except [named, view] {
    every name, was in old @by_name { @by_name.get(name) is some(item) and item.has_views_of(was) }
  }

pub data UnknownItem { name: Name }

pub fn Items.new(setup: Config) -> Items {
  claim result.old_mark == Label(setup.old_mark)
  claim every item_config in setup.items {
    result.by_name.get(item_config.name)
      == Item(setup.pace_of(item_config), item_config.per_directory)
  }

  Items {
    by_name: Map.of(
      setup.items,
      item_config => (
        item_config.name,
        Item(setup.pace_of(item_config), item_config.per_directory),
      ),
    ),
    old_mark: Label(setup.old_mark),
  }
}

// The entries are these items as they should appear, in order, apart from those that are left out.
spec fn Items.are_answers(
  self,
  entries: [Entry],
  names: [Text],
  directory: Directory?,
  now: Uptime,
) -> Bool {
  shown =
    names.filter(name => @by_name.get(name) is some(item) and not item.is_left_out(directory, now))
  entries.size == shown.size and every at, name in shown {
    @by_name.get(name) is some(item)
      and item.appears_as(entries[at], name, directory, now, @old_mark)
  }
}

// Returns each of the names once, or every item's if there are none.
fn Items.asked_for(self, names: [Name]) -> List<Text> {
  claim every name in names { result.has(name) }
  claim every a in 0..result.size, b in 0..a { result[a] != result[b] }
  claim if names.is_empty() {
    result == @by_name.keys()
  } else {
    every name in result { names.any(asked => asked == name) }
  }

  if names.is_empty() { @by_name.keys() } else { Set<Text>.of(names).keys() }
}

// Counts as a view of these items, or of all of them if `names` is empty. Returns the entries of
// those that have something to show for this directory.
fn Items.view(edit self, names: [Name], directory: Directory?, now: Uptime) -> List<Entry>
    fails UnknownItem {
  claim fails == names.any(name => not (old @by_name).has(name))
  claim if fails { identical(self, old self) }
  claim if succeeds {
    (old self).are_answers(result, (old self).asked_for(names), directory, now)
  }

  // It's a view of those items in that directory, and of no others.
  claim if succeeds {
    every name, was in old @by_name {
      @by_name.get(name) is some(item)
        and if (old self).asked_for(names).has(name) {
          item.is_after_view(was, directory, now)
        } else {
          item == was
        }
    }
  }

  @check_known(names)
  viewed = @asked_for(names)
  var entries = List<Entry>()
  for done, name in viewed {
    invariant (old self).are_answers(entries, viewed[..done], directory, now)
    invariant every key, was in old @by_name {
      @by_name.get(key) is some(item)
        and if viewed[..done].has(key) {
          item.is_after_view(was, directory, now)
        } else {
          item == was
        }
    }

    edit item = @named(name)
    if item.entry(name, directory, now, @old_mark) is some(entry) { entries.push(entry) }
    if item.view(directory, now) { forgot.wake_all() }
  }

  changed.wake_all()
  entries
}

fn Items.poke(edit self, names: [Name], directory: Directory?, now: Uptime) fails UnknownItem {
  claim fails == names.any(name => not (old @by_name).has(name))
  claim if fails { identical(self, old self) }
  claim if succeeds {
    every name in names {
      @by_name.get(name) is some(item) and item.is_poked(directory, now)
    }
  }

  @check_known(names)
  poked = Set<Text>.of(names).keys()
  for done, name in poked {
    invariant every key in poked[..done] {
      @by_name.get(key) is some(item) and item.is_poked(directory, now)
    }

    @named(name).poke(directory, now)
  }

  changed.wake_all()
}

// Has a line for each item, or for each directory that it remembers. It doesn't count as a view.
fn Items.status(self, now: Uptime) -> Text {
  @by_name.map((name, item) => item.status(name, now)).join("\n")
}

// Each item's name, with each directory that it remembers.
fn Items.remembered(self) -> List<(Text, Directory)> {
  var pairs = List<(Text, Directory)>()
  for name, item in @by_name {
    for place in item.places {
      if place.directory is some(directory) { pairs.push((name, directory)) }
    }
  }

  pairs
}

// These three are for the task that runs one of an item's slots, which may still be empty.
fn Items.is_ready(self, name: Str, slot: Size, now: Uptime) -> Bool {
  @named(name).places.get(slot) is some(place) and place.job.is_ready(now)
}

fn Items.due_at(self, name: Str, slot: Size) -> Uptime {
  @named(name).places.get(slot)?.job.due_at else forever
}

fn Items.directory_in(self, name: Str, slot: Size) -> Directory? {
  @named(name).places.get(slot)?.directory
}

fn Items.start(edit self, name: Str, directory: Directory?, now: Uptime) -> Bool {
  claim result == ((old @by_name).get(name) is some(was) and was.is_ready_in(directory, now))
  claim if result {
    @by_name.get(name) is some(item) and item.has_started(directory, now)
  }

  @named(name).start(directory, now)
}

fn Items.finish(
  edit self,
  name: Str,
  directory: Directory?,
  take outcome: Outcome,
  ended_at: Uptime,
) {
  claim @by_name.get(name) is some(item) and item.has_finished(directory, old outcome, ended_at)

  // No other directory, and no other item, hears of it.
  claim @by_name.get(name) is some(item)
    and (old @by_name).get(name) is some(was)
    and item.changes_only(was, directory)
  claim every other: Text {
    other == name or @by_name.get(other) == (old @by_name).get(other)
  }

  @named(name).finish(directory, outcome, ended_at)
}

fn Items.check_known(self, names: [Name]) {
  if names.first_where(name => not @by_name.has(name)) is some(name) { fail UnknownItem { name } }
}

fn Items.named(self, name: Str) -> edit Item {
  @by_name.get(name) else panic("a name comes from the config, or has been checked")
}
