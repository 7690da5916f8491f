// The daemon's state: every item, by name. It's all that the clients' tasks and the commands' tasks
// share, and none of its methods can wait, so a command has no way to hold up a client.
import tasks
import ./config { Config, Name }
import ./item { Item, Outcome, Uptime }
import ./label { Label }
import ./layout { Entry }

// Woken whenever a view or a poke may have made an item ready to run.
pub const changed = tasks.Notify.new()

pub shared port Board = Items { view, poke, status, is_ready, due_at, start, finish }

pub type Items { by_name: Map<Text, Item>, old_mark: Label }
  // The mark can be seen, and nothing changes it.
  claim @old_mark.is_visible()
  claim every method except [named] { @old_mark == old @old_mark }
  // No request makes an answer look fresher, forgets a failure, or lets a running command start
  // again.
  claim every method except [named, finish] {
    every name, was in old @by_name {
      @by_name.get(name) is some(item)
        and item.answer == was.answer
        and item.problem == was.problem
        and (item.is_running or not was.is_running)
        and every time: Uptime { item.is_old(time) or not was.is_old(time) }
    }
  }
  // Only a view keeps a command running.
  claim every method except [named, view] {
    every name, was in old @by_name {
      @by_name.get(name) is some(item) and item.viewed_at == was.viewed_at
    }
  }

pub data UnknownItem { name: Name }

pub fn Items.new(setup: Config) -> Items {
  claim result.old_mark == Label(setup.old_mark)
  claim every source in setup.items {
    result.by_name.get(source.name) == Item(setup.pace_of(source))
  }

  Items {
    by_name: Map.of(setup.items, source => (source.name, Item(setup.pace_of(source)))),
    old_mark: Label(setup.old_mark),
  }
}

// The entries are these items as they should appear, in order, apart from those that are left out.
spec fn Items.are_answers(self, entries: [Entry], names: [Text], now: Uptime) -> Bool {
  shown = names.filter(name => @by_name.get(name) is some(item) and not item.is_left_out(now))
  entries.size == shown.size and every at, name in shown {
    @by_name.get(name) is some(item) and item.appears_as(entries[at], name, now, @old_mark)
  }
}

// Returns each of the names once, or every item's if there are none.
fn Items.asked_for(self, names: [Name]) -> List<Text> {
  claim every name in names { result.has(name) }
  claim if names.is_empty() {
    result == @by_name.keys()
  } else {
    every name in result { names.any(asked => asked == name) }
  }

  if names.is_empty() { @by_name.keys() } else { Set<Text>.of(names).keys() }
}

// Counts as a view of these items, or of all of them if `names` is empty. Returns the entries of
// those that have something to show.
fn Items.view(edit self, names: [Name], now: Uptime) -> List<Entry> fails UnknownItem {
  claim fails == names.any(name => not (old @by_name).has(name))
  claim if fails { identical(self, old self) }
  claim if succeeds {
    (old self).are_answers(result, (old self).asked_for(names), now)
  }

  // It's a view of those items, and of no others.
  claim if succeeds {
    every name, was in old @by_name {
      @by_name.get(name) is some(item)
        and item.viewed_at
          == if (old self).asked_for(names).has(name) { now } else { was.viewed_at }
    }
  }

  @check_known(names)
  viewed = @asked_for(names)
  var entries = List<Entry>()
  for done, name in viewed {
    invariant (old self).are_answers(entries, viewed[..done], now)
    invariant every key, was in old @by_name {
      @by_name.get(key) is some(item)
        and item.viewed_at == if viewed[..done].has(key) { now } else { was.viewed_at }
    }

    edit each_item = @named(name)
    each_item.view(now)
    if each_item.entry(name, now, @old_mark) is some(entry) { entries.push(entry) }
  }

  changed.wake_all()
  entries
}

fn Items.poke(edit self, names: [Name], now: Uptime) fails UnknownItem {
  claim fails == names.any(name => not (old @by_name).has(name))
  claim if fails { identical(self, old self) }
  claim if succeeds {
    every name in names {
      @by_name.get(name) is some(item) and item.poked_at is some(time) and time <= now
    }
  }

  @check_known(names)
  for name in names { @named(name).poke(now) }
  changed.wake_all()
}

// Has a line for each item. It doesn't count as a view.
fn Items.status(self, now: Uptime) -> Text {
  @by_name.map((name, each_item) => "{name}: {each_item.status(now)}").join("\n")
}

fn Items.is_ready(self, name: Str, now: Uptime) -> Bool { @named(name).is_ready(now) }
fn Items.due_at(self, name: Str) -> Uptime { @named(name).due_at }

fn Items.start(edit self, name: Str, now: Uptime) -> Bool {
  claim result == ((old @by_name).get(name) is some(was) and was.is_ready(now))
  claim if result {
    @by_name.get(name) is some(item) and item.is_running and item.started_at == now
  }

  @named(name).start(now)
}

fn Items.finish(edit self, name: Str, take outcome: Outcome, now: Uptime) {
  claim @by_name.get(name) is some(item) and not item.is_running and match old outcome {
    :answered(answer) => item.answer == answer and item.answered_at is some(time) and time <= now
    else => item.is_old(now) and not item.is_left_out(now)
  }

  claim every other: Text {
    other == name or @by_name.get(other) == (old @by_name).get(other)
  }

  @named(name).finish(outcome, now)
}

fn Items.check_known(self, names: [Name]) {
  if names.first_where(name => not @by_name.has(name)) is some(name) { fail UnknownItem { name } }
}

fn Items.named(self, name: Str) -> edit Item {
  @by_name.get(name) else panic("a name comes from the config, or has been checked")
}
