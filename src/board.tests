import ./config { ItemConfig }

// Items a, b and c have each answered with their own name, long ago, and are due again.
fn three_items() -> Items {
  names: [Name] = ["a", "b", "c"]
  var items = Items(Config { items: names.map(name => ItemConfig { name, command: "true" }) })
  expect items.view([], none, 0s).is_empty()
  for name in names {
    expect items.start(name, none, 0s)
    answer = Entry { long: Label(name), short: Label(name), importance: 0 }
    items.finish(name, none, :answered(:text(answer)), 0s)
  }

  items
}

fn Items.shown(edit self, names: [Name], now: Uptime) -> Text {
  @view(names, none, now).map(entry => entry.long.text()).join(" ")
}

test "items come in the config's order, or once each in the order that they're asked for" {
  var items = three_items()
  expect items.shown([], 1s) == "a b c"
  expect items.shown(["c", "a", "c"], 1s) == "c a"
}

test "only the items that are asked for count as viewed" {
  var items = three_items()
  items.poke(["a", "b"], none, 1h)
  expect items.shown(["b", "c"], 2h) == "b? c"
  expect ["a", "b", "c"].map(name => items.is_ready(name, 0, 2h)) == [false, true, false]
}

test "a request with an unknown name changes nothing" {
  var items = three_items()
  expect items.poke(["a", "z"], none, 1s) fails UnknownItem { name: "z" }
  expect items.view(["a", "z"], none, 1s) fails UnknownItem { name: "z" }
  expect items == three_items()
}

test "any name appears as it's written" {
  name: Name = each("a", "0", "_Raid-9", "z".repeat(100))
  var items = Items(Config { items: [ItemConfig { name, command: "false" }] })
  expect items.shown([], 0s) == "" and items.start(name, none, 0s)
  items.finish(name, none, :failed("it exited with 1"), 0s)
  expect items.shown([], 0s) == "{name}?"
}
