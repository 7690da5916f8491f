fn viewed_item(interval: Duration) -> Item {
  var item = Item(Pace { interval, timeout: 1m, grace: 2s, idle_after: 60s })
  item.view(0s)
  item
}

fn answered(text: Str) -> Outcome {
  :answered(Entry { long: Label(text), short: Label(text), importance: 0 })
}

fn Item.run(edit self, from: Uptime, to: Uptime, outcome: Outcome) {
  expect @start(from)
  @finish(outcome, to)
}

fn Item.shown(self, now: Uptime) -> Text? {
  @entry(now, Label("?")).map(entry => entry.long.text())
}

test "an interval runs from one start to the next, and runs never overlap" {
  var item = viewed_item(10s)
  item.run(0s, 3s, answered("a"))
  expect not item.start(9s)
  expect item.start(10s)
  expect not item.start(45s)

  // The turns that it missed aren't made up.
  item.finish(answered("b"), 45s)
  item.run(45s, 46s, answered("c"))
  expect not item.start(54s)
}

test "it runs only while it's viewed, even if it's poked" {
  var item = Item(Pace { interval: 10s, timeout: 1m, grace: 2s, idle_after: 60s })
  item.poke(1s)
  expect not item.start(1s)
  item.view(5s)
  item.run(65s, 66s, answered("a"))
  expect not item.start(75s)
  item.view(100h)
  expect item.start(100h)
}

test "pokes during a run cause one more run" {
  var item = viewed_item(forever)
  expect item.start(0s)
  item.poke(1s)
  item.poke(2s)
  item.finish(answered("before the poke"), 5s)
  expect item.shown(5s) == "before the poke?"
  item.run(5s, 6s, answered("after it"))
  expect not item.start(7s)
  expect item.shown(1000h) == "after it"
}

test "an answer is marked once its replacement is overdue" {
  var item = viewed_item(10s)
  expect item.shown(0s) is none
  item.run(0s, 1s, answered("a"))
  expect item.shown(13s) == "a" and item.shown(13001ms) == "a?"

  item.run(10s, 14s, answered("b"))
  item.poke(15s)
  expect item.start(15s)
  expect item.shown(17s) == "b" and item.shown(17001ms) == "b?"
}

test "an answer dates from no later than its run's timeout" {
  var item = viewed_item(10s)
  item.run(0s, 65s, answered("a"))
  expect item.shown(72s) == "a" and item.shown(72001ms) == "a?"
}

test "a failure keeps the last answer, and marks it until the next one" {
  var item = viewed_item(10s)
  item.run(0s, 0s, answered("a"))
  item.run(10s, 10s, :failed("it exited with 1"))
  expect item.shown(10s) == "a?"
  expect not item.start(19s)
  item.run(20s, 20s, answered("b"))
  expect item.shown(20s) == "b"
  item.run(30s, 30s, :answered(none))
  expect item.shown(30s) is none
}

test "a command that couldn't start is tried again soon" {
  var item = viewed_item(each(10ms, 1h, forever))
  item.run(0s, 0s, :not_started("no processes left"))
  expect not item.start(999ms)
  expect item.start(1s)
}
