fn viewed_item(interval: Duration) -> Item {
  var item = Item(Pace { interval, timeout: 1m, grace: 2s, idle_after: 60s })
  item.view(0s)
  item
}

fn answered(text: Str) -> Outcome { :answered(answer.parse(text)) }

fn Item.run(edit self, from: Uptime, to: Uptime, outcome: Outcome) {
  expect @start(from)
  @finish(outcome, to)
}

fn Item.shown(self, now: Uptime) -> Text? {
  @entry("raid", now, Label("?")).map(entry => entry.long.text())
}

test "an interval runs from one start to the next, and runs never overlap" {
  var item = viewed_item(10s)
  item.run(0s, 3s, answered("a"))
  expect not item.start(9s)
  expect item.start(10s)
  expect not item.start(45s)

  // The turns that it missed aren't made up.
  item.finish(answered("b"), 45s)
  item.run(45s, 46s, answered("c"))
  expect not item.start(54s)
}

test "it runs only while it's viewed, even if it's poked" {
  var item = Item(Pace { interval: 10s, timeout: 1m, grace: 2s, idle_after: 60s })
  item.poke(1s)
  expect not item.start(1s)
  item.view(5s)
  item.run(65s, 66s, answered("a"))
  expect not item.start(75s)
  item.view(100h)
  expect item.start(100h)
}

test "pokes during a run cause one more run" {
  var item = viewed_item(forever)
  expect item.start(0s)
  item.poke(1s)
  item.poke(2s)
  item.finish(answered("before the poke"), 5s)
  expect item.shown(5s) == "before the poke?"
  item.run(5s, 6s, answered("after it"))
  expect not item.start(7s)
  expect item.shown(1000h) == "after it"
}

test "an answer is marked once its replacement is overdue" {
  var item = viewed_item(10s)
  expect item.shown(0s) is none
  item.run(0s, 1s, answered("a"))
  expect item.shown(13s) == "a" and item.shown(13001ms) == "a?"

  item.run(10s, 14s, answered("b"))
  item.poke(15s)
  expect item.start(15s)
  expect item.shown(17s) == "b" and item.shown(17001ms) == "b?"
}

test "an answer dates from no later than its run's timeout" {
  var item = viewed_item(10s)
  item.run(0s, 65s, answered("a"))
  expect item.shown(72s) == "a" and item.shown(72001ms) == "a?"
}

test "a failure keeps the last answer, and marks it until the next one" {
  var item = viewed_item(10s)
  item.run(0s, 0s, answered("a"))
  item.run(10s, 10s, :failed("it exited with 1"))
  expect item.shown(10s) == "a?"
  expect not item.start(19s)
  item.run(20s, 20s, answered("b"))
  expect item.shown(20s) == "b"
  item.run(30s, 30s, answered(""))
  expect item.shown(30s) is none
}

test "a command that couldn't start is tried again soon" {
  var item = viewed_item(each(10ms, 1h, forever))
  item.run(0s, 0s, :not_started("no processes left"))
  expect not item.start(999ms)
  expect item.start(1s)
}

test "an item that has never answered is left out until a run fails, even if a poke is overdue" {
  var item = viewed_item(10s)
  item.poke(0s)
  expect item.start(0s)
  expect item.shown(30s) is none
  item.finish(each(:failed("it timed out"), :not_started("no processes left")), 30s)
  expect item.shown(30s) == "raid?"
  expect item.start(31s)
  expect item.shown(31s) == "raid?"
  item.finish(answered(""), 32s)
  expect item.shown(32s) is none
}

type Seconds = Int where 0 <= it <= 20

type Step =
  | view
  | poke
  | start
  | answer(is_blank: Bool)
  | fail_run(has_started: Bool)
  | pass(Seconds)

// What someone who watched the item would know. It keeps every poke, where the item keeps a
// deadline.
data History {
  viewed_at: Uptime? = none,
  started_at: Uptime? = none,
  is_running: Bool = false,
  answered_at: Uptime? = none,
  has_text: Bool = false,  // in its last answer
  has_failed: Bool = false,
  failed_to_start_at: Uptime? = none,     // if that's how the latest run ended
  pokes_before_start: List<Uptime> = [],  // that no run has answered yet
  pokes_since_start: List<Uptime> = [],
}

test "an item agrees with a plain history of what happened to it" (steps: List<Step>) {
  interval = each(10s, forever)
  var item = Item(Pace { interval, timeout: 5s, grace: 2s, idle_after: 30s })
  var seen = History {}, now = 1h
  for step in steps {
    is_its_turn = seen.failed_to_start_at.map(time => now - time >= 1s)
      else seen.started_at.map(time => now - time >= interval)
      else true
    is_due = is_its_turn or not seen.pokes_since_start.is_empty()
    is_viewed = seen.viewed_at is some(time) and now - time <= 30s
    match step {
      :view => {
        item.view(now)
        seen.viewed_at = now
      }
      :poke => {
        item.poke(now)
        seen.pokes_since_start.push(now)
      }
      :start => if is_due and is_viewed and not seen.is_running {
        expect item.start(now)
        seen.started_at = now
        seen.failed_to_start_at = none
        seen.is_running = true
        seen.pokes_before_start.append(replace(edit seen.pokes_since_start, []))
      } else {
        expect not item.start(now)
      }
      :answer(is_blank) => if seen.is_running {
        item.finish(answered(if is_blank { "" } else { "a" }), now)
        seen.has_text = not is_blank
        seen.answered_at = seen.started_at.map(time => min(now, time + 5s))
        (seen.is_running, seen.has_failed) = (false, false)
        seen.pokes_before_start.clear()
      }
      :fail_run(has_started) => if seen.is_running {
        item.finish(if has_started { :failed("no") } else { :not_started("no") }, now)
        (seen.is_running, seen.has_failed) = (false, true)
        if not has_started { seen.failed_to_start_at = now }
      }
      :pass(seconds) => now += Duration.from_seconds(seconds)
    }

    pokes = seen.pokes_before_start + seen.pokes_since_start
    is_overdue = seen.answered_at is some(answered)
      and (now - answered > interval + 2s or pokes.any(poked => now - poked > 2s))
    if seen.has_failed or is_overdue {
      expect item.shown(now) == if seen.has_text { "a?" } else { "raid?" }
    } else {
      expect item.shown(now) == if seen.has_text { "a" } else { none }
    }

    expect item.status(now).ends_with(", old") == (is_overdue and not seen.has_failed)
  }
}
