fn viewed_job(interval: Duration) -> Job {
  var job = Job(Pace { interval, timeout: 1m, grace: 2s, idle_after: 60s })
  job.view(0s)
  job
}

fn answered(text: Str) -> Outcome { :answered(answer.parse(text)) }

fn Job.run(edit self, from: Uptime, to: Uptime, outcome: Outcome) {
  expect @start(from)
  @finish(outcome, to)
}

fn Job.shown(self, now: Uptime) -> Text? {
  @entry("raid", now, Label("?")).map(entry => entry.long.text())
}

test "an interval runs from one start to the next, and runs never overlap" {
  var job = viewed_job(10s)
  job.run(0s, 3s, answered("a"))
  expect not job.start(9s)
  expect job.start(10s)
  expect not job.start(45s)

  // The turns that it missed aren't made up.
  job.finish(answered("b"), 45s)
  job.run(45s, 46s, answered("c"))
  expect not job.start(54s)
}

test "it runs only while it's viewed, even if it's poked" {
  var job = Job(Pace { interval: 10s, timeout: 1m, grace: 2s, idle_after: 60s })
  job.poke(1s)
  expect not job.start(1s)
  job.view(5s)
  job.run(65s, 66s, answered("a"))
  expect not job.start(75s)
  job.view(100h)
  expect job.start(100h)
}

test "pokes during a run cause one more run" {
  var job = viewed_job(forever)
  expect job.start(0s)
  job.poke(1s)
  job.poke(2s)
  job.finish(answered("before the poke"), 5s)
  expect job.shown(5s) == "before the poke?"
  job.run(5s, 6s, answered("after it"))
  expect not job.start(7s)
  expect job.shown(1000h) == "after it"
}

test "an answer is marked once its replacement is overdue" {
  var job = viewed_job(10s)
  expect job.shown(0s) is none
  job.run(0s, 1s, answered("a"))
  expect job.shown(13s) == "a" and job.shown(13001ms) == "a?"

  job.run(10s, 14s, answered("b"))
  job.poke(15s)
  expect job.start(15s)
  expect job.shown(17s) == "b" and job.shown(17001ms) == "b?"
}

test "an answer dates from no later than its run's timeout" {
  var job = viewed_job(10s)
  job.run(0s, 65s, answered("a"))
  expect job.shown(72s) == "a" and job.shown(72001ms) == "a?"
}

test "a failure keeps the last answer, and marks it until the next one" {
  var job = viewed_job(10s)
  job.run(0s, 0s, answered("a"))
  job.run(10s, 10s, :failed("it exited with 1"))
  expect job.shown(10s) == "a?"
  expect not job.start(19s)
  job.run(20s, 20s, answered("b"))
  expect job.shown(20s) == "b"
  job.run(30s, 30s, answered(""))
  expect job.shown(30s) is none
}

test "a command that couldn't start is tried again soon" {
  var job = viewed_job(each(10ms, 1h, forever))
  job.run(0s, 0s, :not_started("no processes left"))
  expect not job.start(999ms)
  expect job.start(1s)
}

test "a job that has never answered is left out until a run fails, even if a poke is overdue" {
  var job = viewed_job(10s)
  job.poke(0s)
  expect job.start(0s)
  expect job.shown(30s) is none
  job.finish(each(:failed("it timed out"), :not_started("no processes left")), 30s)
  expect job.shown(30s) == "raid?"
  expect job.start(31s)
  expect job.shown(31s) == "raid?"
  job.finish(answered(""), 32s)
  expect job.shown(32s) is none
}

type Seconds = Int where 0 <= it <= 20

type Step =
  | view
  | poke
  | start
  | answer(is_blank: Bool)
  | fail_run(has_started: Bool)
  | pass(Seconds)

// What someone who watched the job would know. It keeps every poke, where the job keeps a
// deadline.
data History {
  viewed_at: Uptime? = none,
  started_at: Uptime? = none,
  is_running: Bool = false,
  answered_at: Uptime? = none,
  has_text: Bool = false,  // in its last answer
  has_failed: Bool = false,
  failed_to_start_at: Uptime? = none,     // if that's how the latest run ended
  pokes_before_start: List<Uptime> = [],  // that no run has answered yet
  pokes_since_start: List<Uptime> = [],
}

test "a job agrees with a plain history of what happened to it" (steps: List<Step>) {
  interval = each(10s, forever)
  var job = Job(Pace { interval, timeout: 5s, grace: 2s, idle_after: 30s })
  var seen = History {}, now = 1h
  for step in steps {
    is_its_turn = seen.failed_to_start_at.map(time => now - time >= 1s)
      else seen.started_at.map(time => now - time >= interval)
      else true
    is_due = is_its_turn or not seen.pokes_since_start.is_empty()
    is_viewed = seen.viewed_at is some(time) and now - time <= 30s
    match step {
      :view => {
        job.view(now)
        seen.viewed_at = now
      }
      :poke => {
        job.poke(now)
        seen.pokes_since_start.push(now)
      }
      :start => if is_due and is_viewed and not seen.is_running {
        expect job.start(now)
        seen.started_at = now
        seen.failed_to_start_at = none
        seen.is_running = true
        seen.pokes_before_start.append(replace(edit seen.pokes_since_start, []))
      } else {
        expect not job.start(now)
      }
      :answer(is_blank) => if seen.is_running {
        job.finish(answered(if is_blank { "" } else { "a" }), now)
        seen.has_text = not is_blank
        seen.answered_at = seen.started_at.map(time => min(now, time + 5s))
        (seen.is_running, seen.has_failed) = (false, false)
        seen.pokes_before_start.clear()
      }
      :fail_run(has_started) => if seen.is_running {
        job.finish(if has_started { :failed("no") } else { :not_started("no") }, now)
        (seen.is_running, seen.has_failed) = (false, true)
        if not has_started { seen.failed_to_start_at = now }
      }
      :pass(seconds) => now += Duration.from_seconds(seconds)
    }

    pokes = seen.pokes_before_start + seen.pokes_since_start
    is_overdue = seen.answered_at is some(answered)
      and (now - answered > interval + 2s or pokes.any(poked => now - poked > 2s))
    if seen.has_failed or is_overdue {
      expect job.shown(now) == if seen.has_text { "a?" } else { "raid?" }
    } else {
      expect job.shown(now) == if seen.has_text { "a" } else { none }
    }

    expect job.status(now).ends_with(", old") == (is_overdue and not seen.has_failed)
  }
}
