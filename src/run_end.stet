// Tells when a run ended. The system doesn't say, and a daemon that was paused, as by Ctrl-Z, only
// hears of it once it's continued. So it looks at the clock during the run, to notice a pause.
import tasks
import ./boot_clock { Uptime, uptime }

const look_interval = 250ms

// A longer time between two looks is taken for a pause.
const max_gap = 500ms

// A run that's still under way this long after a pause didn't end during it.
const catch_up_time = 750ms

type RunEnd {
  // When the run ended, if the daemon heard of that at the latest look. If a pause leaves that
  // unknown, it's the last look that could be trusted.
  time: Uptime,
  looked_at: Uptime,
  caught_up_at: Uptime,
}

// Returns the result of `run`, and when it ended.
pub fn watch<T>(run: fn() -> T) -> (T, Uptime) {
  var end = RunEnd(uptime())
  result = tasks.cancel_when_with(edit end, run, (edit watched) => keep_looking(edit watched))
  end.look(uptime())
  (result, end.time)
}

// Returns when the task is canceled.
fn keep_looking(edit end: RunEnd) {
  while tasks.sleep(look_interval) is :woke { end.look(uptime()) }
}

fn RunEnd.new(start: Uptime) -> RunEnd {
  claim result.time == start

  RunEnd { time: start, looked_at: start, caught_up_at: start }
}

fn RunEnd.look(edit self, now: Uptime) {
  claim @time == now or @time == old @time

  if now - @looked_at > max_gap { @caught_up_at = now + catch_up_time }
  if now >= @caught_up_at { @time = now }
  @looked_at = now
}
