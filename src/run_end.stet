// Tells when a run ended. The system doesn't say, and a daemon that was paused, as by Ctrl-Z, only
// hears of it once it's continued. So it looks at the clock during the run, to notice a pause.
import ./item { Uptime }

pub const look_interval = 250ms

// A longer time between two looks is taken for a pause.
const max_gap = 500ms

// A run that's still under way this long after a pause didn't end during it.
const catch_up_time = 750ms

pub type RunEnd {
  // When the run ended, if the daemon heard of that at the latest look. If a pause leaves that
  // unknown, it's the last look that could be trusted.
  pub readonly time: Uptime,
  looked_at: Uptime,
  caught_up_at: Uptime,
}

pub fn RunEnd.new(start: Uptime) -> RunEnd {
  claim result.time == start

  RunEnd { time: start, looked_at: start, caught_up_at: start }
}

pub fn RunEnd.look(edit self, now: Uptime) {
  claim @time == now or @time == old @time

  if now - @looked_at > max_gap { @caught_up_at = now + catch_up_time }
  if now >= @caught_up_at { @time = now }
  @looked_at = now
}
