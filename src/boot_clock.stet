// The clock by which answers age and commands fall due.
import unix

// The time since the machine started, including the time that it was suspended.
pub type Uptime = Duration

// Unlike the monotonic clock, this one runs while a laptop sleeps, so its answers are old when it
// wakes. Unlike the wall clock, it can't be set back.
pub fn uptime() -> Uptime {
  claim last Process.read_clock(:since_boot) returned nanos and result.micros() == nanos / 1000

  Process.read_clock(:since_boot) / 1000 * 1us
}
