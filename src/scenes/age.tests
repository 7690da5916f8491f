// How an answer ages when the date is set, or the daemon is paused.
import exec { Script }
import sim
import server/scenarios { main_host, move_clock, wait }
import ./helpers {
  ItemSetup, Setup, hangs, line, runs_as, send, status, warm_up, with_config, with_daemon,
}

with scenarios

// Each run takes this long, and then prints its number. The first has just started.
fn with_slow_item(run_time: Duration, scene: fn()) {
  slow = ItemSetup { name: "t", command: "slow", interval: "3s", timeout: "1m" }
  with_config(Setup { items: [slow] }, _ => {
    sim.set_max_delay(0ms)
    for number in 1..=3 {
      Exec.register_once("/bin/sh", Script { steps: [:sleep(run_time), :stdout("{number}\n")] })
    }

    expect send("line 80\n") == "ok \n"
    scene()
  })
}

// The daemon runs for a while, and then is paused. Either may be very short.
type Millis = Int where 0 <= it <= 4000
data Pause { after: Millis, length: Millis }
type Pauses = List<Pause> where it.size <= 5

test "setting the date makes an answer neither fresh nor old" {
  with_daemon(_ => {
    warm_up()
    move_clock(24h)
    expect line("80 clock") == "Wed 14:05"

    wait(5m)
    move_clock(-48h)
    expect line("80 clock") == "Wed 14:05?"
    wait(1s)
    expect line("80 clock") == "Wed 14:05"
  })
}

test "an answer that came during a pause is old once its run ended long ago" {
  (pause, expected, state) = each((10s, "1?", "old"), (2s, "1", "fresh"))
  with_slow_item(2s, () => {
    wait(1s)
    main_host().pause(pause)
    wait(pause + 1s)
    expect line("80") == expected and status() == "t: running, {state}\n"
    wait(1500ms)
    expect line("80") == "2"
  })
}

test "without a pause, a slow command's answer is fresh from the end of its run" {
  with_slow_item(6s, () => {
    for (delay, expected) in [
      (7s, "1"),
      (2500ms, "1"),
      (1490ms, "1"),
      (20ms, "1?"),
      (490ms, "1?"),
    ] {
      wait(delay)
      expect send("line 80\n") == "ok {expected}\n"
    }
  })
}

test "an answer's age counts from the end of its run, however the daemon is paused" (
  run_ms: Millis,
  pauses: Pauses,
) {
  slow = ItemSetup { name: "t", command: "slow", interval: "58s", timeout: "1h" }
  with_config(Setup { items: [slow] }, _ => {
    sim.set_max_delay(0ms)
    runs_as("slow", hangs())
    Exec.register_once("/bin/sh", Script { steps: [:stdout("up\n"), :sleep(1ms * run_ms)] })
    start = Clock.monotonic()
    end = start + 1ms * run_ms
    _ = send("line 80\n")

    // A request takes a few simulated milliseconds, so the run is that much later than these times.
    margin = 20ms
    var is_end_known = true
    for pause in pauses {
      wait(1ms * pause.after)
      from = Clock.monotonic()
      main_host().pause(1ms * pause.length)
      wait(1ms * pause.length)
      if from <= end + margin and Clock.monotonic() > end - 1s { is_end_known = false }
    }

    // The mark is due a minute after the time that the age counts from.
    (earliest, latest) = if is_end_known { (end, end) } else { (start, end + 1s) }
    wait(earliest + 1m - margin - Clock.monotonic())
    expect send("line 80\n") == "ok up\n"
    wait(latest + 1m + margin - Clock.monotonic())
    expect send("line 80\n") == "ok up?\n"
  })
}
