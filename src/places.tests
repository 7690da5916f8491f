import ./answer

const pace = Pace { interval: forever, timeout: 1m, grace: 2s, idle_after: 1m }

fn numbered(number: Int) -> Directory { Directory("/w/{number}") }

// Views the directory, and returns what its line shows.
fn Places.shown(edit self, asked: Directory?, now: Uptime) -> Text? {
  entry = @entry("git", asked, now, Label("?"))
  _ = @view(asked, now)
  entry?.long.text()
}

// Views /w/1 to /w/32, a millisecond apart, and starts a run in each.
fn full_and_running() -> Places {
  var places = Places(pace, is_per_directory: true)
  for number in 1..=32 {
    expect places.shown(numbered(number), 1ms * number) is none
    expect places.start(numbered(number), 1ms * number)
  }

  places
}

fn Places.answer(edit self, number: Int, now: Uptime) {
  @finish(numbered(number), :answered(answer.parse("branch {number}")), now)
}

test "an ordinary item has one place, whatever directory is asked for" {
  var places = Places(pace, is_per_directory: false)
  expect places.shown(numbered(1), 0s) is none
  expect not places.start(numbered(1), 0s) and places.start(none, 0s)
  places.finish(none, :answered(answer.parse("14:05")), 0s)
  expect places.shown(each(none, numbered(2)), 1s) == "14:05"
  expect places.status("clock", 1s) == "clock: waiting, fresh"
}

test "neither a poke nor a view with no directory adds one" {
  var places = Places(pace, is_per_directory: true)
  places.poke(each(none, numbered(1)), 0s)
  expect places.shown(none, 0s) is none and not places.start(none, 0s)
  expect places.status("git", 0s) == "git: not viewed, no answer yet"
}

test "the directory that's forgotten was viewed longest ago, of those with no run under way" {
  var places = full_and_running()
  for number in 2..=32 { places.answer(number, 1s) }
  expect places.shown(numbered(2), 2s) == "branch 2"
  expect places.view(numbered(33), 3s)

  status = places.status("git", 3s).lines().map(line => copy line)
  expect status.size == 32 and not status.any(line => line.starts_with("git in /w/3:"))
  expect status[..2] == ["git in /w/1: running, no answer yet", "git in /w/10: waiting, fresh"]
  expect places.shown(numbered(3), 4s) is none and places.start(numbered(3), 4s)
}

test "a new directory is marked, and not remembered, while all 32 have a run under way" {
  var places = full_and_running()
  expect places.entry("git", numbered(33), 1s, Label("?"))?.importance == 0
  expect places.shown(numbered(33), 1s) == "git?" and places.shown(none, 1s) is none
  expect places == full_and_running()

  places.answer(7, 2s)
  expect places.shown(numbered(33), 3s) is none and places.start(numbered(33), 3s)
}

test "status is sorted by each path's spelling" {
  var places = Places(pace, is_per_directory: true)
  for word in ["/a/b", "/a%20b", "/a!", "/%FF", "/a"] {
    _ = places.view(Directory.from_spelling(word), 0s)
  }

  expect places.status("git", 0s).lines().map(line => copy line.cut(':').0)
    == ["git in /%FF", "git in /a", "git in /a!", "git in /a%20b", "git in /a/b"]
}

// Four directories that are remembered at first, and four that aren't, so that steps often meet.
type Number = Int where 29 <= it <= 36
type Step = view(Number) | poke(Number?) | start(Number) | finish(Number)

// What the ticket says of one directory.
data Remembered {
  number: Int,
  is_due: Bool = false,
  is_running: Bool = true,
  has_answer: Bool = false,
}

test "a per-directory item agrees with a plain list, kept in order of viewing" (steps: List<Step>) {
  var places = full_and_running(), now = 1s
  var model = List.filled_by(32, at => Remembered { number: at + 1 })
  for step in steps {
    now += 1us
    match step {
      :view(number) => {
        shown = places.shown(numbered(number), now)
        if model.find_where(known => known.number == number) is some(at) {
          expect shown == if model[at].has_answer { "branch {number}" } else { none }
          viewed = model.remove(at)
          model.push(viewed)
        } else if model.find_where(known => not known.is_running) is some(at) {
          expect shown is none
          _ = model.remove(at)
          model.push(Remembered { number, is_due: true, is_running: false })
        } else {
          expect shown == "git?"
        }
      }
      :poke(number) => {
        places.poke(number.map(given => numbered(given)), now)
        for edit known in model {
          if number is none or number == known.number { known.is_due = true }
        }
      }
      :start(number) => {
        ready = model.find_where(
          known => known.number == number and known.is_due and not known.is_running
        )
        expect places.start(numbered(number), now) == (ready is not none)
        if ready is some(at) { (model[at].is_due, model[at].is_running) = (false, true) }
      }
      :finish(number) => if model.find_where(known => known.number == number and known.is_running)
          is some(at) {
        places.answer(number, now)
        (model[at].is_running, model[at].has_answer) = (false, true)
      }
    }
  }

  expect places.slots.size == model.size
  expect model.all(known => places.slots.any(place => place.directory == numbered(known.number)))
}
