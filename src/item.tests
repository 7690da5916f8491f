import ./answer

const pace = Pace { interval: forever, timeout: 1m, grace: 2s, idle_after: 1m }

fn numbered(number: Int) -> Directory { Directory("/w/{number}") }

// Views the directory, and returns what its line shows.
fn Item.shown(edit self, asked: Directory?, now: Uptime) -> Text? {
  entry = @entry("git", asked, now, Label("?"))
  _ = @view(asked, now)
  entry?.long.text()
}

// Views /w/1 to /w/32, a millisecond apart, and starts a run in each.
fn full_and_running() -> Item {
  var item = Item(pace, is_per_directory: true)
  for number in 1..=32 {
    expect item.shown(numbered(number), 1ms * number) is none
    expect item.start(numbered(number), 1ms * number)
  }

  item
}

fn Item.answer(edit self, number: Int, now: Uptime) {
  @finish(numbered(number), :answered(answer.parse("branch {number}")), now)
}

test "an ordinary item has one place, whatever directory is asked for" {
  var item = Item(pace, is_per_directory: false)
  expect item.shown(numbered(1), 0s) is none
  expect not item.start(numbered(1), 0s) and item.start(none, 0s)
  item.finish(none, :answered(answer.parse("14:05")), 0s)
  expect item.shown(each(none, numbered(2)), 1s) == "14:05"
  expect item.status("clock", 1s) == "clock: waiting, fresh"
}

test "neither a poke nor a view with no directory adds one" {
  var item = Item(pace, is_per_directory: true)
  item.poke(each(none, numbered(1)), 0s)
  expect item.shown(none, 0s) is none and not item.start(none, 0s)
  expect item.status("git", 0s) == "git: not viewed, no answer yet"
}

test "the directory that's forgotten was viewed longest ago, of those with no run under way" {
  var item = full_and_running()
  for number in 2..=32 { item.answer(number, 1s) }
  expect item.shown(numbered(2), 2s) == "branch 2"
  expect item.view(numbered(33), 3s)

  status = item.status("git", 3s).lines().map(line => copy line)
  expect status.size == 32 and not status.any(line => line.starts_with("git in /w/3:"))
  expect status[..2] == ["git in /w/1: running, no answer yet", "git in /w/10: waiting, fresh"]
  expect item.shown(numbered(3), 4s) is none and item.start(numbered(3), 4s)
}

test "a new directory is marked, and not remembered, while all 32 have a run under way" {
  var item = full_and_running()
  expect item.entry("git", numbered(33), 1s, Label("?"))?.importance == 0
  expect item.shown(numbered(33), 1s) == "git?" and item.shown(none, 1s) is none
  expect item == full_and_running()

  item.answer(7, 2s)
  expect item.shown(numbered(33), 3s) is none and item.start(numbered(33), 3s)
}

test "status is sorted by each path's spelling" {
  var item = Item(pace, is_per_directory: true)
  for word in ["/a/b", "/a%20b", "/a!", "/%FF", "/a"] {
    _ = item.view(Directory.from_spelling(word), 0s)
  }

  expect item.status("git", 0s).lines().map(line => copy line.cut(':').0)
    == ["git in /%FF", "git in /a", "git in /a!", "git in /a%20b", "git in /a/b"]
}

// Four directories that are remembered at first, and four that aren't, so that steps often meet.
type Number = Int where 29 <= it <= 36
type Step = view(Number) | poke(Number?) | start(Number) | finish(Number)

// What the model knows of one directory.
data Remembered {
  number: Int,
  is_due: Bool = false,
  is_running: Bool = true,
  has_answer: Bool = false,
}

test "a per-directory item agrees with a plain list, kept in order of viewing" (steps: List<Step>) {
  var item = full_and_running(), now = 1s
  var model = List.filled_by(32, at => Remembered { number: at + 1 })
  for step in steps {
    now += 1us
    match step {
      :view(number) => {
        shown = item.shown(numbered(number), now)
        if model.find_where(known => known.number == number) is some(at) {
          expect shown == if model[at].has_answer { "branch {number}" } else { none }
          viewed = model.remove(at)
          model.push(viewed)
        } else if model.find_where(known => not known.is_running) is some(at) {
          expect shown is none
          _ = model.remove(at)
          model.push(Remembered { number, is_due: true, is_running: false })
        } else {
          expect shown == "git?"
        }
      }
      :poke(number) => {
        item.poke(number.map(given => numbered(given)), now)
        for edit known in model {
          if number is none or number == known.number { known.is_due = true }
        }
      }
      :start(number) => {
        ready = model.find_where(
          known => known.number == number and known.is_due and not known.is_running
        )
        expect item.start(numbered(number), now) == (ready is not none)
        if ready is some(at) { (model[at].is_due, model[at].is_running) = (false, true) }
      }
      :finish(number) => if model.find_where(known => known.number == number and known.is_running)
          is some(at) {
        item.answer(number, now)
        (model[at].is_running, model[at].has_answer) = (false, true)
      }
    }
  }

  expect item.places.size == model.size
  expect model.all(known => item.places.any(place => place.directory == numbered(known.number)))
}
