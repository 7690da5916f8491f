// A job is an item's command in one place: when it runs there, and whether its answer is old. An
// ordinary item has one job, and a per-directory item has one for each directory.
import ./answer { Answer }
import ./boot_clock { Uptime }
import ./label { Label }
import ./layout { Entry }

// How soon to try again when a command couldn't even be started.
const retry_delay = 1s

pub data Pace {
  interval: Duration,    // from one start to the next, or forever if it only runs when poked
  timeout: Duration,     // how long a run may take
  grace: Duration,       // how late a new answer may be before the last one counts as old
  idle_after: Duration,  // how long a view keeps the command running
}

// How a run ended.
pub type Outcome = answered(Answer) | failed(Text) | not_started(Text)

pub type Job {
  pub readonly pace: Pace,
  pub readonly is_running: Bool = false,
  pub readonly started_at: Uptime = 0s,
  pub readonly due_at: Uptime = 0s,
  pub readonly viewed_at: Uptime? = none,
  // The first poke since the latest start. The run that's under way may have missed its cause.
  pub readonly poked_at: Uptime? = none,
  pub readonly answer: Answer? = none,
  pub readonly answered_at: Uptime? = none,
  // When a new answer should have replaced this one.
  pub readonly expires_at: Uptime = forever,
  // Why the latest run gave no answer.
  pub readonly problem: Text? = none,
}
  claim (@answer is none) == (@answered_at is none)
  claim if @answered_at is some(time) { @expires_at <= time + @pace.interval }
  // No poke is forgotten until a run has started after it.
  claim if @poked_at is some(time) { @due_at <= time and @expires_at <= time }
  // Only the end of a run changes the answer or the problem, takes the mark off, or lets another
  // run start.
  claim every method except [finish] {
    @answer == old @answer and @problem == old @problem and (@is_running or not old @is_running)
  }
  claim every method except [finish] {
    every time: Uptime { @is_old(time) or not (old self).is_old(time) }
  }
  // Only a poke or a run's end brings the mark on sooner.
  claim every method except [poke, finish] {
    every time: Uptime { (old self).is_old(time) or not @is_old(time) }
  }
  // Only a view keeps a command running.
  claim every method except [view] { @viewed_at == old @viewed_at }
  claim every method { @pace == old @pace }

// It has the same answer and problem as before, and is still old or running if it was.
pub spec fn Job.is_no_fresher_than(self, was: Job) -> Bool {
  @answer == was.answer
    and @problem == was.problem
    and (@is_running or not was.is_running)
    and every time: Uptime { @is_old(time) or not was.is_old(time) }
}

fn no_later_than(time: Uptime, limit: Uptime?) -> Uptime { min(time, limit else time) }

pub fn Job.new(pace: Pace) -> Job {
  claim result.pace == pace and result.viewed_at is none and result.answer is none

  // It's waiting only for its first view.
  claim not result.is_running and result.due_at == 0s and result.problem is none

  Job { pace }
}

pub spec fn Job.is_after_view(self, was: Job, now: Uptime) -> Bool {
  self == Job { ..was, viewed_at: now }
}

pub fn Job.view(edit self, now: Uptime) {
  claim @is_after_view(old self, now)

  @viewed_at = now
}

pub fn Job.is_viewed(self, now: Uptime) -> Bool {
  @viewed_at is some(time) and now <= time + @pace.idle_after
}

pub fn Job.poke(edit self, now: Uptime) {
  claim @poked_at is some(time) and time <= now
  claim @is_running == old @is_running and @viewed_at == old @viewed_at

  @poked_at = no_later_than(now, @poked_at)
  @due_at = min(@due_at, now)
  @expires_at = min(@expires_at, now)
}

pub fn Job.is_ready(self, now: Uptime) -> Bool {
  claim result
    == (not @is_running
      and now >= @due_at
      and @viewed_at is some(time)
      and now <= time + @pace.idle_after)

  not @is_running and @is_viewed(now) and now >= @due_at
}

// Returns true if the caller should now run the command, and then call `finish`.
pub fn Job.start(edit self, now: Uptime) -> Bool {
  claim result == (old self).is_ready(now)
  claim if result { not old @is_running and @is_running } else { self == old self }
  claim if result { @started_at == now and @due_at == now + @pace.interval }

  if not @is_ready(now) { return false }
  @is_running = true
  @started_at = now
  @due_at = now + @pace.interval
  @poked_at = none
  true
}

pub fn Job.finish(edit self, take outcome: Outcome, ended_at: Uptime) {
  claim not @is_running and @poked_at == old @poked_at
  claim if old outcome is :answered(answer) {
    @answer == answer
      and @answered_at == min(ended_at, old @started_at + @pace.timeout)
      and @problem is none
  } else {
    @answer == old @answer and @answered_at == old @answered_at and @problem is not none
  }

  // A new answer is unmarked for just its interval and grace, unless a poke came during the run.
  claim if old outcome is :answered(_) and @poked_at is none and @answered_at is some(answered) {
    every time: Uptime {
      @is_old(time) == (time > answered + @pace.interval + @pace.grace)
    }
  }

  @is_running = false
  match take outcome {
    :answered(answer) => {
      // A run can only outlast its timeout if the machine was suspended, which that timer doesn't
      // count. What it says may be from before then.
      answered_at = min(ended_at, @started_at + @pace.timeout)
      @answer = answer
      @answered_at = answered_at
      @expires_at = no_later_than(answered_at + @pace.interval, @poked_at)
      @problem = none
    }
    :failed(problem) => @problem = problem
    :not_started(problem) => {
      @problem = problem
      @due_at = no_later_than(ended_at + retry_delay, @poked_at)
    }
  }
}

pub fn Job.is_old(self, now: Uptime) -> Bool {
  // An answer never passes for fresh after a failure, or once its interval or a poke is overdue.
  claim if @problem is not none { result }
  claim if @answered_at is some(time) and now > time + @pace.interval + @pace.grace { result }
  claim if @poked_at is some(time) and now > time + @pace.grace { result }

  @problem is not none or now > @expires_at + @pace.grace
}

// It has nothing to say if its answer is blank and fresh, or if no run has ended yet.
pub spec fn Job.is_left_out(self, now: Uptime) -> Bool {
  match @answer {
    some(:text(_)) => false
    some(:blank(_)) => not @is_old(now)
    none => @problem is none
  }
}

// The entry is this job's text, with the mark after each form if it's old and only then. If it has
// no text, both forms are the item's name and the mark.
pub spec fn Job.appears_as(self, entry: Entry, name: Str, now: Uptime, old_mark: Label) -> Bool {
  match @answer {
    some(:text(said)) if not @is_old(now) => entry == said
    some(:text(said)) => entry.long.chars == said.long.chars + old_mark.chars
      and entry.short.chars == said.short.chars + old_mark.chars
      and entry.importance == said.importance
    else => entry.long.chars == Label(name).chars + old_mark.chars
      and entry.short == entry.long
      and entry.importance == if @answer is some(:blank(given)) { given } else { 0 }
  }
}

spec fn is_marked(form: Label, mark: Label) -> Bool {
  start = form.chars.size - mark.chars.size
  start >= 0 and form.chars[start..] == mark.chars
}

// Returns the entry for the line. If it's old but has no text to mark, the item's name stands in.
pub fn Job.entry(self, name: Str, now: Uptime, old_mark: Label) -> Entry? {
  claim (result is none) == @is_left_out(now)
  claim if result is some(entry) { @appears_as(entry, name, now, old_mark) }

  // Whatever it last said, a broken or overdue job never looks as if all is well.
  claim if @problem is not none or (@answered_at is not none and @is_old(now)) {
    result is some(entry) and is_marked(entry.long, old_mark) and is_marked(entry.short, old_mark)
  }

  match @answer {
    some(:text(said)) => if @is_old(now) { marked(said, old_mark) } else { said }
    some(:blank(importance)) if @is_old(now) => marked_name(name, importance, old_mark)
    none if @problem is not none => marked_name(name, 0, old_mark)
    else => none
  }
}

pub fn marked_name(name: Str, importance: Int, old_mark: Label) -> Entry {
  form = Label(name)
  marked(Entry { long: form, short: form, importance }, old_mark)
}

fn marked(take entry: Entry, old_mark: Label) -> Entry {
  Entry { long, short, importance } = take entry
  Entry { long: long.followed_by(old_mark), short: short.followed_by(old_mark), importance }
}

// Says what the job is doing, for someone who wonders why it's marked or missing.
pub fn Job.status(self, now: Uptime) -> Text {
  activity = if @is_running {
    "running"
  } else if @is_viewed(now) {
    "waiting"
  } else {
    "not viewed"
  }

  if @problem is some(problem) { return "{activity}, failed: {problem}" }
  if @answered_at is none { return "{activity}, no answer yet" }
  if @is_old(now) { return "{activity}, old" }
  if @answer is some(:blank(_)) { "{activity}, nothing to show" } else { "{activity}, fresh" }
}
