// The places where one item answers. An ordinary item has a single place, which serves every
// request. A per-directory item has one for each directory that it remembers.
import ./boot_clock { Uptime }
import ./directory { Directory }
import ./job { Job, Outcome, Pace }
import ./label { Label }
import ./layout { Entry }

const max_directories = 32

// An ordinary item's place has no directory.
pub data Place { directory: Directory?, job: Job }

pub type Places {
  pub readonly pace: Pace,
  pub readonly is_per_directory: Bool,
  // A place stays in its slot until it's forgotten, since each slot has a task that runs it.
  pub readonly slots: List<Place>,
}
  claim if @is_per_directory { @slots.size <= 32 } else { @slots.size == 1 }
  claim every place in @slots { (place.directory is not none) == @is_per_directory }
  claim every a in 0..@slots.size, b in 0..a { @slots[a].directory != @slots[b].directory }
  claim every method except [finish] { @is_no_fresher_than(old self) }
  claim every method {
    @pace == old @pace and @is_per_directory == old @is_per_directory
  }

pub fn Places.new(pace: Pace, is_per_directory: Bool) -> Places {
  claim result.pace == pace and result.is_per_directory == is_per_directory
  claim result.slots
    == if is_per_directory { [] } else { [Place { directory: none, job: Job(pace) }] }

  slots: List<Place> = if is_per_directory {
    []
  } else {
    [Place { directory: none, job: Job(pace) }]
  }

  Places { pace, is_per_directory, slots }
}

// How many places an item may have.
pub fn slot_count(is_per_directory: Bool) -> Size {
  if is_per_directory { max_directories } else { 1 }
}

// Whether this is the place that a request for this directory, or for none, is about.
pub fn Place.serves(self, asked: Directory?) -> Bool { @directory is none or @directory == asked }

fn Places.slot_serving(self, asked: Directory?) -> Size? {
  @slots.find_where(place => place.serves(asked))
}

// Whether there's no room for another directory, even by forgetting one.
pub fn Places.is_busy(self) -> Bool {
  claim result == (@slots.size == 32 and every place in @slots { place.job.is_running })

  @slots.size == max_directories and @slots.all(place => place.job.is_running)
}

// The slot that was viewed longest ago, of those with no run under way.
fn Places.slot_to_forget(self) -> Size? {
  claim (result is none) == @slots.all(place => place.job.is_running)
  claim if result is some(at) { @may_forget(at) }

  var oldest: Size? = none
  for at, place in @slots {
    if place.job.is_running { continue }
    if oldest is some(other) and @slots[other].viewed_at() <= place.viewed_at() { continue }
    oldest = at
  }

  oldest
}

fn Place.viewed_at(self) -> Uptime { @job.viewed_at else 0s }

// Returns true if that made it forget another directory.
pub fn Places.view(edit self, asked: Directory?, now: Uptime) -> Bool {
  claim @is_after_view(old self, asked, now)

  // It keeps no other directory's command running, and loses track of no run.
  claim every place in @slots {
    not @is_per_directory or place.directory == asked or (old @slots).has(place)
  }

  claim every at, was in old @slots {
    if was.job.is_running {
      @slots[at].directory == was.directory and @slots[at].job.is_running
    }
  }

  if @slot_serving(asked) is some(at) {
    @slots[at].job.view(now)
    return false
  }

  if asked is none { return false }
  var place = Place { directory: asked, job: Job(@pace) }
  place.job.view(now)
  if @slots.size < max_directories {
    @slots.push(place)
    return false
  }

  at = @slot_to_forget() else return false
  @slots[at] = place
  true
}

// Returns the item as it should appear on a line for this directory.
pub fn Places.entry(self, name: Str, asked: Directory?, now: Uptime, old_mark: Label) -> Entry? {
  claim (result is none) == @is_left_out(asked, now)
  claim if result is some(entry) { @appears_as(entry, name, asked, now, old_mark) }

  // It's never another directory's answer, and it's nothing at all if the request has no directory.
  claim if @is_per_directory and result is some(entry) {
    asked is not none
      and (entry == job.marked_name(name, 0, old_mark) or any place in @slots {
        place.directory == asked and place.job.appears_as(entry, name, now, old_mark)
      })
  }

  // An ordinary item ignores the directory.
  claim if not @is_per_directory { result == @slots[0].job.entry(name, now, old_mark) }

  if @slot_serving(asked) is some(at) { return @slots[at].job.entry(name, now, old_mark) }
  if asked is not none and @is_busy() { job.marked_name(name, 0, old_mark) } else { none }
}

// With no directory, it pokes them all.
pub fn Places.poke(edit self, asked: Directory?, now: Uptime) {
  claim @has_views_of(old self) and @is_poked(asked, now)
  claim every at, was in old @slots { asked is none or was.serves(asked) or @slots[at] == was }

  for edit place in @slots {
    if asked is none or place.serves(asked) { place.job.poke(now) }
  }
}

fn Places.slot_of(self, directory: Directory?) -> Size? {
  @slots.find_where(place => place.directory == directory)
}

// Returns true if the caller should now run the command in this directory, and then call `finish`.
pub fn Places.start(edit self, directory: Directory?, now: Uptime) -> Bool {
  claim result == (old self).is_ready_in(directory, now)
  claim if result { @has_started(directory, now) }
  claim @changes_only(old self, directory)

  at = @slot_of(directory) else return false
  @slots[at].job.start(now)
}

pub fn Places.finish(edit self, directory: Directory?, take outcome: Outcome, ended_at: Uptime) {
  claim @has_finished(directory, old outcome, ended_at)
  claim @changes_only(old self, directory)

  at = @slot_of(directory) else panic("a directory isn't forgotten while it has a run under way")
  @slots[at].job.finish(outcome, ended_at)
}

// Has a line for each place.
pub fn Places.status(self, name: Str, now: Uptime) -> Text {
  if @slots.is_empty() { return "{name}: {Job(@pace).status(now)}" }

  @slots
    .map(place => (place.title(name), place.job.status(now)))
    .sorted()
    .map(((title, status)) => "{title}: {status}")
    .join("\n")
}

fn Place.title(self, name: Str) -> Text {
  if @directory is some(directory) { "{name} in {directory.spelling()}" } else { name }
}

// It has nothing to say if its place has nothing. With no place, it has nothing unless the request
// has a directory that there's no room for.
pub spec fn Places.is_left_out(self, asked: Directory?, now: Uptime) -> Bool {
  if @slots.any(place => place.serves(asked)) {
    every place in @slots {
      if place.serves(asked) { place.job.is_left_out(now) }
    }
  } else {
    asked is none or not @is_busy()
  }
}

// The entry comes from the place for this directory. With no place, it's the name and the mark.
pub spec fn Places.appears_as(
  self,
  entry: Entry,
  name: Str,
  asked: Directory?,
  now: Uptime,
  old_mark: Label,
) -> Bool {
  if @slots.any(place => place.serves(asked)) {
    every place in @slots {
      if place.serves(asked) { place.job.appears_as(entry, name, now, old_mark) }
    }
  } else {
    entry.long.chars == Label(name).chars + old_mark.chars
      and entry.short == entry.long
      and entry.importance == 0
  }
}

spec fn Places.may_forget(self, at: Int) -> Bool {
  0 <= at < @slots.size and not @slots[at].job.is_running and every other in @slots {
    other.job.is_running or (@slots[at].job.viewed_at else 0s) <= (other.job.viewed_at else 0s)
  }
}

// Only the place for this directory was viewed. If it's new, it starts afresh, and takes a free
// slot or else one that may be forgotten.
pub spec fn Places.is_after_view(self, was: Places, asked: Directory?, now: Uptime) -> Bool {
  is_known = was.slots.any(place => place.serves(asked))
  is_added = not is_known and asked is not none and not was.is_busy()
  @slots.size == min(was.slots.size + (if is_added { 1 } else { 0 }), 32)
    and @slots.any(place => place.serves(asked)) == (is_known or is_added)
    and every at, place in @slots {
      if not place.serves(asked) {
        at < was.slots.size and place == was.slots[at]
      } else if is_known {
        place.directory == was.slots[at].directory
          and place.job.is_after_view(was.slots[at].job, now)
      } else {
        place.job.is_after_view(Job(was.pace), now)
          and if was.slots.size < 32 { at == was.slots.size } else { was.may_forget(at) }
      }
    }
}

// No answer has become fresher or moved to another directory, and no run has been lost track of.
pub spec fn Places.is_no_fresher_than(self, was: Places) -> Bool {
  @slots.size >= was.slots.size and every at, place in @slots {
    if at < was.slots.size and place.directory == was.slots[at].directory {
      place.job.is_no_fresher_than(was.slots[at].job)
    } else {
      place.directory is not none
        and place.job.answer is none
        and (at >= was.slots.size or (was.is_per_directory and not was.slots[at].job.is_running))
    }
  }
}

// It remembers the same directories, and each was last viewed at the same time.
pub spec fn Places.has_views_of(self, was: Places) -> Bool {
  @slots.size == was.slots.size and every at, place in @slots {
    place.directory == was.slots[at].directory
      and place.job.viewed_at == was.slots[at].job.viewed_at
  }
}

pub spec fn Places.changes_only(self, was: Places, directory: Directory?) -> Bool {
  @has_views_of(was)
    and every at, place in @slots { place.directory == directory or place == was.slots[at] }
}

pub spec fn Places.is_poked(self, asked: Directory?, now: Uptime) -> Bool {
  every place in @slots {
    if asked is none or place.serves(asked) { place.job.poked_at is some(time) and time <= now }
  }
}

pub spec fn Places.is_ready_in(self, directory: Directory?, now: Uptime) -> Bool {
  @slots.any(place => place.directory == directory and place.job.is_ready(now))
}

pub spec fn Places.has_started(self, directory: Directory?, now: Uptime) -> Bool {
  @slots.any(
    place => place.directory == directory and place.job.is_running and place.job.started_at == now
  )
}

pub spec fn Places.has_finished(
  self,
  directory: Directory?,
  outcome: Outcome,
  ended_at: Uptime,
) -> Bool {
  any place in @slots {
    place.directory == directory and not place.job.is_running and match outcome {
      :answered(answer) =>
        place.job.answer == answer and place.job.answered_at is some(time) and time <= ended_at
      else => place.job.is_old(ended_at) and not place.job.is_left_out(ended_at)
    }
  }
}
