// One item of the line, and the places where it answers. An ordinary item has a single place, which
// serves every request. A per-directory item has one for each directory that it remembers.
import ./boot_clock { Uptime }
import ./directory { Directory }
import ./job { Job, Outcome, Pace }
import ./label { Label }
import ./layout { Entry }

const max_directories = 32

// An ordinary item's place has no directory.
pub data Place { directory: Directory?, job: Job }

pub type Item {
  pub readonly pace: Pace,
  pub readonly is_per_directory: Bool,
  // A slot is a position in this list. A place stays in its slot until it's forgotten, since each
  // slot has a task that runs it.
  pub readonly places: List<Place>,
}
  claim if @is_per_directory { @places.size <= 32 } else { @places.size == 1 }
  claim every place in @places { (place.directory is not none) == @is_per_directory }
  claim every a in 0..@places.size, b in 0..a { @places[a].directory != @places[b].directory }
  claim every method except [finish] { @is_no_fresher_than(old self) }
  claim every method {
    @pace == old @pace and @is_per_directory == old @is_per_directory
  }

pub fn Item.new(pace: Pace, is_per_directory: Bool) -> Item {
  claim result.pace == pace and result.is_per_directory == is_per_directory
  claim result.places
    == if is_per_directory { [] } else { [Place { directory: none, job: Job(pace) }] }

  places: List<Place> = if is_per_directory {
    []
  } else {
    [Place { directory: none, job: Job(pace) }]
  }

  Item { pace, is_per_directory, places }
}

// How many places an item may have.
pub fn slot_count(is_per_directory: Bool) -> Size {
  if is_per_directory { max_directories } else { 1 }
}

// Whether this is the place that a request for this directory, or for none, is about.
pub fn Place.serves(self, asked: Directory?) -> Bool { @directory is none or @directory == asked }

fn Item.slot_serving(self, asked: Directory?) -> Size? {
  @places.find_where(place => place.serves(asked))
}

// Whether there's no room for another directory, even by forgetting one.
pub fn Item.is_busy(self) -> Bool {
  claim result == (@places.size == 32 and every place in @places { place.job.is_running })

  @places.size == max_directories and @places.all(place => place.job.is_running)
}

// The slot that was viewed longest ago, of those with no run under way.
fn Item.slot_to_forget(self) -> Size? {
  claim (result is none) == @places.all(place => place.job.is_running)
  claim if result is some(at) { @may_forget(at) }

  var oldest: Size? = none
  for at, place in @places {
    if place.job.is_running { continue }
    if oldest is some(other) and @places[other].viewed_at() <= place.viewed_at() { continue }
    oldest = at
  }

  oldest
}

fn Place.viewed_at(self) -> Uptime { @job.viewed_at else 0s }

// Returns true if that made it forget another directory.
pub fn Item.view(edit self, asked: Directory?, now: Uptime) -> Bool {
  claim @is_after_view(old self, asked, now)

  // It keeps no other directory's command running, and loses track of no run.
  claim every place in @places {
    not @is_per_directory or place.directory == asked or (old @places).has(place)
  }

  claim every at, was in old @places {
    if was.job.is_running {
      @places[at].directory == was.directory and @places[at].job.is_running
    }
  }

  if @slot_serving(asked) is some(at) {
    @places[at].job.view(now)
    return false
  }

  if asked is none { return false }
  var place = Place { directory: asked, job: Job(@pace) }
  place.job.view(now)
  if @places.size < max_directories {
    @places.push(place)
    return false
  }

  at = @slot_to_forget() else return false
  @places[at] = place
  true
}

// Returns the item as it should appear on a line for this directory.
pub fn Item.entry(self, name: Str, asked: Directory?, now: Uptime, old_mark: Label) -> Entry? {
  claim (result is none) == @is_left_out(asked, now)
  claim if result is some(entry) { @appears_as(entry, name, asked, now, old_mark) }

  // It's never another directory's answer, and it's nothing at all if the request has no directory.
  claim if @is_per_directory and result is some(entry) {
    asked is not none
      and (entry == job.marked_name(name, 0, old_mark) or any place in @places {
        place.directory == asked and place.job.appears_as(entry, name, now, old_mark)
      })
  }

  // An ordinary item ignores the directory.
  claim if not @is_per_directory { result == @places[0].job.entry(name, now, old_mark) }

  if @slot_serving(asked) is some(at) { return @places[at].job.entry(name, now, old_mark) }
  if asked is not none and @is_busy() { job.marked_name(name, 0, old_mark) } else { none }
}

// With no directory, it pokes them all.
pub fn Item.poke(edit self, asked: Directory?, now: Uptime) {
  claim @has_views_of(old self) and @is_poked(asked, now)
  claim every at, was in old @places { asked is none or was.serves(asked) or @places[at] == was }

  for edit place in @places {
    if asked is none or place.serves(asked) { place.job.poke(now) }
  }
}

fn Item.slot_of(self, directory: Directory?) -> Size? {
  @places.find_where(place => place.directory == directory)
}

// Returns true if the caller should now run the command in this directory, and then call `finish`.
pub fn Item.start(edit self, directory: Directory?, now: Uptime) -> Bool {
  claim result == (old self).is_ready_in(directory, now)
  claim if result { @has_started(directory, now) }
  claim @changes_only(old self, directory)

  at = @slot_of(directory) else return false
  @places[at].job.start(now)
}

pub fn Item.finish(edit self, directory: Directory?, take outcome: Outcome, ended_at: Uptime) {
  claim @has_finished(directory, old outcome, ended_at)
  claim @changes_only(old self, directory)

  at = @slot_of(directory) else panic("a directory isn't forgotten while it has a run under way")
  @places[at].job.finish(outcome, ended_at)
}

// Has a line for each place.
pub fn Item.status(self, name: Str, now: Uptime) -> Text {
  if @places.is_empty() { return "{name}: {Job(@pace).status(now)}" }

  @places
    .map(place => (place.title(name), place.job.status(now)))
    .sorted()
    .map(((title, status)) => "{title}: {status}")
    .join("\n")
}

fn Place.title(self, name: Str) -> Text {
  if @directory is some(directory) { "{name} in {directory.spelling()}" } else { name }
}

// It has nothing to say if its place has nothing. With no place, it has nothing unless the request
// has a directory that there's no room for.
pub spec fn Item.is_left_out(self, asked: Directory?, now: Uptime) -> Bool {
  if @places.any(place => place.serves(asked)) {
    every place in @places {
      if place.serves(asked) { place.job.is_left_out(now) }
    }
  } else {
    asked is none or not @is_busy()
  }
}

// The entry comes from the place for this directory. With no place, it's the name and the mark.
pub spec fn Item.appears_as(
  self,
  entry: Entry,
  name: Str,
  asked: Directory?,
  now: Uptime,
  old_mark: Label,
) -> Bool {
  if @places.any(place => place.serves(asked)) {
    every place in @places {
      if place.serves(asked) { place.job.appears_as(entry, name, now, old_mark) }
    }
  } else {
    entry.long.chars == Label(name).chars + old_mark.chars
      and entry.short == entry.long
      and entry.importance == 0
  }
}

spec fn Item.may_forget(self, at: Int) -> Bool {
  0 <= at < @places.size and not @places[at].job.is_running and every other in @places {
    other.job.is_running or (@places[at].job.viewed_at else 0s) <= (other.job.viewed_at else 0s)
  }
}

// Only the place for this directory was viewed. If it's new, it starts afresh, and takes a free
// slot or else one that may be forgotten.
pub spec fn Item.is_after_view(self, was: Item, asked: Directory?, now: Uptime) -> Bool {
  is_known = was.places.any(place => place.serves(asked))
  is_added = not is_known and asked is not none and not was.is_busy()
  @places.size == min(was.places.size + (if is_added { 1 } else { 0 }), 32)
    and @places.any(place => place.serves(asked)) == (is_known or is_added)
    and every at, place in @places {
      if not place.serves(asked) {
        at < was.places.size and place == was.places[at]
      } else if is_known {
        place.directory == was.places[at].directory
          and place.job.is_after_view(was.places[at].job, now)
      } else {
        place.job.is_after_view(Job(was.pace), now)
          and if was.places.size < 32 { at == was.places.size } else { was.may_forget(at) }
      }
    }
}

// No answer has become fresher or moved to another directory, and no run has been lost track of.
pub spec fn Item.is_no_fresher_than(self, was: Item) -> Bool {
  @places.size >= was.places.size and every at, place in @places {
    if at < was.places.size and place.directory == was.places[at].directory {
      place.job.is_no_fresher_than(was.places[at].job)
    } else {
      place.directory is not none
        and place.job.answer is none
        and (at >= was.places.size or (was.is_per_directory and not was.places[at].job.is_running))
    }
  }
}

// It remembers the same directories, and each was last viewed at the same time.
pub spec fn Item.has_views_of(self, was: Item) -> Bool {
  @places.size == was.places.size and every at, place in @places {
    place.directory == was.places[at].directory
      and place.job.viewed_at == was.places[at].job.viewed_at
  }
}

pub spec fn Item.changes_only(self, was: Item, directory: Directory?) -> Bool {
  @has_views_of(was)
    and every at, place in @places { place.directory == directory or place == was.places[at] }
}

pub spec fn Item.is_poked(self, asked: Directory?, now: Uptime) -> Bool {
  every place in @places {
    if asked is none or place.serves(asked) { place.job.poked_at is some(time) and time <= now }
  }
}

pub spec fn Item.is_ready_in(self, directory: Directory?, now: Uptime) -> Bool {
  @places.any(place => place.directory == directory and place.job.is_ready(now))
}

pub spec fn Item.has_started(self, directory: Directory?, now: Uptime) -> Bool {
  @places.any(
    place => place.directory == directory and place.job.is_running and place.job.started_at == now
  )
}

pub spec fn Item.has_finished(
  self,
  directory: Directory?,
  outcome: Outcome,
  ended_at: Uptime,
) -> Bool {
  any place in @places {
    place.directory == directory and not place.job.is_running and match outcome {
      :answered(answer) =>
        place.job.answer == answer and place.job.answered_at is some(time) and time <= ended_at
      else => place.job.is_old(ended_at) and not place.job.is_left_out(ended_at)
    }
  }
}
