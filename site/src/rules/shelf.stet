// The designs that have been saved, and the best tally of each.
import json { Json }
import unicode
import ./course { Course, SoundCourse }
import ./show { Design, Show, Title, built_in_shows }

pub const most_designs = 12

pub data Entry { title: Title, course: SoundCourse, best: Int? = none }
pub Entry is Json

// The entries are by their designs' ids, in the order that they were first saved.
pub type Shelf { pub readonly entries: Map<Text, Entry> = Map() }
  claim @entries.size <= 12
  // allow(slow-guard): the claim above keeps them to twelve.
  claim every id, entry in @entries {
    every other_id, other in @entries { id == other_id or not are_alike(entry.title, other.title) }
  }
  claim every _, entry in @entries { not is_built_in(entry.title) }
  // A best only comes from a parade, and never outlasts the course that it was won on.
  claim every method except [record] {
    every id, entry in @entries {
      entry.best is none
        or (old @entries.get(id) is some(was)
          and was.course == entry.course
          and was.best == entry.best)
    }
  }

pub Shelf is Json

pub type Refusal =
  | unsound
  | blank_title
  | long_title
  | title_taken(by: Text)
  | full
  | would_clear(Entry)

// How a design differs from the one that the caller had in mind.
pub type Mismatch = changed | deleted

pub fn Shelf.new() -> Shelf { Shelf {} }

data Unchecked { entries: Map<Text, json.RawJson> = Map() }
Unchecked is Json

// Each design is read by itself, so that one that breaks the rules doesn't take the others with it.
pub fn read(text: Str) -> Shelf? {
  var entries = Map<Text, Entry>()
  for id, raw in (try json.try_decode<Unchecked>(text)).entries {
    entry = raw.decode<Entry>() catch _ { continue }
    if entries.size < most_designs and namesake(entries, id, entry.title) is none {
      entries[id] = entry
    }
  }

  Shelf { entries }
}

// This isn't part of Title, since a design that's already saved with such a title has to stay.
fn is_invisible(title: Str) -> Bool {
  title.chars.all(c => c.is_space() or unicode.is_default_ignorable(c))
}

fn are_alike(title: Str, other: Str) -> Bool { unicode.name_key(title) == unicode.name_key(other) }

spec fn is_built_in(title: Str) -> Bool {
  are_alike(title, "Matinee") or are_alike(title, "Duet") or are_alike(title, "Gala")
}

// The title of any other show that differs from this one's only in case.
fn namesake(entries: Map<Text, Entry>, id: Str, title: Str) -> Text? {
  claim if result is none {
    every other_id, other in entries {
      other_id == id or not (are_alike(title, other.title) or are_alike(other.title, title))
    }
  }

  claim if result is none { not is_built_in(title) }

  for show in built_in_shows {
    if are_alike(title, show.title()) { return show.title() }
  }

  for other_id, other in entries {
    if other_id != id and are_alike(title, other.title) { return other.title }
  }

  none
}

pub fn Shelf.designs(self) -> List<Design> {
  @entries.map((id, entry) => Design { id, title: entry.title, course: entry.course })
}

// A show as it is now, or none if it has been deleted.
pub fn Shelf.current(self, show: Show) -> Show? {
  :designed(design) = show else return show
  entry = try @entries.get(design.id)
  :designed(Design { id: design.id, title: entry.title, course: entry.course })
}

// Adds a design, or changes the one that has this id. `may_clear` is that design as it was when the
// keeper agreed to lose its best.
pub fn Shelf.save(edit self, id: Str, title: Str, course: Course, may_clear: Entry?) {
  spec was = old @entries.get(id)
  spec is_changed = was is some(entry) and entry.course != course
  claim succeeds
    == (course.is_sound()
      and show.is_title(unicode.trim(title))
      and not is_invisible(unicode.trim(title))
      and not is_built_in(unicode.trim(title))
      and (every other_id, other in old @entries {
        other_id == id or not are_alike(unicode.trim(title), other.title)
      })
      and (was is not none or old @entries.size < 12)
      and (may_clear == was or not is_changed or was?.best is none))
  claim if fails {
    identical(self, old self)
  } else {
    @entries.get(id) is some(saved)
      and saved.title == unicode.trim(title)
      and saved.course == course
      and saved.best == if is_changed { none } else { was?.best }
  }

  claim every other: Text {
    other == id or @entries.get(other) == old @entries.get(other)
  }

  // Whatever is saved has a name that can be seen.
  claim if succeeds {
    any c in @entries[id].title.chars { not c.is_space() and not unicode.is_default_ignorable(c) }
  }

  sound_course = SoundCourse.of(course) else fail Refusal.unsound
  if not @has_room_for(id) { fail Refusal.full }
  trimmed = unicode.trim(title)
  if is_invisible(trimmed) { fail Refusal.blank_title }
  fair_title = Title.of(trimmed) else fail Refusal.long_title
  if namesake(@entries, id, trimmed) is some(other) { fail Refusal.title_taken(other) }
  var best = @entries.get(id)?.best
  if best is not none and @entries[id].course != course {
    if may_clear != @entries[id] { fail Refusal.would_clear(@entries[id]) }
    best = none
  }

  @entries[id] = Entry { title: fair_title, course: sound_course, best }
}

// The design whose best this save would clear, if nothing else stands in the save's way.
pub fn Shelf.would_clear(self, id: Str, title: Str, course: Course) -> Entry? {
  var trial = copy self
  trial.save(id, title, course, none) catch refusal {
    if refusal is :would_clear(entry) { return entry }
  }

  none
}

fn Shelf.has_room_for(self, id: Str) -> Bool { @entries.has(id) or @entries.size < most_designs }

// `named` is the design as it was when the keeper agreed to lose it. If it has changed since, it
// stays.
pub fn Shelf.delete(edit self, id: Str, named: Entry) {
  claim succeeds == (old @entries.get(id) is none or old @entries.get(id) == named)
  claim if succeeds { not @entries.has(id) } else { identical(self, old self) }
  claim every other: Text {
    other == id or @entries.get(other) == old @entries.get(other)
  }

  if @entries.get(id) is some(entry) and entry != named { fail Mismatch.changed }
  @entries.retain((other, _) => other != id)
}

// Takes the tally of a parade, and the design as it was when that season began.
pub fn Shelf.record(edit self, played: Design, total: Int) {
  spec was = old @entries.get(played.id)
  claim (fails Mismatch.deleted) == (was is none)
  claim succeeds == (was is some(entry) and entry.course == played.course)
  claim if succeeds and was is some(entry) {
    @entries.get(played.id) == Entry { ..entry, best: max(total, entry.best else total) }
  } else {
    identical(self, old self)
  }

  claim every other: Text {
    other == played.id or @entries.get(other) == old @entries.get(other)
  }

  edit entry = @entries.get(played.id) else fail Mismatch.deleted
  if entry.course != played.course { fail Mismatch.changed }
  entry.best = max(total, entry.best else total)
}
