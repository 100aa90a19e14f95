// What the browser keeps between visits: the season in hand, the designs, and each show's best
// tally.
import json { Json }
import page
import storage
import ./rules/aquarium { Aquarium }
import ./rules/course { Course }
import ./rules/season { Season }
import ./rules/shelf { Entry, Outcome, Shelf }
import ./rules/show { Show }
import ./rules/snapshot { Snapshot }
import ./rules/vector { Vector }

const progress_key = "sardines.progress"
const designs_key = "sardines.designs"

pub data Bookmark {
  show: Show,
  season: Season,
  lamp_places: List<Vector> = [],
  parade: Snapshot? = none,
}

pub Bookmark is Json

// The game as it was left, or none if its parade breaks the rules.
pub fn Bookmark.open(self) -> Aquarium? {
  // A season whose parade has begun never comes back to before it.
  claim if result is some(opened) { opened.has_paraded() == (@parade is not none) }

  if @parade is some(moment) { return Aquarium.resumed(@show, @season, moment) }
  var aquarium = Aquarium(@show, @season)
  for index, place in @lamp_places { aquarium.hang_lamp(index, place) }
  aquarium.release_all()
  aquarium
}

// A tab only hears of a save that changes something. `parading_tab` makes sure that taking over a
// parade does, even before a fish has moved.
data Progress { bookmark: Bookmark? = none, parading_tab: Text? = none }
Progress is Json

// These are the built-in shows' records. A design's is on the shelf, so that it's saved with its
// course.
data Records { best: Map<Show, Int> = Map() }
Records is Json

// Only the tab where the player last began or continued a season may save, so that one with an
// older season, or with none, can't write over the latest.
pub var is_in_charge = false
var this_tab = page.uuid()

// A slot whose save fails keeps the change, and stops heeding other tabs. So the season and the
// designs are each read from a slot that always has what's stored, and saved through another.
live progress = storage.slot(progress_key, Progress {}, on.outside_change: lose_charge())
live progress_writer = storage.slot(progress_key, Progress {})
live designs = storage.slot(designs_key, Shelf(), from_text: shelf.read)
live designs_writer = storage.slot(designs_key, Shelf(), from_text: shelf.read)
live records = storage.slot("sardines.records", Records {})

// The season in hand, while the browser has no room for it.
var unsaved: Bookmark? = none

pub live bookmark = if (@unsaved else @progress.value.bookmark) is some(saved)
    and saved.open() is not none {
  saved
} else {
  none
}

pub live shelf = @designs.value

pub fn best(show: Show) -> Int? {
  if show is :designed(design) {
    @shelf.entries.get(design.id)?.best
  } else {
    @records.value.best.get(show)
  }
}

pub fn take_charge() { @is_in_charge = true }

fn lose_charge() {
  @is_in_charge = false
  @unsaved = none
}

// A tab may not have heard what the others have saved, if that was just now or it was frozen.
pub fn catch_up() {
  @progress.read_again()
  @designs.read_again()
}

pub fn keep(latest: Bookmark?) {
  catch_up()
  if not @is_in_charge { return }
  parading_tab = if latest?.parade is not none { @this_tab } else { none }
  @progress_writer.set(Progress { bookmark: latest, parading_tab })

  // Once a parade has begun or ended, an older save would give it a second try.
  if @progress_writer.has_failed and (latest is none or parading_tab is not none) {
    _ = Storage.set(:local, progress_key, none)
  }

  // The slot that reads can't tell this tab's save from another's, so the charge is taken back.
  @progress.read_again()
  take_charge()
  @unsaved = if @progress_writer.has_failed { latest } else { none }
}

// Ends the season with its tally. Returns none if another tab had taken the parade over.
pub fn record(show: Show, total: Int) -> Outcome? {
  keep(none)
  if not @is_in_charge { return none }
  if show is :designed(design) {
    var changed = latest_shelf()
    outcome = changed.record(design, total)
    return if store(changed) { outcome } else { :no_room }
  }

  @records.change(it => it.best[show] = max(total, it.best.get(show) else 0))
  :recorded
}

// Returns false if the browser had no room for it.
pub fn save_design(id: Str, title: Str, course: Course, may_clear: Entry?) -> Bool {
  var changed = latest_shelf()
  changed.save(id, title, course, may_clear)
  store(changed)
}

// Returns false if the design is no longer as it was named.
pub fn delete_design(id: Str, named: Entry) -> Bool {
  var changed = latest_shelf()
  if not changed.delete(id, named) { return false }
  _ = store(changed)
  true
}

fn latest_shelf() -> Shelf {
  @designs.read_again()
  @shelf
}

// If the browser has no room, the page says so, nothing changes, and this returns false.
fn store(changed: Shelf) -> Bool {
  if changed == @shelf { return true }
  @designs_writer.set(changed)
  @designs.read_again()
  not @designs_writer.has_failed
}
