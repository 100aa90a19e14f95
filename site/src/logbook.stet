// What the browser keeps between visits: the season in hand, the designs, and each show's best
// tally. A change that can't be made fails with the reason, which is NoRoom, TakenOver, or one of
// the shelf's.
import json { Json }
import page
import storage
import ./rules/aquarium { Aquarium }
import ./rules/course { Course }
import ./rules/season { Season }
import ./rules/shelf { Entry, Shelf }
import ./rules/show { Show }
import ./rules/snapshot { Snapshot }
import ./rules/vector { Vector }
import ./stored { stored }

const progress_key = "sardines.progress"
const designs_key = "sardines.designs"

pub data Bookmark {
  show: Show,
  season: Season,
  lamp_places: List<Vector> = [],
  parade: Snapshot? = none,
}

pub Bookmark is Json

// The game as it was left, or none if its parade breaks the rules.
pub fn Bookmark.open(self) -> Aquarium? {
  // A season whose parade has begun never comes back to before it.
  claim if result is some(opened) { opened.has_paraded() == (@parade is not none) }

  if @parade is some(moment) { return Aquarium.resumed(@show, @season, moment) }
  var aquarium = Aquarium(@show, @season)
  for index, place in @lamp_places { aquarium.hang_lamp(index, place) }
  aquarium.release_all()
  aquarium
}

// A tab only hears of a save that changes something. `parading_tab` makes sure that taking over a
// parade does, even before a fish has moved.
data Progress { bookmark: Bookmark? = none, parading_tab: Text? = none }
Progress is Json

// These are the built-in shows' records. A design's is on the shelf, so that it's saved with its
// course.
data Records { best: Map<Show, Int> = Map() }
Records is Json

// Another tab has saved a season since this one began or continued its own.
pub data TakenOver {}

// Only the tab where the player last began or continued a season may save, so that one with an
// older season, or with none, can't write over the latest.
pub var is_in_charge = false
var this_tab = page.uuid()

live progress_slot = storage.slot(progress_key, Progress {})

live progress = stored(
  @progress_slot,
  progress_key,
  Progress {},
  json.try_decode<Progress>,
  on.other_tab_saved: lose_charge(),
)

live designs_slot = storage.slot(designs_key, Shelf(), from_text: shelf.read)
live designs = stored(@designs_slot, designs_key, Shelf(), shelf.read)

// A plain slot suits these. A built-in show's best can't be cleared, or won on another course, so
// one that there's no room for is kept on the page, and goes in the next save.
live records = storage.slot("sardines.records", Records {})

// The season in hand, while the browser has no room for it.
var unsaved: Bookmark? = none

pub live bookmark = if (@unsaved else @progress.value.bookmark) is some(saved)
    and saved.open() is not none {
  saved
} else {
  none
}

pub live shelf = @designs.value

pub fn best(show: Show) -> Int? {
  if show is :designed(design) {
    @shelf.entries.get(design.id)?.best
  } else {
    @records.value.best.get(show)
  }
}

pub fn take_charge() { @is_in_charge = true }

fn lose_charge() {
  @is_in_charge = false
  @unsaved = none
}

// A tab may not have heard what the others have saved, if that was just now or it was frozen.
pub fn catch_up() {
  @progress.read_again()
  @designs.read_again()
}

// Saves the season in hand. If there's no room, it's kept on the page, so that the game can go on.
pub fn keep(latest: Bookmark?) {
  catch_up()
  if not @is_in_charge { fail TakenOver {} }
  parading_tab = if latest?.parade is not none { @this_tab } else { none }
  @unsaved = none
  @progress.save(Progress { bookmark: latest, parading_tab }) catch _ {
    @unsaved = latest

    // Once a parade has begun or ended, an older save would give it a second try.
    if latest is none or parading_tab is not none { @progress.erase() }
  }
}

// Ends the season, and then records its tally.
pub fn record(show: Show, total: Int) {
  keep(none)
  if show is :designed(design) {
    change_shelf((edit latest) => latest.record(design, total))
  } else {
    @records.change(it => it.best[show] = max(total, it.best.get(show) else 0))
  }
}

pub fn save_design(id: Str, title: Str, course: Course, may_clear: Entry?) {
  change_shelf((edit latest) => latest.save(id, title, course, may_clear))
}

pub fn delete_design(id: Str, named: Entry) {
  change_shelf((edit latest) => latest.delete(id, named))
}

// Makes a change to the latest that any tab has saved. If it fails, the designs stay as they were.
fn change_shelf<E>(change: fn(edit Shelf) fails E) {
  @designs.read_again()
  var changed = copy @shelf
  change(edit changed)
  if changed != @shelf { @designs.save(changed) }
}
