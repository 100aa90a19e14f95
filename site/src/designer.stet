// The designer's state, and the saving and deleting of designs. It only asks the game whether a run
// is on, so the season in hand just waits.
import page
import router
import widgets/dialog
import widgets/toasts
import ./game
import ./logbook
import ./overlay
import ./questions
import ./rules/course { Course, grid }
import ./rules/draft { Draft }
import ./rules/lesson { Hue }
import ./rules/link
import ./rules/shelf { Entry, Refusal }
import ./rules/show { Design, Show }
import ./rules/vector { Vector }
import ./stored { NoRoom }

pub var is_open = false
pub var draft = Draft("", Show.matinee.course())
pub var selected: Int? = none

// Why the last try at saving was refused.
pub var refusal: Refusal? = none

// The id of the saved design that's being edited, if it isn't a new one.
pub var editing: Text? = none

// The draft as it began, if there would be nothing to lose in leaving it like that.
var untouched: Draft? = none

pub live faults = @draft.course().faults()
live has_changes = @is_open and @untouched != @draft

// Asks first if there are unsaved changes, and returns false if they're to be kept.
pub fn may_leave() -> Bool {
  not @has_changes
    or await dialog.confirm(
      "Leave this design without saving?",
      accept: "Leave without saving",
      decline: "Keep designing",
      is_destructive: true,
    )
}

task ask_before_unloading {
  run while @has_changes

  await router.ask_before_leaving("Leave this design without saving?")
}

pub fn close() { @is_open = false }

pub action leave() {
  skip if running

  if not await may_leave() { return }
  close()
  Window.focus("design")
}

fn open(start: Draft, id: Text?) {
  if game.is_running { return }
  @draft = start
  @untouched = start
  @editing = id
  @selected = if start.lamps.is_empty() { none } else { 0 }
  @refusal = none
  @is_open = true
  overlay.close()
  Window.focus("panel-start")
}

pub action start_from(show: Show) {
  skip if running

  if await may_leave() { open(Draft("", show.course()), none) }
}

pub action revise(design: Design) {
  skip if running

  if await may_leave() { open(Draft(design.title, design.course), design.id) }
}

// A link's design is in its query, so opening one always loads the page afresh. It's then taken out
// of the address, so that a reload comes back to the season.
task open_link {
  value = router.query(link.parameter) else return
  router.replace("./")
  if link.read(value) is some(shared) {
    open(Draft(shared.title, shared.course), none)
    @untouched = none
  } else {
    toasts.show("That link can't be read, or its course isn't sound.", kind: :error, duration: 0s)
  }
}

pub fn set_title(title: Str) {
  @draft.title = title
  @refusal = none
}

pub fn set_days(days: Str) { @draft.days = days }
pub fn set_seconds(seconds: Str) { @draft.seconds = seconds }
pub fn select(index: Int) { @selected = index }

pub fn add_lamp() {
  @draft.add_lamp()
  @selected = @draft.lamps.size - 1
}

pub fn remove_lamp() {
  index = @selected else return
  _ = @draft.lamps.remove(index)
  @selected = if @draft.lamps.is_empty() { none } else { min(index, @draft.lamps.size - 1) }
}

pub fn recolor_lamp(hue: Hue) {
  if @selected is some(index) { @draft.lamps[index].hue = hue }
}

pub fn place_lamp(point: Vector) {
  if @selected is some(index) { @draft.place_lamp(index, point) }
}

pub fn nudge_lamp(direction: Vector) {
  if @selected is some(index) {
    place_lamp(@draft.lamps[index].position() + direction * F64(grid))
  }
}

pub action save() {
  skip if running

  @refusal = none
  may_clear: Entry? = match await questions.ask_to_clear_best(
    @editing,
    @draft.title,
    @draft.course(),
  ) {
    :no => return
    :nothing_to_lose => none
    :yes(named) => named
  }

  // A design that has been deleted meanwhile is saved as a new one.
  id = if @editing is some(known) and logbook.shelf.entries.has(known) {
    known
  } else {
    page.uuid()
  }

  // If it's refused, or there's no room, the draft stays for another try.
  logbook.save_design(id, @draft.title, @draft.course(), may_clear) catch failure {
    if failure is Refusal(reason) { @refusal = reason }
    return
  }

  close()
  overlay.open(:designs)
  Window.focus("design-{id}")
}

pub action delete(id: Text) {
  skip if running

  if await questions.ask_to_delete(id) is :yes(named) {
    // The page says so if there's no room, and the design stays in the list.
    logbook.delete_design(id, named) catch NoRoom(_) {}
  }
}
