// The questions that come before something saved is destroyed. They keep one rule: a yes only
// covers what its question named, as that was when it was asked.
import widgets/dialog
import widgets/toasts
import ./logbook
import ./rules/course { Course }
import ./rules/shelf { Entry }
import ./rules/show { Show }

pub type Answer<T> = no | nothing_to_lose | yes(named: T)

// Asks about what's at stake, and asks again for as long as another tab changes that meanwhile.
fn ask_about<T: Equal + Copy + Owned>(at_stake: fn() -> T?, ask: fn(T) -> Bool) -> Answer<T> {
  logbook.catch_up()
  var named = at_stake() else return :nothing_to_lose
  while await ask(named) {
    logbook.catch_up()
    latest = at_stake() else return :nothing_to_lose
    if latest == named { return :yes(named) }

    // The second question can read just like the first.
    toasts.show("Another tab has changed that since you were asked.")
    named = latest
  }

  :no
}

pub fn ask_to_start_afresh(chosen: Show) -> Answer<logbook.Bookmark> {
  await ask_about(
    () => logbook.bookmark,
    named => dialog.confirm(
      "Start the {chosen.title()} with a new school?",
      detail: "Your training for the {named.show.title()} will be lost.",
      accept: "Start afresh",
      is_destructive: true,
    ),
  )
}

pub fn ask_to_delete(id: Str) -> Answer<Entry> {
  await ask_about(
    () => logbook.shelf.entries.get(id),
    named => dialog.confirm(
      "Delete {named.title}?",
      detail: "Its course and its best tally will be lost.",
      accept: "Delete",
      is_destructive: true,
    ),
  )
}

// Comes before a design is saved with this title and course. A new design has no id.
pub fn ask_to_clear_best(id: Text?, title: Str, course: Course) -> Answer<Entry> {
  await ask_about(
    () => logbook.shelf.would_clear(try id, title, course),
    named => dialog.confirm(
      "Clear this show's best of {named.best else panic("it has a best to clear")}?",
      detail: "The course has changed, and that tally was won on the old one.",
      accept: "Save and clear it",
      is_destructive: true,
    ),
  )
}
