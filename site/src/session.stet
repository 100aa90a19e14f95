// A season in this tab: how it's begun or continued, saved as it goes, and ended or given up to
// another tab.
import widgets/dialog
import widgets/toasts
import ./designer
import ./display
import ./game
import ./logbook { Bookmark, TakenOver }
import ./overlay
import ./questions
import ./rules/aquarium { Aquarium, new_season }
import ./rules/sardine { school_size }
import ./rules/shelf { Mismatch }
import ./rules/show { Show }
import ./rules/swimmer { ticks_a_second }
import ./stored { NoRoom }

// A parade is saved this often, and whenever its lamps, lessons or treats change.
const ticks_between_saves = ticks_a_second / 2

pub type Unrecorded = mismatch(Mismatch) | no_room

// Why the final tally wasn't recorded at the moment that its parade ended, if it wasn't.
pub var unrecorded: Unrecorded? = none

live lamp_places = game.aquarium?.main.lamps.map(lamp => lamp.position) else []

live parade_stage = if game.aquarium is some(aquarium) and aquarium.has_paraded() {
  some((aquarium.ticks / ticks_between_saves, aquarium.main.lamps))
} else {
  none
}

pub fn resume() {
  logbook.catch_up()
  game.begin(logbook.bookmark?.open() else return)
  logbook.take_charge()
  if game.is_running { game.turn_to_tank() }
}

// Begins a show as it is now, but asks first if that would throw away a draft or some training.
pub action choose_show(chosen: Show) {
  skip if running

  if not await designer.may_leave() or await questions.ask_to_start_afresh(chosen) == :no { return }
  show = logbook.shelf.current(chosen) else return toasts.show("{chosen.title()} has been deleted.")
  game.begin(Aquarium(show, new_season(show, Random.below(1_000_000))))
  designer.close()
  overlay.close()
  logbook.take_charge()
}

// A rehearsal can be run again, so only the parade asks first.
pub action finish() {
  skip if running

  if game.has_paraded and game.aquarium?.run is some(run) {
    is_sure = await dialog.confirm(
      "Finish the parade with {run.tally.total()} of {school_size} home?",
      detail: "There's only one parade, and that will be its final tally.",
      accept: "End the parade",
      decline: "Keep going",
      is_destructive: true,
    )
    if not is_sure { return }
  }

  game.finish()
}

// Once another tab has saved, this one's season is out of date. A final tally can stay on show.
task follow_other_tabs {
  run while game.is_playing and not logbook.is_in_charge and game.final_tally is none

  step_aside()
}

fn step_aside() {
  // The parade that Finish may be asking about isn't this tab's to end any more.
  finish.stop()
  toasts.show("The game has moved on in another tab.")
  game.put_away()
  display.start_over()
  overlay.close()
}

task save_progress {
  run while game.is_playing and game.final_tally is none
  restart on game.season, @lamp_places, @parade_stage

  aquarium = game.aquarium else return
  bookmark = Bookmark {
    show: aquarium.show,
    season: aquarium.season,
    lamp_places: @lamp_places,
    parade: aquarium.snapshot(),
  }

  // A show of one day can reach its parade with no training at all.
  is_worth_keeping = aquarium.season.has_begun() or aquarium.has_paraded()
  logbook.keep(if is_worth_keeping { bookmark } else { none }) catch _ { step_aside() }
}

task save_result {
  run while game.final_tally is not none

  (some(show), some(tally)) = (game.show, game.final_tally) else return
  @unrecorded = none
  logbook.record(show, tally.total()) catch failure {
    match failure {
      TakenOver(_) => step_aside()
      Mismatch(how) => @unrecorded = :mismatch(how)
      NoRoom(_) => @unrecorded = :no_room
    }
  }
}
