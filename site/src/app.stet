// Teach Five Sardines: train a few fish, and see whether they can lead the rest.
import icons { Icon }
import widgets/dialog
import widgets/toasts
import widgets/tooltips
import ./designer
import ./game
import ./keys
import ./logbook
import ./overlay
import ./rules/advice { advice }
import ./rules/aquarium { Aquarium }
import ./sound
import ./stage
import ./views/button { Button }
import ./views/calendar { Calendar, Night }
import ./views/classroom { Classroom }
import ./views/design_form { DesignForm }
import ./views/designs { Designs }
import ./views/drawing_board { DrawingBoard }
import ./views/help { Help }
import ./views/main_tank { MainTank }
import ./views/playbill { Playbill }
import ./views/roster { Roster }
import ./views/scoreboard { Scoreboard }
import ./views/switchboard { Switchboard }
import ./views/verdict { Verdict }
import ./views/welcome { Welcome }

// Sound that's off stays silent, whatever asks for a note.
claim before sound.Speaker.play(_, _) { sound.is_on }

// The season's only parade is never cut short without a yes.
claim before Aquarium.finish(aquarium) {
  not aquarium.has_paraded() or dialog.confirm returned true
}

// A design, or its best, only goes after a yes to a question that named it. The shelf refuses if
// it has changed since.
claim before logbook.delete_design(_, named) {
  dialog.confirm("Delete {named.title}?") returned true
}

claim before logbook.save_design(_, _, _, may_clear) {
  if may_clear?.best is some(best) {
    dialog.confirm("Clear this show's best of {best}?") returned true
  }
}

with sound.Speaker = sound.WebAudio {}

view Page() {
  <div class="page dark" on.keydown={keys.press(event)}>
    <header>
      <h1>"Teach Five Sardines"</h1>
      <Playbill/>
      <div class="controls workshop">
        <button class="ghost" on.click={overlay.open(:designs)}>
          <Icon name={icons.library}/>"Your shows"
        </button>
        <Button
          id="design"
          class="ghost"
          is_available={not game.is_running and not designer.is_open}
          on.press={designer.start_from(game.show else :matinee)}
        >
          <Icon name={icons.pencil_ruler}/>"Design a show"
        </Button>
      </div>
      <div class="controls">
        <button
          class="ghost icon"
          aria-label="Sound"
          data-tip="Sound"
          aria-pressed={sound.is_on}
          on.click={sound.toggle()}
        >
          <Icon name={if sound.is_on { icons.volume_2 } else { icons.volume_x }}/>
        </button>
        <button
          class="ghost icon"
          aria-label="How to play"
          data-tip="How to play"
          on.click={overlay.open(:help)}
        >
          <Icon name={icons.circle_question_mark}/>
        </button>
      </div>
    </header>
    <main>
      if designer.is_open {
        <div class="stage"><DrawingBoard/></div>
        <aside><DesignForm/></aside>
      } else {
        <Game/>
      }
    </main>
    if overlay.current == :roster and game.season is some(season) { <Roster season={season}/> }
    if overlay.current == :help { <Help/> }
    if overlay.current == :designs { <Designs/> }
    <dialog.ConfirmDialog/>
    <toasts.ToastList/>
    <tooltips.Tooltips/>
  </div>
}

view Game() {
  <div class="stage">
    <div class="prompt">
      <p id="advice" role="status">
        if game.aquarium is some(aquarium) {
          {advice(aquarium)}
        } else if stage.offers_parade {
          "The parade has begun, and will go on from where it stopped."
        } else {
          "A practiced keeper is rehearsing."
        }
      </p>
      if stage.on_view.run is some(run) { <Scoreboard run={run}/> }
    </div>
    <div class="glass"><MainTank/><Night/></div>
    if game.aquarium is some(aquarium) { <Switchboard aquarium={aquarium}/> }
  </div>
  <aside>
    match game.aquarium {
      none => <Welcome/>
      some(aquarium) => if game.final_tally is some(tally) {
        <Verdict show={aquarium.show} tally={tally}/>
      } else {
        <Calendar aquarium={aquarium}/>
        <Classroom aquarium={aquarium}/>
      }
    }
  </aside>
}
