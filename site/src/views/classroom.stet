// The side tank, and today's five pupils.
import browser
import icons { Icon }
import ../game
import ../overlay
import ../paint/brush { Pen }
import ../paint/picture { Frame, side_size }
import ../rules/aquarium { Aquarium }
import ../rules/lesson { Hue }
import ../rules/names { name_of }
import ../rules/sardine { Sardine, Temper, temper_of }
import ../rules/season { Pupil }
import ../stage
import ./button { Button }
import ./canvas { animate, place_of }
import ./meter { Meter }

fn paint(pen: Pen) {
  aquarium = game.aquarium else return
  picture.paint_side(pen, aquarium, Frame { time: stage.time, lag: stage.lag, bites: stage.bites })
}

pub view Classroom(aquarium: Aquarium) {
  live is_in_use = not aquarium.netted().is_empty()
  live free_places = aquarium.season.free_places()

  <section class="panel classroom" aria-label="Side tank">
    <div class="glass">
      // allow(a11y): the Feed button drops food from the keyboard.
      <canvas
        id="side-tank"
        role="img"
        aria-label="The side tank"
        class.pointing={@is_in_use}
        on.mount={await animate(element, side_size, paint)}
        on.click={game.drop_pinch(place_of(event, side_size))}
      ></canvas>
      if not @is_in_use { <p class="vacancy">"The side tank is empty"</p> }
    </div>
    <div class="controls">
      <div class="segmented" role="group" aria-label="Lamp to teach">
        for hue in aquarium.show.hues() {
          <HueButton hue={hue} is_chosen={aquarium.lesson_lamp().hue == hue}/>
        }
      </div>
      <Button class="small grow" is_available={@is_in_use} on.press={game.feed_by_hand()}>
        "Feed"
      </Button>
    </div>
    <ol class="pupils" aria-label="Today's pupils" tabindex="-1">
      for pupil in aquarium.season.pupils key pupil.id {
        <PupilRow pupil={pupil} fish={aquarium.season.sardines[pupil.id]}/>
      }
      for _ in 0..@free_places { <li class="vacant">"Free place"</li> }
    </ol>
    <div class="controls" role="group" aria-label="Net a fish">
      <span class="muted">"Net"</span>
      for temper in Temper.all {
        <Button
          class="small grow"
          aria-label="Net a {temper.name} fish"
          is_available={
            game.can_prepare and @free_places > 0 and aquarium.season.newcomer(temper) is not none
          }
          on.press={game.net_newcomer(temper)}
        >
          {temper.label}
        </Button>
      }
      <button class="small" data-tip="Choose from all two hundred" on.click={overlay.open(:roster)}>
        <Icon name={icons.list}/>
        "Roster"
      </button>
    </div>
    <Button is_available={@is_in_use} on.press={game.release_all()}>
      "Return them to the school"
    </Button>
  </section>
}

view HueButton(hue: Hue, is_chosen: Bool) {
  <button class="small" aria-pressed={is_chosen} on.click={game.choose_lesson(hue)}>
    <span class="bulb" style.color={hue.color}></span>
    {hue.label}
  </button>
}

view PupilRow(pupil: Pupil, fish: Sardine) {
  live name = name_of(pupil.id)

  <li class="pupil" class.away={not pupil.is_in_side_tank}>
    <span><b>{@name}</b><small>"{temper_of(fish.boldness).label} {fish.boldness}"</small></span>
    <Meter lesson={fish.lesson}/>
    if pupil.is_in_side_tank {
      <button
        id="pupil-{pupil.id}"
        class="ghost icon small"
        aria-label="Return {@name}"
        data-tip="Return to the school"
        on.click={game.release(pupil.id)}
      >
        <Icon name={icons.log_out}/>
      </button>
    } else {
      <Button
        id="pupil-{pupil.id}"
        class="ghost icon small"
        aria-label="Net {@name} again"
        data-tip="Net again"
        is_available={game.can_prepare}
        on.press={game.net(pupil.id)}
      >
        <Icon name={icons.undo_2}/>
      </Button>
    }
  </li>
}
