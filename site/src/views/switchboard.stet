// The controls under the big tank.
import icons { Icon }
import ../game
import ../rules/aquarium { Aquarium }
import ../rules/keeper
import ../rules/vector { at }
import ../session
import ./button { Button }

// How far one press of an arrow key moves a lamp.
const nudge = 10.0

pub view Switchboard(aquarium: Aquarium) {
  live is_time_to_change =
    game.is_running and game.next_lamp is not none and keeper.has_cleared_hoop(aquarium)

  <section class="panel switchboard" aria-label="Lamps">
    <div class="controls">
      for i, lamp in aquarium.main.lamps key i {
        <button
          class="plain switch"
          aria-label="Lamp {i + 1}, {lamp.hue.name}"
          aria-pressed={lamp.is_lit}
          style.color={lamp.hue.color}
          on.click={game.switch_lamp(i)}
          on.keydown.left.prevent={game.nudge_lamp(i, at(-nudge, 0.0))}
          on.keydown.right.prevent={game.nudge_lamp(i, at(nudge, 0.0))}
          on.keydown.up.prevent={game.nudge_lamp(i, at(0.0, -nudge))}
          on.keydown.down.prevent={game.nudge_lamp(i, at(0.0, nudge))}
        >
          <span>"{i + 1}"</span>
        </button>
      }
    </div>
    <Button
      id="next-lamp"
      class="grow"
      class.primary={@is_time_to_change}
      aria-label="Next lamp"
      is_available={game.next_lamp is not none}
      on.press={game.light_next()}
    >
      <Icon name={icons.lightbulb}/>
      "Next lamp"
      if game.is_running { <kbd class="wide-only">"Space"</kbd> }
    </Button>
    <Button
      data-tip="Rewards the trained fish at each lit lamp"
      data-tip-keys="T"
      is_available={aquarium.can_treat()}
      on.press={game.drop_treat()}
    >
      <Icon name={icons.shrimp}/>
      "Treat ({aquarium.season.treats} left)"
    </Button>
    if game.is_running {
      <button id="run" class="run" on.click={session.finish()}>
        <Icon name={icons.flag}/>"Finish"
      </button>
    } else {
      <Button
        id="run"
        class="run"
        is_available={game.can_prepare}
        on.press={game.start(:rehearsal)}
      >
        <Icon name={icons.play}/>"Rehearse"
      </Button>
    }
  </section>
}
