// The keyboard. Each key does what one of the switchboard's buttons does.
import widgets/shortcuts { Command }
import ./game

pub type Key = next_lamp | treat | lamp(index: Int)

var listener = shortcuts.Listener()

live lamp_count = game.aquarium.main.lamps.size

pub live commands = [
  Command { id: Key.next_lamp, label: "Next lamp, in a run", keys: "space" },
  Command { id: Key.treat, label: "Drop a treat", keys: "t" },
]
  + List.filled_by(@lamp_count, i => Command {
    id: Key.lamp(i),
    label: "Switch lamp {i + 1}",
    keys: "{i + 1}",
  })

pub fn press(event: KeyEvent) {
  if not game.is_playing { return }

  // Outside a run, Space is left to press whichever button has the focus.
  if event.key == " " and not game.is_running { return }
  key = @listener.press(event, @commands) else return
  if event.repeat { return }
  match key {
    :next_lamp => game.light_next()
    :treat => game.drop_treat()
    :lamp(index) => game.switch_lamp(index)
  }
}
