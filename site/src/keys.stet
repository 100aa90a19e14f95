// The keyboard, and its focus. Each key does what one of the switchboard's buttons does.
import browser
import widgets/shortcuts { Command }
import ./designer
import ./game
import ./stage

pub type Key = next_lamp | treat | lamp(index: Int)

var listener = shortcuts.Listener()

live lamp_count = stage.current.main.lamps.size

pub live commands = [
  Command { id: Key.next_lamp, label: "Next lamp, in a run", keys: "space" },
  Command { id: Key.treat, label: "Drop a treat", keys: "t" },
]
  + List.filled_by(@lamp_count, i => Command {
    id: Key.lamp(i),
    label: "Switch lamp {i + 1}",
    keys: "{i + 1}",
  })

pub fn press(event: KeyEvent) {
  if not game.is_playing or designer.is_open { return }

  // Outside a run, Space is left to press whichever button has the focus.
  if event.key == " " and not game.is_running { return }
  key = @listener.press(event, @commands) else return
  if event.repeat { return }
  match key {
    :next_lamp => game.light_next()
    :treat => game.drop_treat()
    :lamp(index) => game.switch_lamp(index)
  }
}

// When the focused element goes, the one that now has its id takes the focus. If there's none, and
// nothing else has taken it, the start of the side panel does.
task keep_focus {
  loop {
    held = document.active_element

    // Nothing matches while the window is in the background, so look again when it comes back.
    await race(() => await Window.wait_for_match(":focus"), () => await Window.wait_for(["focus"]))
    await next_draw()
    gone = held else continue
    holder = document.active_element else continue
    if gone.is_connected { continue }

    // The focus may have fallen to the list or the page that's round the heir.
    if document.get_element_by_id(gone.id) is some(heir) and holder.contains(heir) {
      give_focus(heir)
    } else if holder.tag_name == "BODY"
        and document.get_element_by_id("panel-start") is some(start) {
      give_focus(start)
    }
  }
}

// Scrolling could take a phone away from the tank.
fn give_focus(element: Element) {
  if element.as<HTMLElement>() is some(target) { target.focus(prevent_scroll: true) }
}
