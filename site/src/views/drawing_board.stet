// The big tank while a show is being designed, and the row of lamps under it.
import browser
import icons { Icon }
import extra/gestures
import ../designer
import ../paint/brush { Pen }
import ../paint/picture { main_size }
import ../rules/course { most_lamps }
import ../rules/draft { describe }
import ../rules/vector { at }
import ./button { Button }
import ./canvas { animate, lamp_reach, place_of, zoom_for }

live at_fault = List.filled_by(
  designer.draft.lamps.size,
  index => designer.faults.any(fault => fault.blames(index)),
)

// An arrow key moves the lamp whose button has the focus, or else the one that's selected.
pub fn steer(event: KeyEvent, lamp: Int?) {
  if event.alt or event.ctrl or event.meta { return }
  direction = match event.key {
    "ArrowLeft" => at(-1.0, 0.0)
    "ArrowRight" => at(1.0, 0.0)
    "ArrowUp" => at(0.0, -1.0)
    "ArrowDown" => at(0.0, 1.0)
    else => return
  }

  event.prevent_default()
  if lamp is some(index) { designer.select(index) }
  designer.nudge_lamp(direction)
}

pub view DrawingBoard() {
  // These go with the canvas, since one that's removed never hears its fingers lift.
  var pointers = gestures.Pointers()
  var is_pointing = false
  var is_holding = false
  var zoom = 1.0

  fn paint(pen: Pen) {
    @zoom = zoom_for(pen.canvas)
    picture.paint_plan(pen, designer.draft.course(), designer.selected, @at_fault, @zoom)
  }

  fn lamp_under(event: PointerEvent) -> Int? {
    designer.draft.lamp_near(place_of(event, main_size), lamp_reach * @zoom, designer.selected)
  }

  fn press(event: PointerEvent) {
    if event.button != 0 { return }
    @pointers.press(event)
    @is_holding = false
    if @pointers.count() == 1 and lamp_under(event) is some(index) {
      designer.select(index)
      @is_holding = true
    }
  }

  fn move(event: PointerEvent) {
    if @pointers.move(event) is not none and @is_holding {
      designer.place_lamp(place_of(event, main_size))
    }

    @is_pointing = lamp_under(event) is not none
  }

  <div id="panel-start" class="prompt" role="group" aria-label="The designer" tabindex="-1">
    <p id="advice" role="status" class.danger={not designer.faults.is_empty()}>
      if designer.faults.first() is some(fault) {
        {describe(fault)}
      } else {
        "Drag a lamp, or choose it below and press the arrow keys. Its hoop follows."
      }
    </p>
  </div>
  <div class="glass">
    <canvas
      id="main-tank"
      role="img"
      aria-label="The big tank, with the lamps and hoops of your design"
      tabindex="-1"
      class.pointing={@is_pointing}
      on.mount={await animate(element, main_size, paint)}
      on.keydown={steer(event, none)}
      on.pointerdown={press(event)}
      on.pointermove={move(event)}
      on.pointerup={@pointers.lift(event)}
      on.pointercancel={@pointers.cancel(event)}
    ></canvas>
  </div>
  <section class="panel switchboard" aria-label="Lamps">
    <div class="controls">
      for i, lamp in designer.draft.lamps key i {
        is_at_fault = @at_fault.get(i) == true
        <button
          class="plain switch"
          class.at-fault={is_at_fault}
          aria-label="Lamp {i + 1}, {lamp.hue.name}{if is_at_fault { ", at fault" } else { "" }}"
          aria-pressed={designer.selected == i}
          style.color={lamp.hue.color}
          on.click={designer.select(i)}
          on.keydown={steer(event, i)}
        >
          <span>"{i + 1}"</span>
        </button>
      }
    </div>
    <Button
      is_available={designer.draft.can_add_lamp()}
      on.press={designer.add_lamp()}
      on.keydown={steer(event, none)}
    >
      <Icon name={icons.plus}/>"Add a lamp"
    </Button>
    if not designer.draft.can_add_lamp() {
      <small class="muted">"{most_lamps} is the most."</small>
    }
  </section>
}
