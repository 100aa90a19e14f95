// The big tank's canvas, and what the pointer does there.
import browser
import extra/gestures
import ../game
import ../paint/brush { Pen }
import ../paint/picture { Frame, main_size }
import ../rules/sardine { Id }
import ../rules/vector { Vector }
import ../stage
import ./canvas { animate, lamp_reach, place_of, zoom_for }

const net_reach = 45.0

pub view MainTank() {
  // These go with the canvas, since one that's removed never hears its fingers lift.
  var pointer: Vector? = none
  var pointed_at: Id? = none
  var pointers = gestures.Pointers()
  var held_lamp: Int? = none
  var zoom = 1.0

  live lamp_at_pointer = game.aquarium?.lamp_near(try @pointer, lamp_reach * @zoom)

  fn paint(pen: Pen) {
    @zoom = zoom_for(pen.canvas)
    @pointed_at = fish_at_pointer()
    picture.paint_main(pen, stage.on_view, Frame {
      time: stage.time,
      lag: stage.lag,
      zoom: @zoom,
      bites: stage.bites,
      pointed_at: @pointed_at,
      held_lamp: @held_lamp,
    })
  }

  // The pointer stays on one fish for as long as that's within reach, so that its name can be read.
  fn fish_at_pointer() -> Id? {
    (point, aquarium) = (try @pointer, try game.aquarium)
    if not game.can_prepare or @lamp_at_pointer is not none or @held_lamp is not none {
      return none
    }

    reach = net_reach * @zoom
    if @pointed_at is some(id) and not aquarium.season.is_netted(id) {
      if aquarium.swimmers[id].position.distance_to(point) < reach { return id }
    }

    aquarium.fish_near(point, reach)
  }

  fn follow(event: PointerEvent) { @pointer = place_of(event, main_size) }

  // A press on a lamp may turn out to be a tap that switches it, or a drag that moves it.
  fn press(event: PointerEvent) {
    if event.button != 0 { return }
    follow(event)
    @pointers.press(event)
    @held_lamp = if @pointers.count() == 1 { @lamp_at_pointer } else { none }
  }

  fn move(event: PointerEvent) {
    follow(event)
    is_drag = @pointers.move(event) is not none
    if is_drag and @held_lamp is some(index) and @pointer is some(point) {
      game.hang_lamp(index, point)
    }
  }

  fn lift(event: PointerEvent) {
    if @pointers.lift(event) {
      if @held_lamp is some(index) {
        game.switch_lamp(index)
      } else if fish_at_pointer() is some(id) {
        game.net(id)
      }
    }

    @held_lamp = none
  }

  fn cancel(event: PointerEvent) {
    @pointers.cancel(event)
    @held_lamp = none
    @pointer = none
  }

  <canvas
    id="main-tank"
    role="img"
    aria-label="The big tank, with a school of sardines and a route of hoops"
    class.pointing={@pointed_at is not none or @lamp_at_pointer is not none}
    on.mount={await animate(element, main_size, paint)}
    on.pointerdown={press(event)}
    on.pointermove={move(event)}
    on.pointerup={lift(event)}
    on.pointercancel={cancel(event)}
    on.pointerleave={@pointer = none}
  ></canvas>
}
