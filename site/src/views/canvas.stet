// What the tanks' canvases share. `size` is a tank's picture, in the tank's own units.
import browser
import ../paint/brush { Pen }
import ../paint/picture
import ../rules/vector { Vector, at }

const narrow_tank = 560

// How near a lamp the pointer has to be, before any zoom.
pub const lamp_reach = 28.0

// Paints every frame, for as long as the canvas is there.
pub fn animate(canvas: HTMLCanvasElement, size: Vector, paint: fn(Pen)) {
  pen = canvas.get_context("2d", alpha: false) else return
  loop {
    picture.prepare(pen, size, F64(canvas.client_width) * window.device_pixel_ratio)
    paint(pen)
    _ = await Window.next_frame()
  }
}

// Lamps and labels are drawn larger in a small tank, and are easier to hit.
pub fn zoom_for(canvas: HTMLCanvasElement) -> F64 {
  if canvas.client_width < narrow_tank { 2.0 } else { 1.0 }
}

// Where the pointer is, in the tank's units.
pub fn place_of(event: PointerEvent, size: Vector) -> Vector {
  at(event.x, event.y) * (size.x / event.width)
}
