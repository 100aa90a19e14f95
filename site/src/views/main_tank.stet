import ../game
import ../paint/picture { Frame }
import browser

const narrow_window = 700

fn animate(canvas: HTMLCanvasElement) {
  pen = canvas.get_context("2d", alpha: false) else return
  loop {
    (width, _) = Window.size()
    is_narrow = width < narrow_window
    share = if is_narrow { 1.0 } else { 0.8 }
    picture.prepare(pen, picture.main_size, F64(width) * share * window.device_pixel_ratio)
    frame = Frame { time: game.time, lag: game.lag, zoom: if is_narrow { 2.0 } else { 1.0 } }
    picture.paint_main(pen, game.aquarium, frame)
    _ = await Window.next_frame()
  }
}

pub view MainTank() {
  <canvas
    id="main-tank"
    role="img"
    aria-label="The big tank, with a school of sardines and a route of hoops"
    on.mount={await animate(element)}
  ></canvas>
}
