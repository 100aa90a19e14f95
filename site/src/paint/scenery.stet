// The water and what grows in it. It's all behind the fish, and none of it is in their way.
import browser
import ../rules/vector { Vector, at }
import ./brush { Pen, disc, noise, ring, tint }

pub fn paint(pen: Pen, size: Vector, time: F64) {
  water(pen, size)
  sunbeams(pen, size, time)
  ridge(pen, size, size.y * 0.2, "#072c3f", 1.0)
  kelp(pen, size, time, "#0a3f4b", 2.0)
  ridge(pen, size, size.y * 0.1, "#062333", 3.0)
  kelp(pen, size, time + 9.0, "#0b4a49", 4.0)
  sand(pen, size)
  specks(pen, size, time)
  surface(pen, size, time)
}

fn water(pen: Pen, size: Vector) {
  depth = pen.create_linear_gradient(0, 0, 0, size.y)
  depth.add_color_stop(0, "#10607a")
  depth.add_color_stop(0.4, "#0a3d57")
  depth.add_color_stop(1, "#051f33")
  pen.fill_style = depth
  pen.fill_rect(0, 0, size.x, size.y)
}

fn sunbeams(pen: Pen, size: Vector, time: F64) {
  beam = pen.create_linear_gradient(0, 0, 0, size.y * 0.85)
  beam.add_color_stop(0, "#b8f3ff12")
  beam.add_color_stop(1, "#b8f3ff00")
  pen.fill_style = beam
  for n in 0..11 {
    x = size.x * (F64(n) / 10.0 + 0.03 * (time * 0.21 + F64(n) * 2.3).sin())
    width = size.x * (0.012 + 0.06 * noise(n, 1.0))
    pen.begin_path()
    pen.move_to(x, 0)
    pen.line_to(x + width, 0)
    pen.line_to(x + width * 2.4 - size.y * 0.3, size.y)
    pen.line_to(x - width * 0.6 - size.y * 0.3, size.y)
    pen.fill()
  }
}

// A line of rounded rocks along the bottom.
fn ridge(pen: Pen, size: Vector, height: F64, color: Str, salt: F64) {
  pen.fill_style = color
  pen.begin_path()
  pen.move_to(0, size.y)
  for n in 0..=80 {
    along = F64(n) / 80.0
    swell = 0.7 + 0.3 * (along * 7.0 + salt * 2.0).sin() + 0.2 * (along * 17.0 + salt).sin().abs()
    pen.line_to(size.x * along, size.y - height * swell)
  }

  pen.line_to(size.x, size.y)
  pen.fill()
}

fn kelp(pen: Pen, size: Vector, time: F64, color: Str, salt: F64) {
  pen.fill_style = color
  for n in 0..(size.x / 70.0).to_int_clamped(0, 40) {
    root = at(size.x * noise(n, salt), size.y)

    // It grows tallest by the side walls, and leaves the middle clear for the show.
    edge = (root.x / size.x - 0.5).abs() * 2.0
    height = size.y * (0.13 + 0.5 * edge * edge * noise(n, salt + 0.5))
    frond(pen, root, height, time * 0.7 + F64(n))
  }
}

// The outline goes up one edge of the frond, and comes down the other.
fn frond(pen: Pen, root: Vector, height: F64, phase: F64) {
  pen.begin_path()
  for step in -20..=20 {
    up = 1.0 - F64(step.abs()) / 20.0
    sway = (phase - up * 4.0).sin() * height * 0.07 * up
    width = (3.0 + height * 0.022) * (1.0 - up * up) * (1.0 + 0.3 * (up * 22.0).sin())
    pen.line_to(root.x + sway + width * F64(step).sign(), root.y - height * up)
  }

  pen.fill()
}

fn sand(pen: Pen, size: Vector) {
  ridge(pen, size, size.y * 0.045, "#1b4350", 6.0)
  for n in 0..(size.x / 14.0).to_int_clamped(0, 100) {
    pebble = at(size.x * noise(n, 7.0), size.y * (1.0 - 0.02 * noise(n, 8.0)))
    disc(pen, pebble, 1.0 + 3.5 * noise(n, 9.0), if n % 3 == 0 { "#356472" } else { "#12323f" })
  }
}

// Motes drift across, and a few bubbles rise.
fn specks(pen: Pen, size: Vector, time: F64) {
  for n in 0..(size.x / 24.0).to_int_clamped(0, 60) {
    x = (size.x * noise(n, 10.0) + time * (2.0 + 5.0 * noise(n, 11.0))).floor_mod(size.x)
    y = size.y * noise(n, 12.0) + 8.0 * (time * 0.4 + F64(n)).sin()
    disc(pen, at(x, y), 0.6 + noise(n, 13.0), "#cdeefa2e")
  }

  for n in 0..9 {
    risen = (noise(n, 14.0) + time * (0.06 + 0.04 * noise(n, 15.0))).floor_mod(1.0)
    place = at(size.x * 0.965 + 7.0 * (risen * 20.0 + F64(n)).sin(), size.y * (1.0 - risen))
    ring(pen, place, 1.2 + 3.0 * risen * noise(n, 16.0), tint("#cdeefa", 0.35), 1.0)
  }
}

fn surface(pen: Pen, size: Vector, time: F64) {
  pen.fill_style = "#c4f4ff1f"
  for layer in [1.0, -1.4] {
    pen.begin_path()
    pen.move_to(0, 0)
    for n in 0..=60 {
      x = size.x * F64(n) / 60.0
      pen.line_to(x, 9.0 + 3.0 * (x * 0.021 * layer + time).sin() + 2.0 * (x * 0.05 - time).sin())
    }

    pen.line_to(size.x, 0)
    pen.fill()
  }
}
