import browser
import ../rules/sardine { Id, Sardine }
import ../rules/swimmer { Swimmer }
import ./brush { Pen, glow, noise, ring, tint }

// One fish as it's to be drawn. `is_home` is true once it has been counted.
pub data Figure { id: Id, body: Swimmer, sardine: Sardine, is_home: Bool, since_bite: F64? }

// A faint sheen joins the fish up, so that the school reads as one ribbon.
pub fn paint_ribbon(pen: Pen, figures: [Figure]) {
  pen.stroke_style = "#bfe6ff09"
  pen.line_width = 22
  for figure in figures {
    head = figure.body.position
    wake = head - figure.body.heading * (figure.body.speed * 0.3)
    pen.begin_path()
    pen.move_to(head.x, head.y)
    pen.line_to(wake.x, wake.y)
    pen.stroke()
  }
}

// Trained fish go on top, so that they can be picked out in the crowd.
pub fn paint_school(pen: Pen, figures: [Figure], time: F64, zoom: F64) {
  for figure in figures {
    if figure.sardine.lesson is none { paint(pen, figure, time, zoom) }
  }

  for figure in figures {
    lesson = figure.sardine.lesson else continue
    strength = F64(lesson.strength) / 100.0
    glow(
      pen,
      figure.body.position,
      (12.0 + 12.0 * strength) * zoom,
      lesson.hue.color,
      0.7 * strength,
    )
    paint(pen, figure, time, zoom * 1.1)
    if figure.since_bite is some(seconds) and seconds < 0.5 {
      ripple = tint(lesson.hue.color, 1.0 - seconds * 2.0)
      ring(pen, figure.body.position, (8.0 + 30.0 * seconds) * zoom, ripple, 2.0)
    }
  }

  for figure in figures {
    if figure.is_home { twinkle(pen, figure, time, zoom) }
  }
}

fn paint(pen: Pen, figure: Figure, time: F64, zoom: F64) {
  (position, heading) = (figure.body.position, figure.body.heading)
  beat = (time * 15.0 + F64(figure.id) * 1.7).sin()

  // Bolder fish are a little bigger. One that swims left is flipped, to keep its back on top.
  size = zoom * (0.78 + 0.4 * F64(figure.sardine.boldness) / 100.0)
  pen.save()
  pen.translate(position.x, position.y)
  pen.rotate(heading.angle() + beat * 0.05)
  pen.scale(size, if heading.x < 0.0 { -size } else { size })
  pen.fill_style = flank_color(figure, time)
  trace_flank(pen)
  pen.fill()
  if figure.sardine.lesson is some(lesson) {
    pen.fill_style = tint(lesson.hue.color, 0.35 + 0.65 * F64(lesson.strength) / 100.0)
    pen.fill()
  }

  pen.fill_style = "#1f5f8cb3"
  trace_back(pen)
  pen.fill()
  pen.fill_style = "#06202e"
  pen.fill_rect(6.4, -0.7, 1.1, 1.1)
  pen.translate(-7, 0)
  pen.rotate(beat * 0.45)
  pen.fill_style = figure.sardine.lesson?.hue.color else "#9dbfd2"
  trace_tail(pen)
  pen.fill()
  pen.restore()
}

// Scales catch the light at some angles, so a flash runs down the school as it turns.
fn flank_color(figure: Figure, time: F64) -> Text {
  body = figure.body
  flash = (body.heading.angle() * 3.0 + body.position.x * 0.012 - time * 1.3).sin()
  lightness = (76.0 + 14.0 * flash + 10.0 * noise(figure.id, 1.0)).to_int_clamped(0, 100)
  "hsl(203 38% {lightness}%)"
}

// A fish that has been counted twinkles now and then.
fn twinkle(pen: Pen, figure: Figure, time: F64, zoom: F64) {
  size = 28.0 * zoom * ((time * 3.0 + 40.0 * noise(figure.id, 2.0)).sin() - 0.7)
  if size <= 0.0 { return }
  (x, y) = (figure.body.position.x, figure.body.position.y)
  pen.fill_style = "#ffffff"
  pen.begin_path()
  pen.move_to(x, y - size)
  for (dx, dy) in [(size, 0.0), (0.0, size), (-size, 0.0), (0.0, -size)] {
    pen.quadratic_curve_to(x, y, x + dx, y + dy)
  }

  pen.fill()
}

// The outlines are of a sardine that faces right.
fn trace_flank(pen: Pen) {
  pen.begin_path()
  pen.move_to(10, 0.2)
  pen.bezier_curve_to(7, -3.2, 0, -3.4, -7.5, -0.6)
  pen.line_to(-7.5, 0.6)
  pen.bezier_curve_to(0, 3.4, 7, 3.2, 10, 0.2)
}

fn trace_back(pen: Pen) {
  pen.begin_path()
  pen.move_to(10, 0.2)
  pen.bezier_curve_to(8, -2.2, 5, -2.6, 2.6, -2.6)
  pen.line_to(0, -4.2)
  pen.line_to(-1, -2.3)
  pen.line_to(-7.5, -0.6)
  pen.bezier_curve_to(-2, -1, 4, -1.4, 10, 0.2)
}

fn trace_tail(pen: Pen) {
  pen.begin_path()
  pen.move_to(0.6, 0)
  pen.line_to(-4.6, -3.1)
  pen.line_to(-3, 0)
  pen.line_to(-4.6, 3.1)
}
