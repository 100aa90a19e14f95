// The hoops, the lamps and the food.
import browser
import math { pi }
import ../rules/course { tank_width }
import ../rules/hoop { Hoop }
import ../rules/steering { Lamp }
import ../rules/tank { Crumb }
import ../rules/vector { Vector, at }
import ./brush { Pen, disc, glow, line, ring, tag, tint, words }

pub const lamp_radius = 15.0

// Dots lead from the start through each hoop to its lamp, and an arrow shows the way through.
pub fn paint_route(pen: Pen, start: Vector, hoops: [Hoop], lamps: [Lamp]) {
  var stops: List<Vector> = [start]
  for i, hoop in hoops { stops.extend([hoop.center, lamps[i].position]) }
  pen.set_line_dash([0.1, 13.0])
  line(pen, stops, "#cdeefa47", 2.5)
  pen.set_line_dash(List<F64>())
  for hoop in hoops {
    (ahead, aside) = (hoop.facing * 5.0, hoop.facing.sideways() * 9.0)
    arrow = [hoop.center - ahead + aside, hoop.center + ahead, hoop.center - ahead - aside]
    line(pen, arrow, "#cdeefa80", 2.5)
  }
}

// A hoop is drawn in two halves, with the fish between them, so that they swim through it.
pub fn paint_hoop(pen: Pen, gate: Hoop, lamp: Lamp, is_near_half: Bool = false) {
  from = if is_near_half { pi / 2.0 } else { -pi / 2.0 }
  pen.begin_path()
  pen.ellipse(gate.center.x, gate.center.y, 21, hoop.radius, gate.facing.angle(), from, from + pi)
  if lamp.is_lit { trace_path(pen, tint(lamp.hue.color, 0.16), 18.0) }
  trace_path(pen, "#0a2431", 8.0)
  shine = (if is_near_half { 0.75 } else { 0.42 }) + (if lamp.is_lit { 0.25 } else { 0.0 })
  trace_path(pen, tint(lamp.hue.color, shine), 6.0)
  if is_near_half { trace_path(pen, "#ffffff73", 1.4) }
}

fn trace_path(pen: Pen, color: Str, width: F64) {
  pen.stroke_style = color
  pen.line_width = width
  pen.stroke()
}

// The number of fish through a hoop goes by its upper rim, unless that's too near the glass.
pub fn paint_count(pen: Pen, gate: Hoop, count: Int, zoom: F64) {
  claim before tag(_, text, _, _, _) { text == "{count}" }
  claim tag.calls.size == if count == 0 { 0 } else { 1 }

  if count == 0 { return }
  side = gate.facing.sideways() * (hoop.radius + 22.0 * zoom)
  up = if side.y < 0.0 { side } else { -side }
  upper = gate.center + up
  has_room = upper.y > 20.0 * zoom and 26.0 * zoom < upper.x < F64(tank_width) - 26.0 * zoom
  place = if has_room { upper } else { gate.center - up }
  tag(pen, "{count}", place, 17.0 * zoom, "#f2fbff")
}

pub fn paint_light(pen: Pen, lamp: Lamp, reach: F64, time: F64) {
  line(pen, [at(lamp.position.x, 0.0), lamp.position], "#cdeefa21", 1.2)
  if not lamp.is_lit { return }
  pen.global_composite_operation = :lighter
  glow(pen, lamp.position, reach * (1.0 + 0.04 * (time * 2.5).sin()), lamp.hue.color, 0.55)
  pen.global_composite_operation = :source_over
}

pub fn paint_lamp(pen: Pen, lamp: Lamp, label: Str, zoom: F64) {
  (center, radius, color) = (lamp.position, lamp_radius * zoom, lamp.hue.color)
  if lamp.is_lit { glow(pen, center, radius * 3.0, "#ffffff", 0.6) }
  pen.fill_style = "#8aa3ad"
  pen.fill_rect(center.x - radius * 0.35, center.y - radius * 1.35, radius * 0.7, radius * 0.5)
  disc(pen, center, radius, if lamp.is_lit { color } else { "#0a2431" })
  ring(pen, center, radius, if lamp.is_lit { "#ffffffd9" } else { color }, 2.0 * zoom)
  words(pen, label, center, 17.0 * zoom, if lamp.is_lit { "#10202a" } else { color })
}

pub fn paint_fault(pen: Pen, lamp: Lamp, zoom: F64) {
  ring(pen, lamp.position, 26.0 * zoom, "#ff4d3d", 5.0 * zoom)
  badge = lamp.position + at(19.0, -19.0) * zoom
  disc(pen, badge, 10.0 * zoom, "#ff4d3d")
  words(pen, "!", badge, 16.0 * zoom, "#ffffff")
}

pub fn paint_crumbs(pen: Pen, crumbs: [Crumb]) {
  for crumb in crumbs {
    disc(pen, crumb.position, 2.4, tint("#fff0cf", tank.crumb_seconds - crumb.age))
  }
}
