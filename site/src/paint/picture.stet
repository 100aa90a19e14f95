// Puts the picture of a tank together, from the back to the front.
import browser
import ../rules/aquarium { Aquarium, cord_length, side_basin }
import ../rules/course { Course, glass_gap, starting_place, tank_height, tank_width }
import ../rules/names { name_of }
import ../rules/sardine { Id, temper_of }
import ../rules/steering { Lamp }
import ../rules/swimmer { Swimmer }
import ../rules/vector { Vector, at }
import ./brush { Pen, ring, tag }
import ./fish { Figure }
import ./props
import ./scenery

// The picture goes a little below the water, to leave room for the sand.
pub const main_size = at(F64(tank_width), F64(tank_height) + 40.0)
pub const side_size = at(side_basin.width, side_basin.height)

pub data Frame {
  // Seconds on the clock that sways the kelp and beats the tails.
  time: F64,

  // Seconds since the last tick. Fish are drawn that much further on, so that they glide.
  lag: F64,

  // How much to enlarge lamps and labels, on a small screen.
  zoom: F64 = 1.0,

  // When each fish last took a bite, on the same clock.
  bites: Map<Id, F64>,

  // The fish that the pointer is on.
  pointed_at: Id? = none,

  // The lamp that's being dragged.
  held_lamp: Int? = none,
}

// Fits a canvas to a number of pixels across, and sets its pen to draw in the tank's units.
pub fn prepare(pen: Pen, size: Vector, pixels: F64) {
  width = pixels.to_int_clamped(1, 2400)
  scale = F64(width) / size.x
  height = (size.y * scale).to_int_clamped(1, 2400)
  if pen.canvas.width != width { pen.canvas.width = width }
  if pen.canvas.height != height { pen.canvas.height = height }

  pen.set_transform(scale, 0, 0, scale, 0, 0)
  pen.line_cap = :round
  pen.line_join = :round
}

pub fn paint_main(pen: Pen, aquarium: Aquarium, frame: Frame) {
  // The number beside a hoop is that of the fish that have taken it, and all the hoops before it.
  claim before props.paint_count(_, gate, count, _) {
    aquarium.run is some(run) and any i, hoop in run.tally.hoops {
      identical(hoop, gate) and count == run.tally.passed.count(taken => taken > i)
    }
  }

  (hoops, lamps) = (aquarium.show.hoops(), aquarium.main.lamps)
  school = figures(aquarium, frame, is_side: false)
  scenery.paint(pen, main_size, scenery_time(frame))
  props.paint_route(pen, starting_place, hoops, lamps)
  for lamp in lamps { props.paint_light(pen, lamp, 230.0, frame.time) }
  if frame.held_lamp is some(index) and aquarium.show.lamps().get(index) is some(home) {
    ring(pen, home.position, cord_length, "#cdeefa47", 1.5)
  }

  fish.paint_ribbon(pen, school)
  for i, hoop in hoops { props.paint_hoop(pen, hoop, lamps[i], is_near_half: false) }
  fish.paint_school(pen, school, frame.time, frame.zoom.sqrt())
  props.paint_crumbs(pen, aquarium.main.crumbs)
  for i, hoop in hoops { props.paint_hoop(pen, hoop, lamps[i], is_near_half: true) }
  for i, lamp in lamps { props.paint_lamp(pen, lamp, "{i + 1}", frame.zoom) }
  if aquarium.run is some(run) {
    for i, hoop in hoops {
      props.paint_count(pen, hoop, run.tally.through(i + 1), frame.zoom)
    }
  }

  for figure in school {
    if frame.pointed_at == figure.id { paint_name_tag(pen, figure, frame.zoom) }
  }
}

// A course in the designer. A dashed line shows how near the glass a lamp may hang.
pub fn paint_plan(pen: Pen, course: Course, selected: Int?, at_fault: [Bool], zoom: F64) {
  hoops = course.hoops()
  lamps = List.filled_by(hoops.size, i => Lamp { ..course.lamps[i].lamp(), is_lit: selected == i })
  scenery.paint(pen, main_size, 0.0)
  pen.set_line_dash([8.0, 10.0])
  pen.stroke_style = "#cdeefa33"
  pen.line_width = 1.5 * zoom
  pen.stroke_rect(glass_gap, glass_gap, tank_width - 2 * glass_gap, tank_height - 2 * glass_gap)
  props.paint_route(pen, starting_place, hoops, lamps)
  tag(pen, "Start", starting_place, 16.0 * zoom, "#f2fbff")
  for lamp in lamps { props.paint_light(pen, lamp, 120.0, 0.0) }
  for i, hoop in hoops {
    for is_near_half in [false, true] {
      props.paint_hoop(pen, hoop, lamps[i], is_near_half: is_near_half)
    }
  }

  for i, lamp in lamps {
    props.paint_lamp(pen, lamp, "{i + 1}", zoom)
    if at_fault[i] { props.paint_fault(pen, lamp, zoom) }
  }
}

pub fn paint_side(pen: Pen, aquarium: Aquarium, frame: Frame) {
  pupils = figures(aquarium, frame, is_side: true)
  scenery.paint(pen, side_size, scenery_time(frame))
  if pupils.is_empty() { return }
  props.paint_light(pen, aquarium.lesson_lamp(), 120.0, frame.time)
  props.paint_lamp(pen, aquarium.lesson_lamp(), "", 0.6)
  props.paint_crumbs(pen, aquarium.side.crumbs)
  fish.paint_school(pen, pupils, frame.time, 1.45)
}

// The fish have to move, but the kelp and the light can hold still for someone who prefers that.
fn scenery_time(frame: Frame) -> F64 {
  if Window.matches_media("(prefers-reduced-motion: reduce)") { 0.0 } else { frame.time }
}

fn paint_name_tag(pen: Pen, figure: Figure, zoom: F64) {
  (place, boldness) = (figure.body.position, figure.sardine.boldness)
  ring(pen, place, 17.0 * zoom, "#ffffff", 2.0)
  above = if place.y > 60.0 * zoom { -38.0 } else { 38.0 }
  label = at(place.x.clamp(100.0 * zoom, main_size.x - 100.0 * zoom), place.y + above * zoom)
  text = "{name_of(figure.id)} · {temper_of(boldness).label} {boldness}"
  tag(pen, text, label, 16.0 * zoom, "#f2fbff")
}

fn figures(aquarium: Aquarium, frame: Frame, is_side: Bool = false) -> List<Figure> {
  // A tank shows just the fish that are in it, each with its own lesson, and only a fish that has
  // been counted twinkles.
  claim every id: Id {
    result.any(figure => figure.id == id) == (aquarium.season.is_netted(id) == is_side)
  }

  claim every figure in result {
    figure.sardine == aquarium.season.sardines[figure.id]
      and figure.is_home
        == (aquarium.run is some(run) and run.tally.passed[figure.id] == aquarium.show.hoops().size)
  }

  var found = List<Figure>()
  for id, body in aquarium.swimmers {
    if aquarium.season.is_netted(id) != is_side { continue }
    found.push(Figure {
      id,
      body: Swimmer { ..body, position: body.position + body.heading * (body.speed * frame.lag) },
      sardine: aquarium.season.sardines[id],
      is_home: aquarium.run is some(run) and run.tally.passed[id] == run.tally.hoops.size,
      since_bite: frame.bites.get(id).map(time => frame.time - time),
    })
  }

  found
}
