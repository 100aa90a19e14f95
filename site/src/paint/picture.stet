// Puts the picture of a tank together, from the back to the front.
import browser
import ../rules/aquarium { Aquarium }
import ../rules/show
import ../rules/swimmer { Swimmer }
import ../rules/vector { Vector, at }
import ./brush { Pen }
import ./fish { Figure }
import ./props
import ./scenery

// The picture goes a little below the water, to leave room for the sand.
pub const main_size = at(show.water_width, show.water_height + 40.0)

pub data Frame {
  // Seconds on the clock that sways the kelp and beats the tails.
  time: F64,

  // Seconds since the last tick. Fish are drawn that much further on, so that they glide.
  lag: F64,

  // How much to enlarge lamps and labels, on a small screen.
  zoom: F64,
}

// Fits a canvas to a number of pixels across, and sets its pen to draw in the tank's units.
pub fn prepare(pen: Pen, size: Vector, pixels: F64) {
  width = pixels.to_int_clamped(1, 2400)
  scale = F64(width) / size.x
  if pen.canvas.width != width {
    pen.canvas.width = width
    pen.canvas.height = (size.y * scale).floor()
  }

  pen.set_transform(scale, 0, 0, scale, 0, 0)
  pen.line_cap = :round
  pen.line_join = :round
}

pub fn paint_main(pen: Pen, aquarium: Aquarium, frame: Frame) {
  (hoops, lamps) = (aquarium.show.hoops(), aquarium.main.lamps)
  school = figures(aquarium, frame, is_side: false)
  scenery.paint(pen, main_size, frame.time)
  props.paint_route(pen, show.starting_place, hoops)
  for lamp in lamps { props.paint_light(pen, lamp, 230.0, frame.time) }
  fish.paint_ribbon(pen, school)
  for i, hoop in hoops { props.paint_hoop(pen, hoop, lamps[i], is_near_half: false) }
  fish.paint_school(pen, school, frame.time, frame.zoom.sqrt())
  props.paint_crumbs(pen, aquarium.main.crumbs)
  for i, hoop in hoops { props.paint_hoop(pen, hoop, lamps[i], is_near_half: true) }
  for i, lamp in lamps { props.paint_lamp(pen, lamp, "{i + 1}", frame.zoom) }
  if aquarium.run is some(run) {
    for i, hoop in hoops {
      props.paint_count(pen, hoop, run.tally.through(i + 1), frame.zoom)
    }
  }
}

fn figures(aquarium: Aquarium, frame: Frame, is_side: Bool = false) -> List<Figure> {
  var found = List<Figure>()
  for id, body in aquarium.swimmers {
    if aquarium.season.is_netted(id) != is_side { continue }
    found.push(Figure {
      id,
      body: Swimmer { ..body, position: body.position + body.heading * (body.speed * frame.lag) },
      sardine: aquarium.season.sardines[id],
      is_home: aquarium.run is some(run) and run.tally.passed[id] == run.tally.hoops.size,
    })
  }

  found
}
