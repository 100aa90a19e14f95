// A design that's being worked on, which needn't be sound yet.
import ./course {
  Across, Course, Down, Fault, Stop, fewest_lamps, fewest_seconds, glass_gap, grid, hoop_gap,
  lamp_gap, most_days, most_lamps, most_seconds, starting_place, tank_height, tank_width,
}
import ./vector { Vector, at }

// The title, the days and the seconds are as they were typed.
pub data Draft { title: Text, lamps: List<Stop>, days: Text, seconds: Text }

pub fn Draft.new(title: Str, course: Course) -> Draft {
  Draft { title, lamps: course.lamps, days: "{course.days}", seconds: "{course.seconds}" }
}

// Anything but a whole number counts as 0, which is a fault in either field.
pub fn Draft.course(self) -> Course {
  Course { lamps: @lamps, days: @days.to_int() else 0, seconds: @seconds.to_int() else 0 }
}

// Puts a lamp on the nearest point of the grid that's in the tank.
pub fn Draft.place_lamp(edit self, index: Int, point: Vector) {
  @lamps[index].x =
    Across(grid * (point.x / F64(grid)).round().to_int_clamped(0, tank_width / grid))
  @lamps[index].y = Down(grid * (point.y / F64(grid)).round().to_int_clamped(0, tank_height / grid))
}

pub fn Draft.can_add_lamp(self) -> Bool { @lamps.size < most_lamps }

// The new lamp has the last one's color. It goes straight on, or as near to there as it can without
// being at fault.
pub fn Draft.add_lamp(edit self) {
  if not @can_add_lamp() { return }
  index = @lamps.size
  from = @lamps.last()?.position() else starting_place
  ahead = from + (@course().hoops().last()?.facing else at(1.0, 0.0)) * F64(lamp_gap)
  @lamps.push(Stop { x: 0, y: 0, hue: @lamps.last()?.hue else :amber })
  for point in grid_points().sorted_by(point => point.distance_to(ahead).ordered_bits()) {
    @place_lamp(index, point)
    if not @course().faults().any(fault => fault.blames(index)) { return }
  }

  @place_lamp(index, ahead)
}

fn grid_points() -> List<Vector> {
  var points = List<Vector>()
  for x in 0..=tank_width by grid {
    for y in 0..=tank_height by grid { points.push(at(F64(x), F64(y))) }
  }

  points
}

// The nearest lamp that's within reach. Of two in the same place, it's the one that's selected.
pub fn Draft.lamp_near(self, point: Vector, reach: F64, selected: Int?) -> Int? {
  List
    .filled_by(@lamps.size, index => Int(index))
    .filter(index => @lamps[index].position().distance_to(point) < reach)
    .min_by(
      index => (@lamps[index].position().distance_to(point).ordered_bits(), index != selected)
    )
}

pub fn describe(fault: Fault) -> Text {
  match fault {
    :lamp_count => "A show needs {fewest_lamps} to {most_lamps} lamps."
    :near_glass(lamp) => "Lamp {lamp + 1} is too near the glass. Keep it {glass_gap} away."
    :near_previous(0) => "Lamp 1 is too near the start. Keep it {lamp_gap} away."
    :near_previous(lamp) => "Lamp {lamp + 1} is too near lamp {lamp}. Keep it {lamp_gap} away."
    :close_hoops(earlier, later) =>
      "Hoops {earlier + 1} and {later + 1} are too close. Keep them {hoop_gap} apart."
    :days => "The days must be a whole number from 1 to {most_days}."
    :seconds => "The seconds must be a whole number from {fewest_seconds} to {most_seconds}."
  }
}
