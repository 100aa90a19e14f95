// A show's route, days and seconds, and what makes them fit to play.
import json { Json }
import ./hoop { Hoop }
import ./lesson { Hue }
import ./steering { Lamp }
import ./vector { Vector, at }

pub const tank_width = 1200
pub const tank_height = 680
pub const grid = 10

const start_x = 150
const start_y = 400
pub const starting_place = at(F64(start_x), F64(start_y))

// A lamp hangs this far beyond its hoop, so that a fish on its way there swims through.
const lamp_setback = 140.0

pub const fewest_lamps = 2
pub const most_lamps = 8
pub const glass_gap = 100
pub const lamp_gap = 300
pub const hoop_gap = 160
pub const most_days = 5
pub const fewest_seconds = 20
pub const most_seconds = 120

// Rounding can bring slanting hoops that are just far enough apart a hair nearer.
const hair = 1e-9

pub type Across = Int where 0 <= it <= tank_width and it % grid == 0
pub type Down = Int where 0 <= it <= tank_height and it % grid == 0

// A lamp's color, and where it hangs until the keeper moves it on its cord.
pub data Stop { x: Across, y: Down, hue: Hue }
pub Stop is Json

pub fn Stop.position(self) -> Vector { at(F64(@x), F64(@y)) }

pub fn Stop.lamp(self) -> Lamp { Lamp { position: @position(), hue: @hue } }

pub data Course { lamps: List<Stop>, days: Int, seconds: Int }
pub Course is Json

pub type SoundCourse = Course where it.is_sound()

// Lamps and hoops count from 0 here.
pub type Fault =
  | lamp_count
  | near_glass(lamp: Int)
  | near_previous(lamp: Int)
  | close_hoops(earlier: Int, later: Int)
  | days
  | seconds

// Each hoop faces along the straight line from the last lamp to its own.
pub fn Course.hoop(self, index: Int) -> Hoop {
  require 0 <= index < @lamps.size

  from = if index == 0 { starting_place } else { @lamps[index - 1].position() }
  facing = (@lamps[index].position() - from).unit()
  Hoop { center: @lamps[index].position() - facing * lamp_setback, facing }
}

pub fn Course.hoops(self) -> List<Hoop> { List.filled_by(@lamps.size, index => @hoop(index)) }

pub fn Course.is_sound(self) -> Bool { @faults().is_empty() }

pub fn Course.faults(self) -> List<Fault> {
  claim result.is_empty() == is_by_the_book(self)

  // A link could have thousands of lamps, which would take too long to compare.
  if @lamps.size > most_lamps { return [:lamp_count] }
  var faults = List<Fault>()
  if @lamps.size < fewest_lamps { faults.push(:lamp_count) }
  if not (1 <= @days <= most_days) { faults.push(:days) }
  if not (fewest_seconds <= @seconds <= most_seconds) { faults.push(:seconds) }
  spec is_in_range = faults.is_empty()
  for index, lamp in @lamps {
    // No fault has been found just when every lamp so far is well placed.
    invariant faults.is_empty()
      == (is_in_range and every done in 0..index { is_well_placed(self, done) })

    if min(min(lamp.x, tank_width - lamp.x), min(lamp.y, tank_height - lamp.y)) < glass_gap {
      faults.push(:near_glass(index))
    }

    if @is_near_previous(index) { faults.push(:near_previous(index)) }
    spec was_clear = faults.is_empty()
    for earlier in 0..index {
      invariant faults.is_empty()
        == (was_clear and every done in 0..earlier { are_apart(self, done, index) })

      if @hoop(earlier).center.distance_to(@hoop(index).center) < F64(hoop_gap) - hair {
        faults.push(:close_hoops(earlier, index))
      }
    }
  }

  faults
}

fn Course.is_near_previous(self, index: Int) -> Bool {
  dx = @lamps[index].x - if index == 0 { start_x } else { @lamps[index - 1].x }
  dy = @lamps[index].y - if index == 0 { start_y } else { @lamps[index - 1].y }
  dx * dx + dy * dy < lamp_gap * lamp_gap
}

pub fn Fault.blames(self, index: Int) -> Bool {
  match self {
    :near_glass(lamp) | :near_previous(lamp) => lamp == index
    :close_hoops(earlier, later) => earlier == index or later == index
    :lamp_count | :days | :seconds => false
  }
}

// The rules again, with their own numbers, for the claim that the check above keeps to them.
spec fn is_by_the_book(course: Course) -> Bool {
  2 <= course.lamps.size <= 8
    and 1 <= course.days <= 5
    and 20 <= course.seconds <= 120
    and every index in 0..course.lamps.size { is_well_placed(course, index) }
}

spec fn is_well_placed(course: Course, index: Int) -> Bool {
  require 0 <= index < course.lamps.size

  lamp = course.lamps[index]
  dx = lamp.x - if index == 0 { 150 } else { course.lamps[index - 1].x }
  dy = lamp.y - if index == 0 { 400 } else { course.lamps[index - 1].y }
  100 <= lamp.x <= 1100
    and 100 <= lamp.y <= 580
    and dx * dx + dy * dy >= 300 * 300
    and every earlier in 0..index { are_apart(course, earlier, index) }
}

spec fn are_apart(course: Course, earlier: Int, later: Int) -> Bool {
  require 0 <= earlier < later < course.lamps.size

  not (course.hoop(earlier).center.distance_to(course.hoop(later).center) < 160.0 - 1e-9)
}
