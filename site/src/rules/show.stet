// The three shows, and the route of each.
import json { Json }
import ./basin { Basin }
import ./hoop { Hoop }
import ./lesson { Hue }
import ./steering { Lamp }
import ./vector { Vector, at }

pub const water_width = 1200.0
pub const water_height = 680.0
pub const starting_place = at(150.0, 400.0)

// A lamp hangs this far beyond its hoop, so that a fish on its way there swims through.
const lamp_setback = 140.0

pub table Show | title: Str | days: Int | seconds: Int {
  matinee      | "Matinee"  | 2         | 40
  duet         | "Duet"     | 3         | 50
  gala         | "Gala"     | 4         | 65
}

pub Show is Json

// The lamps in the order of the route, where they hang until the keeper moves them.
pub fn Show.lamps(self) -> List<Lamp> {
  match self {
    :matinee => [
      lamp(560.0, 190.0, :amber), lamp(1060.0, 290.0, :amber), lamp(640.0, 560.0, :amber),
    ]
    :duet => [
      lamp(520.0, 190.0, :amber),
      lamp(1060.0, 210.0, :rose),
      lamp(900.0, 570.0, :amber),
      lamp(330.0, 540.0, :rose),
    ]
    :gala => [
      lamp(470.0, 150.0, :amber),
      lamp(830.0, 560.0, :rose),
      lamp(1100.0, 190.0, :mint),
      lamp(660.0, 130.0, :amber),
      lamp(380.0, 570.0, :rose),
      lamp(110.0, 170.0, :mint),
    ]
  }
}

fn lamp(x: F64, y: F64, hue: Hue) -> Lamp { Lamp { position: at(x, y), hue } }

// Each hoop faces along the straight line from the last lamp to its own.
pub fn Show.hoops(self) -> List<Hoop> {
  var hoops = List<Hoop>(), from = starting_place
  for stop in @lamps() {
    facing = (stop.position - from).unit()
    hoops.push(Hoop { center: stop.position - facing * lamp_setback, facing })
    from = stop.position
  }

  hoops
}

pub fn Show.hues(self) -> List<Hue> {
  lamps = @lamps()
  Hue.all.filter(hue => lamps.any(stop => stop.hue == hue))
}

pub fn Show.basin(self) -> Basin {
  Basin { width: water_width, height: water_height, rims: @hoops().flat_map(hoop => hoop.rims()) }
}
