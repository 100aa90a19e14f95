// A fish's body, which is all that another fish can see of it. Lengths are in the tank's units,
// of which a sardine is about 20 long.
import json { Json }
import ./vector { Vector, at }

pub const ticks_a_second = 30
pub const tick_seconds = 1.0 / F64(ticks_a_second)
pub const cruising_speed = 80.0
pub const sight = 115.0

const slowest_speed = 25.0
const dash_speed = 60.0
const sharpest_turn = 4.4 * tick_seconds

// `heading` has length 1.
pub data Swimmer { position: Vector, heading: Vector = at(1.0, 0.0), speed: F64 = cruising_speed }
pub Swimmer is Json

// What a fish would like to do. A hurry of 0 is a cruise, and 1 is a dash.
pub data Urge { direction: Vector = Vector {}, hurry: F64 = 0.0 }
pub Urge is vector

pub fn Swimmer.hurry(self) -> F64 { max(0.0, (@speed - cruising_speed) / dash_speed) }

// Whether it's moving as a fish can. Even the boldest leader's hurry is well short of 2.
pub fn Swimmer.is_lifelike(self) -> Bool {
  @heading.length().is_near(1.0, 1e-6) and @speed > 0.0 and @hurry() < 2.0
}

pub fn Swimmer.can_see(self, other: Swimmer) -> Bool {
  claim if result { @position.distance_to(other.position) < sight }

  0.0 < @position.distance_to(other.position) < sight
}

// One tick later. A fish can only turn and change its speed gradually.
pub fn Swimmer.moved_by(self, urge: Urge) -> Swimmer {
  wanted_turn = @heading.cross(urge.direction).atan2(@heading.dot(urge.direction))
  turn = (wanted_turn * 0.21).clamp(-sharpest_turn, sharpest_turn)
  heading = (@heading * turn.cos() + @heading.sideways() * turn.sin()).unit()
  wanted_speed = max(slowest_speed, cruising_speed + dash_speed * urge.hurry)
  speed = @speed + (wanted_speed - @speed) * 0.1
  Swimmer { position: @position + heading * (speed * tick_seconds), heading, speed }
}
