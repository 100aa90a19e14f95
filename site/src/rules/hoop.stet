import ./vector { Vector }

pub const radius = 75.0

// From the side, a hoop is a gap between two rims. `facing` is the way through, and has length 1.
pub data Hoop { center: Vector, facing: Vector }

pub fn Hoop.rims(self) -> List<Vector> {
  [@center + @facing.sideways() * radius, @center - @facing.sideways() * radius]
}

// How far a point is beyond the hoop, in the direction of its arrow. In front, it's negative.
spec fn Hoop.depth_of(self, point: Vector) -> F64 {
  (point.x - @center.x) * @facing.x + (point.y - @center.y) * @facing.y
}

// Whether a straight move goes between the rims, from the front of the hoop to the back.
pub fn Hoop.is_passed(self, from: Vector, to: Vector) -> Bool {
  claim if result { @depth_of(from) < 0.0 <= @depth_of(to) }

  before = (from - @center).dot(@facing)
  after = (to - @center).dot(@facing)
  if not (before < 0.0 and after >= 0.0) { return false }
  crossing = from + (to - from) * (before / (before - after))
  crossing.distance_to(@center) < radius
}

// A fish can't pass by keeping still, by going both ways, or twice without coming back round.
pub proof fn is_one_way(hoop: Hoop, from: Vector, to: Vector, onward: Vector) {
  claim not hoop.is_passed(from, from)
  claim if hoop.is_passed(from, to) { not hoop.is_passed(to, onward) }
}
