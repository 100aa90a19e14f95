import ./vector { Vector }

pub const radius = 75.0

// From the side, a hoop is a gap between two rims. `facing` is the way through, and has length 1.
pub data Hoop { center: Vector, facing: Vector }

pub fn Hoop.rims(self) -> List<Vector> {
  [@center + @facing.sideways() * radius, @center - @facing.sideways() * radius]
}

// Whether a straight move goes between the rims, from the front of the hoop to the back.
pub fn Hoop.is_passed(self, from: Vector, to: Vector) -> Bool {
  before = (from - @center).dot(@facing)
  after = (to - @center).dot(@facing)
  if not (before < 0.0 and after >= 0.0) { return false }
  crossing = from + (to - from) * (before / (before - after))
  crossing.distance_to(@center) < radius
}
