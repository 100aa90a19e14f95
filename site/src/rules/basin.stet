// The obstacles in a tank: its glass, and the rims of its hoops.
import ./vector { Vector, at }

const glass_margin = 70.0
const rim_margin = 30.0
const firmness = 3.0

pub data Basin { width: F64, height: F64, rims: List<Vector> = [] }

// Which way the obstacles near a point turn a fish. It's zero in open water.
pub fn Basin.push_at(self, point: Vector) -> Vector {
  var push = at(off_glass(point.x, @width), off_glass(point.y, @height))
  for rim in @rims {
    push += (point - rim).unit() * closeness(point.distance_to(rim), rim_margin)
  }

  push * firmness
}

pub spec fn Basin.is_outside(self, point: Vector) -> Bool {
  point.x < 0.0 or point.x > @width or point.y < 0.0 or point.y > @height
}

// The nearest point that's at least `margin` from the glass.
pub fn Basin.inside(self, point: Vector, margin: F64 = 0.0) -> Vector {
  at(min(max(point.x, margin), @width - margin), min(max(point.y, margin), @height - margin))
}

fn off_glass(along: F64, length: F64) -> F64 {
  closeness(along, glass_margin) - closeness(length - along, glass_margin)
}

// This is 1 at no distance, and falls to 0 at `margin`.
pub fn closeness(distance: F64, margin: F64) -> F64 { max(0.0, 1.0 - distance / margin) }
