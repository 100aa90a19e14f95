import math { pi }
import ./vector { at, from_angle }

const upright = Hoop { center: at(100.0, 200.0), facing: at(1.0, 0.0) }

test "a hoop is passed between its rims, in one direction" {
  expect upright.is_passed(at(98.0, 274.0), at(102.0, 274.0))
  expect not upright.is_passed(at(98.0, 276.0), at(102.0, 276.0))
  expect not upright.is_passed(at(98.0, 124.0), at(102.0, 124.0))
  expect not upright.is_passed(at(102.0, 200.0), at(98.0, 200.0))
  expect not upright.is_passed(at(90.0, 200.0), at(99.0, 200.0))
}

test "a fish that pauses exactly in the hoop passes it once" {
  expect upright.is_passed(at(96.0, 200.0), at(100.0, 200.0))
  expect not upright.is_passed(at(100.0, 200.0), at(104.0, 200.0))
}

test "a slanting move is judged where it crosses, and not where it ends" {
  expect upright.is_passed(at(99.0, 270.0), at(109.0, 290.0))
  expect not upright.is_passed(at(99.0, 280.0), at(109.0, 260.0))
}

test "a tilted hoop has tilted rims" {
  tilted = Hoop { center: at(0.0, 0.0), facing: at(0.6, 0.8) }
  expect tilted.rims() == [at(-60.0, 45.0), at(60.0, -45.0)]
  expect tilted.is_passed(at(-59.0, 38.0), at(-53.0, 46.0))
  expect not tilted.is_passed(at(-67.0, 44.0), at(-61.0, 52.0))
}

type Offset = Int where -100 <= it <= 100
type Stride = Int where 1 <= it <= 6
type Degrees = Int where 0 <= it < 360

// The move is made from where it crosses, so the answer is known without working that out. Half a
// unit keeps the crossing off the very rim.
test "at any tilt and slant, a move passes just when it crosses between the rims, going forward" (
  tilt: Degrees,
  offset: Offset,
  slant: Offset,
  lead_in: Stride,
  follow_through: Stride,
) {
  facing = from_angle(F64(tilt) * pi / 180.0)
  along = at(facing.y, -facing.x)
  tilted = Hoop { center: at(300.0, 200.0), facing }
  crossing = tilted.center + along * (F64(offset) + 0.5)
  step = facing + along * (F64(slant) / 20.0)
  (from, to) = (crossing - step * F64(lead_in), crossing + step * F64(follow_through))
  expect tilted.is_passed(from, to) == (-75 <= offset < 75)
  expect not tilted.is_passed(to, from)
}
