import ./lesson { Lesson }
import ./vector { at }

const open_water = Basin { width: 2000.0, height: 2000.0 }
const eastbound = Swimmer { position: at(1000.0, 1000.0) }
const untrained = Sardine { boldness: 50 }
const lamp_above = Lamp { position: at(1000.0, 500.0), hue: :amber, is_lit: true }

fn trained(boldness: Boldness, strength: Strength) -> Sardine {
  Sardine { boldness, lesson: Lesson { hue: :amber, strength } }
}

// Negative is upward on the screen.
fn swerve(sardine: Sardine, school: [Swimmer], lamps: [Lamp]) -> F64 {
  swim(eastbound, sardine, school, open_water, lamps).heading.y
}

fn fish_at(x: F64, y: F64) -> Swimmer { Swimmer { position: eastbound.position + at(x, y) } }

test "a fish turns toward a neighbor, away from one that's too close, and ignores a far one" {
  expect swerve(untrained, [fish_at(0.0, 114.0)], []) > 0.0
  expect swerve(untrained, [fish_at(0.0, 5.0)], []) < 0.0
  expect swerve(untrained, [fish_at(0.0, 116.0)], []) == 0.0
}

test "a fish that dashes is followed before one that cruises" {
  dasher = Swimmer { ..fish_at(40.0, -40.0), speed: 130.0 }
  expect swerve(untrained, [dasher, fish_at(40.0, 40.0), fish_at(50.0, 40.0)], []) < 0.0
}

test "only a fish that remembers a lit lamp turns to it" {
  expect swerve(trained(50, 100), [], [lamp_above]) < 0.0
  expect swerve(untrained, [], [lamp_above]) == 0.0
  expect swerve(trained(50, 100), [], [Lamp { ..lamp_above, hue: :rose }]) == 0.0
  expect swerve(trained(50, 100), [], [Lamp { ..lamp_above, is_lit: false }]) == 0.0
}

test "of two lamps that it remembers, a fish takes the nearer" {
  lamp_below = Lamp { ..lamp_above, position: at(1000.0, 1200.0) }
  expect swerve(trained(50, 100), [], [lamp_above, lamp_below]) > 0.0
}

test "a bold fish leaves the school for its lamp, where a shy or forgetful one stays" {
  school = [fish_at(20.0, 90.0), fish_at(40.0, 80.0)]
  expect swerve(trained(95, 100), school, [lamp_above]) < 0.0
  expect swerve(trained(5, 100), school, [lamp_above]) > 0.0
  expect swerve(trained(95, 20), school, [lamp_above]) > 0.0
}

test "a fish turns from a rim and from the glass, and never leaves the water" {
  basin = Basin { width: 300.0, height: 200.0, rims: [at(160.0, 105.0)] }
  var fish = Swimmer { position: at(150.0, 100.0) }
  expect swim(fish, untrained, [], basin, []).heading.y < 0.0
  for _ in 0..600 {
    fish = swim(fish, untrained, [], basin, [])
    expect 0.0 < fish.position.x < 300.0 and 0.0 < fish.position.y < 200.0
  }
}
