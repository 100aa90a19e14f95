import ./lesson { Lesson }
import ./vector { at }

const open_water = Basin { width: 2000.0, height: 2000.0 }
const eastbound = Swimmer { position: at(1000.0, 1000.0) }
const untrained = Sardine { boldness: 50 }
const lamp_above = Lamp { position: at(1000.0, 500.0), hue: :amber, is_lit: true }

fn trained(boldness: Boldness, strength: Strength) -> Sardine {
  Sardine { boldness, lesson: Lesson { hue: :amber, strength } }
}

// Negative is upward on the screen.
fn swerve(sardine: Sardine, school: [Swimmer], lamps: [Lamp]) -> F64 {
  swim(eastbound, sardine, school, open_water, lamps).heading.y
}

fn fish_at(x: F64, y: F64) -> Swimmer { Swimmer { position: eastbound.position + at(x, y) } }

test "a fish turns toward a neighbor, away from one that's too close, and ignores a far one" {
  expect swerve(untrained, [fish_at(0.0, 114.0)], []) > 0.0
  expect swerve(untrained, [fish_at(0.0, 5.0)], []) < 0.0
  expect swerve(untrained, [fish_at(0.0, 116.0)], []) == 0.0
}

test "a fish that dashes is followed before one that cruises" {
  dasher = Swimmer { ..fish_at(40.0, -40.0), speed: 130.0 }
  expect swerve(untrained, [dasher, fish_at(40.0, 40.0), fish_at(50.0, 40.0)], []) < 0.0
}

test "only a fish that remembers a lit lamp turns to it" {
  expect swerve(trained(50, 100), [], [lamp_above]) < 0.0
  expect swerve(untrained, [], [lamp_above]) == 0.0
  expect swerve(trained(50, 100), [], [Lamp { ..lamp_above, hue: :rose }]) == 0.0
  expect swerve(trained(50, 100), [], [Lamp { ..lamp_above, is_lit: false }]) == 0.0
}

test "of two lamps that it remembers, a fish takes the nearer" {
  lamp_below = Lamp { ..lamp_above, position: at(1000.0, 1200.0) }
  expect swerve(trained(50, 100), [], [lamp_above, lamp_below]) > 0.0
}

test "a bold fish leaves the school for its lamp, where a shy or forgetful one stays" {
  school = [fish_at(20.0, 90.0), fish_at(40.0, 80.0)]
  expect swerve(trained(95, 100), school, [lamp_above]) < 0.0
  expect swerve(trained(5, 100), school, [lamp_above]) > 0.0
  expect swerve(trained(95, 20), school, [lamp_above]) > 0.0
}

test "a fish turns from a rim and from the glass, and never leaves the water" {
  basin = Basin { width: 300.0, height: 200.0, rims: [at(160.0, 105.0)] }
  var fish = Swimmer { position: at(150.0, 100.0) }
  expect swim(fish, untrained, [], basin, []).heading.y < 0.0
  for _ in 0..600 {
    fish = swim(fish, untrained, [], basin, [])
    expect 0.0 < fish.position.x < 300.0 and 0.0 < fish.position.y < 200.0
  }
}

// The lamp is straight up and the school straight ahead, so each has an axis to itself.
test "what a trained fish gives to its lamp, it takes from the school" (
  boldness: Boldness,
  strength: Strength,
) {
  company = Urge { direction: at(1.0, 0.0) }
  wish = weigh_lamp(eastbound, trained(boldness, strength), company, [lamp_above]).direction
  share = F64(devotion(strength, boldness)) / 10_000.0
  expect wish.y.is_near(-2.4 * share, 1e-9) and wish.x.is_near(1.0 - share, 1e-9)
}

test devotion {
  100, 0   => 2000
  100, 100 => 8500
  20, 50   => 1040
}

test "trained or not, a fish turns from a crowding neighbor and a near rim, but not a far rim" {
  lamp_ahead = Lamp { ..lamp_above, position: at(1500.0, 1000.0) }
  for sardine in [untrained, trained(100, 100)] {
    expect swerve(sardine, [fish_at(0.0, 5.0)], [lamp_ahead]) < 0.0
    for (gap, does_turn) in [(29.0, true), (31.0, false)] {
      basin = Basin { ..open_water, rims: [eastbound.position + at(0.0, gap)] }
      turn = swim(eastbound, sardine, [], basin, [lamp_ahead]).heading.y
      expect if does_turn { turn < 0.0 } else { turn == 0.0 }
    }
  }
}

test "a fish turns no more than 4.4 radians a second, even for a lamp that's right behind it" {
  lamp_behind = Lamp { ..lamp_above, position: at(500.0, 1001.0) }
  turned = swim(eastbound, trained(100, 100), [], open_water, [lamp_behind])
  expect turned.heading.angle().is_near(4.4 / 30.0, 1e-9)
}
