import random

// The lamps take the three colors in turn.
pub fn course_through(places: [(Int, Int)]) -> Course {
  lamps = List.filled_by(places.size, i => Stop {
    x: Across(places[i].0),
    y: Down(places[i].1),
    hue: Hue.all[i % 3],
  })

  Course { lamps, days: 1, seconds: 20 }
}

pub fn dash() -> SoundCourse { course_through([(450, 400), (750, 400)]) }

pub fn longest() -> SoundCourse {
  course_through([
    (530, 300), (980, 540), (860, 120), (360, 140), (730, 400), (360, 510), (100, 230), (910, 110),
  ])
}

// Lamps are tried at random, and those that would make a fault are left out.
pub fn random_course(seed: Int) -> SoundCourse {
  var rng = random.new(seed)
  var course = Course { lamps: [], days: 1 + rng.below(5), seconds: 20 + rng.below(101) }
  count = 2 + rng.below(7)
  while course.lamps.size < count {
    (x, y) = (Across(10 * rng.below(121)), Down(10 * rng.below(69)))
    course.lamps.push(Stop { x, y, hue: Hue.all[rng.below(3)] })
    if course.faults().any(fault => fault != :lamp_count) { _ = course.lamps.pop() }
  }

  course
}

fn faults_of(places: [(Int, Int)]) -> List<Fault> { course_through(places).faults() }

test "each hoop is 140 before its lamp, and faces away from the previous one" {
  expect dash().hoops() == [
    Hoop { center: at(310.0, 400.0), facing: at(1.0, 0.0) },
    Hoop { center: at(610.0, 400.0), facing: at(1.0, 0.0) },
  ]
  slanting = course_through([(450, 400), (690, 220)]).hoop(1)
  expect slanting.center.distance_to(at(578.0, 304.0)) < 1e-9
  expect slanting.facing.distance_to(at(0.8, -0.6)) < 1e-9
}

test "a course has 2 to 8 lamps" {
  expect faults_of([]) == [:lamp_count] and faults_of([(450, 400)]) == [:lamp_count]
  var ninth: Course = longest()
  ninth.lamps.push(Stop { x: 1100, y: 580, hue: :amber })
  expect ninth.faults() == [:lamp_count]
  expect faults_of(List.filled(50_000, (450, 400))) == [:lamp_count]
}

test "a lamp is at least 100 from each side of the glass" {
  for (good, bad) in [
    ((750, 580), (750, 590)),
    ((750, 100), (750, 90)),
    ((1100, 400), (1110, 400)),
    ((100, 100), (90, 100)),
  ] {
    expect faults_of([(450, 400), good]) == [] and faults_of([(450, 400), bad]) == [:near_glass(1)]
  }
}

test "a lamp is at least 300 from the previous one, or the first from the start" {
  expect faults_of([(450, 400), (740, 400)]) == [:near_previous(1)]
  expect faults_of([(440, 400), (750, 400)]) == [:near_previous(0)]
  expect faults_of([(390, 220), (630, 400)]) == []
  expect faults_of([(450, 400), (450, 400)]).has(:near_previous(1))
}

test "any two hoops are at least 160 apart, and both their lamps are at fault if not" {
  expect faults_of([(600, 400), (160, 400)]) == []
  expect faults_of([(600, 400), (170, 400)]) == [:close_hoops(0, 1)]
  expect faults_of([(600, 400), (1000, 200), (300, 450)]) == [:close_hoops(0, 2)]
  expect [0, 1, 2].map(lamp => Fault.close_hoops(0, 2).blames(lamp)) == [true, false, true]
}

// The two hoops face the same way, so they're just as far apart as their lamps.
test "slanting hoops that are exactly 160 apart are far enough" {
  for x in 500..=900 by 10 {
    for y in 100..=400 by 10 {
      places = [(x - 400, y + 110), (x, y), (x - 240, y + 110), (x + 160, y)]
      expect not faults_of(places).has(:close_hoops(1, 3))
    }
  }
}

test "a course has 1 to 5 days and 20 to 120 seconds" {
  expect [0, 1, 5, 6].map(days => Course { ..dash(), days }.faults()) == [[:days], [], [], [:days]]
  expect [19, 20, 120, 121].map(seconds => Course { ..dash(), seconds }.faults())
    == [[:seconds], [], [], [:seconds]]
}

test "on any sound course, the rims are in the water, and the route goes through each hoop" (
  seed: u16,
) {
  course = random_course(seed)
  var from = starting_place
  for i, hoop in course.hoops() {
    expect hoop.is_passed(from, course.lamps[i].position())
    expect hoop.rims().all(rim => 0.0 < rim.x < 1200.0 and 0.0 < rim.y < 680.0)
    from = course.lamps[i].position()
  }
}
