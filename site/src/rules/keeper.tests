// These play whole runs, to show that the rules add up to the game that the page describes.
import ./show { built_in_shows, designed }
import ./course

fn total_of(take aquarium: Aquarium) -> Int {
  while aquarium.is_running() { conduct(edit aquarium) }
  aquarium.run?.tally.total() else panic("no run was started")
}

test "five good pupils for each lamp can lead the school round every show" {
  set_time_limit(120s)
  for show in built_in_shows { expect total_of(rehearsing(show, 1)) >= 190 }
}

test "they can earn a star on a designed show too" {
  set_time_limit(120s)
  expect total_of(rehearsing(designed(course.Course { ..course.dash(), days: 2 }), 1)) >= 100
}

test "an untrained school doesn't find the route" {
  set_time_limit(120s)
  var aquarium = Aquarium(:matinee, new_season(:matinee, 1))
  aquarium.start(:rehearsal)
  expect total_of(aquarium) == 0
}

test "a school that's left alone cruises in line, and doesn't collapse into a swarm" {
  set_time_limit(120s)
  var aquarium = Aquarium(:matinee, new_season(:matinee, 1))
  var order = 0.0
  for _ in 0..20 {
    for _ in 0..30 { _ = aquarium.tick() }
    east = aquarium.swimmers.sum(fish => fish.heading.x)
    south = aquarium.swimmers.sum(fish => fish.heading.y)
    order += east.hypot(south) / 200.0
  }

  expect order / 20.0 > 0.7
}

// One run can go either way, so this adds up several schools.
test "shy pupils lead far fewer fish home than bold ones" {
  set_time_limit(120s)
  shy = [1, 2, 3].sum(seed => total_of(rehearsing(:matinee, seed, boldness: 10)))
  bold = [1, 2, 3].sum(seed => total_of(rehearsing(:matinee, seed, boldness: 85)))
  expect shy * 2 < bold
}

test "rival lamps split the school" {
  set_time_limit(120s)
  var aquarium = rehearsing(:duet, 1)
  aquarium.switch_lamp(3)
  for _ in 0..10 * 30 { _ = aquarium.tick() }
  for lamp in aquarium.main.lamps.filter(lamp => lamp.is_lit) {
    expect aquarium.swimmers.count(fish => fish.position.distance_to(lamp.position) < 170.0) >= 30
  }
}

test "the next lamp wraps round between runs, but a run stops at its last" {
  var aquarium = Aquarium(:matinee, new_season(:matinee, 1))
  expect next_lamp(aquarium) == 0
  aquarium.light_only(2)
  expect next_lamp(aquarium) == 0
  aquarium.start(:rehearsal)
  expect next_lamp(aquarium) == 1
  aquarium.light_only(2)
  expect next_lamp(aquarium) is none
  aquarium.light_only(none)
  expect next_lamp(aquarium) == 0
}

// How many ticks of a matinee have a leader with fewer than ten fish in sight.
fn ticks_astray(boldness: Int) -> Int {
  var aquarium = rehearsing(:matinee, 1, boldness: boldness), ticks = 0
  leaders = aquarium.season.pupils.map(pupil => pupil.id)
  while aquarium.is_running() {
    conduct(edit aquarium)
    school = aquarium.swimmers
    if leaders.any(id => school.count(other => school[id].can_see(other)) < 10) { ticks += 1 }
  }

  ticks
}

test "the boldest leaders leave the school behind for a while, and shy ones never do" {
  set_time_limit(120s)
  expect ticks_astray(100) >= 30 and ticks_astray(10) == 0
}
