import ./course { course_through, dash, longest, random_course }
import ./show { built_in_shows }

test "a copy of any show has just its course" {
  for show in built_in_shows { expect Draft("", show.course()).course() == show.course() }
}

test "days and seconds that aren't whole numbers are faults" {
  typed = each("", "2.5", "30.5", "two", "-1", "99999999999999999999")
  expect Draft { ..Draft("", dash()), days: typed, seconds: typed }.course().faults()
    == [:days, :seconds]
}

test "a lamp snaps to the nearest multiple of 10, and stays in the tank" {
  var draft = Draft("", dash())
  for (point, x, y) in [
    (at(744.9, 405.1), 740, 410), (at(-30.0, 719.0), 0, 680), (at(1206.0, 4.0), 1200, 0),
  ] {
    draft.place_lamp(1, point)
    expect draft.lamps == [dash().lamps[0], Stop { x: Across(x), y: Down(y), hue: :rose }]
  }
}

test "lamps are added straight on from the start, and there's no ninth" {
  var draft = Draft("", course_through([]))
  for _ in 0..3 { draft.add_lamp() }
  expect draft.lamps.map(lamp => lamp.position())
    == [at(450.0, 400.0), at(750.0, 400.0), at(1050.0, 400.0)]
  draft = Draft("", longest())
  draft.add_lamp()
  expect draft.course() == longest()
}

test "a new lamp keeps a sound course sound, and moves no other" {
  for seed in 0..20 {
    course = random_course(seed)
    var draft = Draft("", course)
    draft.add_lamp()
    expect draft.course().is_sound() and draft.lamps.size == min(course.lamps.size + 1, 8)
    expect draft.lamps[..course.lamps.size] == course.lamps
  }
}

test "the pointer picks the nearest lamp in reach, or of two in one place the selected one" {
  draft = Draft("", course_through([(450, 400), (470, 400), (470, 400)]))
  expect draft.lamp_near(at(459.0, 400.0), 28.0, 2) == 0
  expect draft.lamp_near(at(461.0, 400.0), 28.0, 2) == 2
  expect draft.lamp_near(at(461.0, 400.0), 28.0, 0) == 1
  expect draft.lamp_near(at(500.0, 400.0), 28.0, 2) is none
}
