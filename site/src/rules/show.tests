import ./course { dash, random_course }

pub fn designed(course: SoundCourse) -> Show {
  :designed(Design { id: "1", title: "Dash", course })
}

// A built-in show for one seed in four, and otherwise a random design.
pub fn any_show(seed: Int) -> Show {
  if seed % 4 == 0 { built_in_shows[seed / 4 % 3] } else { designed(random_course(seed)) }
}

test "a show is saved as before if it's built in, and can't be read if its course isn't sound" {
  expect json.encode(Show.duet) == `"duet"` and json.try_decode<Show>(`"gala"`) == Show.gala
  saved = json.encode(designed(dash()))
  expect json.try_decode<Show>(saved) == designed(dash())
  expect json.try_decode<Show>(saved.replace("750", "740")) is none
}

test "the straight line from each lamp to the next goes through that lamp's hoop" {
  for show in built_in_shows {
    var from = course.starting_place
    for i, stop in show.lamps() {
      expect show.hoops()[i].is_passed(from, stop.position)
      from = stop.position
    }
  }
}

test "every rim is in the water" {
  for show in built_in_shows {
    basin = show.basin()
    expect basin.rims.all(rim => basin.inside(rim) == rim)
  }
}

expect built_in_shows.map(show => show.hues().size) == [1, 2, 3]
expect built_in_shows.map(show => show.basin().rims.size) == [6, 8, 12]
expect built_in_shows.map(show => (show.days(), show.seconds())) == [(2, 40), (3, 50), (4, 65)]
