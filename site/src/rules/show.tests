test "the straight line from each lamp to the next goes through that lamp's hoop" {
  for show in Show.all {
    var from = course.starting_place
    for i, stop in show.lamps() {
      expect show.hoops()[i].is_passed(from, stop.position)
      from = stop.position
    }
  }
}

test "every rim is in the water" {
  for show in Show.all {
    basin = show.basin()
    expect basin.rims.all(rim => basin.inside(rim) == rim)
  }
}

expect Show.all.map(show => show.hues().size) == [1, 2, 3]
expect Show.all.map(show => show.basin().rims.size) == [6, 8, 12]
expect Show.all.map(show => (show.days(), show.seconds())) == [(2, 40), (3, 50), (4, 65)]
