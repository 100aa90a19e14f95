fn three_days() -> Season { Season(List.filled(school_size, Boldness(50)), 3) }

fn teach(edit season: Season, id: Id, hue: Hue) {
  expect season.net(id)
  for _ in 0..5 { season.feed(id, hue) }
  season.release(id)
}

test "a sixth pupil has to wait for tomorrow, but today's can come back" {
  var season = three_days()
  for id in 0..5 { teach(edit season, id, :amber) }
  expect not season.net(5)
  expect season.net(4)
  season.sleep()
  expect not season.is_netted(4)
  expect season.net(5)
}

test "a fish that's put back unfed frees its place" {
  var season = three_days()
  for id in 0..5 { expect season.net(id) }
  season.release(2)
  expect season.net(9)
  expect season.pupils.map(pupil => Int(pupil.id)) == [0, 1, 3, 4, 9]
}

test "food in the big tank teaches nobody a new lamp" {
  var season = three_days()
  teach(edit season, 0, :amber)
  season.feed(0, :rose)
  season.feed(1, :rose)
  expect season.sardines[0].lesson == Lesson { hue: :amber, strength: 100 }
  expect season.sardines[1].lesson is none
}

test "a lesson fades overnight unless it was rewarded that day" {
  var season = three_days()
  for id in 0..2 { teach(edit season, id, :mint) }
  season.sleep()
  season.feed(0, :mint)
  season.sleep()
  expect season.sardines[..3].map(fish => strength_for(fish.lesson, :mint)) == [100, 65, 0]
  season.sleep()
  expect season.day == 3
}

type Few = Int where 0 <= it < 8
type Step = lesson(Few, Hue) | net(Few) | release(Few) | feed(Few, Hue) | disappoint(Few) | sleep

test "whatever the keeper does, at most five fish take up a new lamp in a day" (steps: List<Step>) {
  var season = three_days()
  var learners = Set<Int>()
  for step in steps {
    before = copy season
    match step {
      :lesson(id, hue) => if season.net(id) { teach(edit season, id, hue) }
      :net(id) => _ = season.net(id)
      :release(id) => season.release(id)
      :feed(id, hue) => season.feed(id, hue)
      :disappoint(id) => season.disappoint(id)
      :sleep => season.sleep()
    }

    if season.day != before.day { learners = Set<Int>() }
    for id, fish in season.sardines {
      if fish.lesson is some(now) and before.sardines[id].lesson?.hue != now.hue {
        learners.add(id)
      }
    }

    expect learners.size <= 5
  }
}

test "a season has begun once any one pupil has eaten, or a night has passed" {
  var season = three_days(), slept = three_days()
  expect not season.has_begun()
  expect season.net(0) and season.net(1) and not season.has_begun()
  season.feed(1, :amber)
  slept.sleep()
  expect season.has_begun() and slept.has_begun()
}

fn is_readable(pupils: [Int], treats: Int = 3) -> Bool {
  fish = List.filled(school_size, `{"boldness":50}`).join(",")
  places = pupils.map(id => "\{\"id\":{id}}").join(",")
  saved = "\{\"sardines\":[{fish}],\"last_day\":2,\"pupils\":[{places}],\"treats\":{treats}}"
  json.try_decode<Season>(saved) is not none
}

test "a saved season is refused if it has six pupils, one pupil twice or a fourth treat" {
  expect is_readable([0, 1, 2, 3, 4])
  expect not is_readable([0, 1, 2, 3, 4, 5]) and not is_readable([0, 1, 0])
  expect not is_readable([0], treats: 4)
}

test "topping up yesterday's lesson in the side tank uses one of today's places" {
  var season = three_days()
  teach(edit season, 0, :amber)
  season.sleep()
  for id in 0..5 { teach(edit season, id, :amber) }
  expect not season.net(5)
}
