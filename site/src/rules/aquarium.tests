import ./course { Course, dash }
import ./show { any_show, built_in_shows, designed }
import ./lesson { Lesson, strength_for }

fn matinee() -> Aquarium { Aquarium(:matinee, new_season(:matinee, 1)) }

// The quiet spell isn't saved, so this is all that a reload changes in a parade.
pub fn with_no_quiet_spell(aquarium: Aquarium) -> Aquarium {
  Aquarium { ..aquarium, quiet_ticks: 0 }
}

fn pass_seconds(edit aquarium: Aquarium, seconds: Int) {
  for _ in 0..seconds * ticks_a_second { _ = aquarium.tick() }
}

// Feeds one fish in the side tank until it knows amber in full, and puts it back.
fn teach(edit aquarium: Aquarium, id: Id) {
  expect aquarium.net(id)
  aquarium.drop_pinch(aquarium.swimmers[id].position)
  pass_seconds(edit aquarium, 1)
  expect aquarium.season.sardines[id].lesson == Lesson { hue: :amber, strength: 100 }
  aquarium.release_all()
}

test "an untrained school swims the same whatever lamps and food there are" {
  var dark = matinee(), lit = matinee()
  for index in 0..3 { lit.switch_lamp(index) }
  lit.drop_treat()
  pass_seconds(edit dark, 3)
  pass_seconds(edit lit, 3)
  expect lit.swimmers == dark.swimmers and lit.swimmers != lined_up(:matinee)
  expect lit.season.sardines == dark.season.sardines
}

test "a pupil learns the side tank's lamp, and nobody else does" {
  var aquarium = matinee()
  teach(edit aquarium, 7)
  expect aquarium.season.sardines.count(fish => fish.lesson is not none) == 1
  expect aquarium.swimmers.count(other => aquarium.swimmers[7].can_see(other)) > 50
}

test "changing the lamp clears the food that fell under the old one" {
  var aquarium = matinee()
  expect aquarium.net(7)
  aquarium.drop_pinch(aquarium.swimmers[7].position)
  aquarium.choose_lesson(:rose)
  pass_seconds(edit aquarium, 1)
  expect aquarium.season.sardines[7].lesson is none
}

test "waiting at an empty lamp costs a point a second, and a treat makes up for it" {
  var aquarium = matinee()
  teach(edit aquarium, 7)
  aquarium.light_only(0)
  aquarium.swimmers[7].position = aquarium.main.lamps[0].position
  pass_seconds(edit aquarium, 2)
  expect strength_for(aquarium.season.sardines[7].lesson, :amber) == 98
  aquarium.drop_treat()
  pass_seconds(edit aquarium, 2)
  expect strength_for(aquarium.season.sardines[7].lesson, :amber) == 100
  expect aquarium.season.treats == 2
}

test "a treat isn't used up when no lamp is lit" {
  var aquarium = matinee()
  aquarium.drop_treat()
  expect aquarium.season.treats == 3
}

test "a run takes the whole school, and nobody can be netted until it's over" {
  var aquarium = matinee()
  expect aquarium.net(3)
  aquarium.start(:rehearsal)
  expect aquarium.netted().is_empty() and not aquarium.net(3)
  aquarium.sleep()
  expect aquarium.season.day == 1
  aquarium.finish()
  expect aquarium.net(3)
}

test "the parade is held once, on the last day" {
  var aquarium = matinee()
  aquarium.start(:parade)
  expect aquarium.run is none
  aquarium.sleep()
  aquarium.start(:parade)
  expect aquarium.is_running()
  aquarium.finish()
  aquarium.start(:parade)
  aquarium.start(:rehearsal)
  expect not aquarium.is_running() and not aquarium.net(0)
}

test "a parade that follows a rehearsal starts lined up, with nobody counted" {
  var aquarium = matinee()
  aquarium.sleep()
  aquarium.start(:rehearsal)
  pass_seconds(edit aquarium, 1)
  aquarium.finish()
  expect aquarium.net(3) and aquarium.swimmers != matinee().swimmers
  aquarium.start(:parade)
  expect aquarium.swimmers == matinee().swimmers and aquarium.netted().is_empty()
  expect aquarium.run?.tally.through(1) == 0 and aquarium.run?.seconds_left() == 40
}

test "the line-up is in the water, short of the first hoop and facing it" {
  for show in built_in_shows + List.filled_by(200, seed => any_show(seed)) {
    (basin, first) = (show.basin(), show.hoops()[0])
    for fish in lined_up(show) {
      expect basin.inside(fish.position) == fish.position and fish.heading == first.facing
      expect (fish.position - first.center).dot(first.facing) < 0.0
    }
  }
}

test "the side tank's lamp starts as a color that the show has" {
  var course: Course = dash()
  course.lamps[0].hue = :mint
  show = designed(course)
  expect show.hues() == [:rose, :mint]
  expect Aquarium(show, new_season(show, 1)).lesson_lamp().hue == :rose
}

test "a show of one day has no night, and its parade is on day 1" {
  var aquarium = Aquarium(designed(dash()), new_season(designed(dash()), 1))
  aquarium.sleep()
  aquarium.start(:parade)
  expect aquarium.season.day == 1 and aquarium.has_paraded() and aquarium.run?.seconds_left() == 20
}

test "a treat that's dropped last thing at night isn't there to reward anyone in the morning" {
  var aquarium = Aquarium(:gala, new_season(:gala, 1))
  teach(edit aquarium, 7)
  aquarium.light_only(0)
  aquarium.swimmers[7].position = aquarium.main.lamps[0].position
  aquarium.drop_treat()
  aquarium.sleep()
  pass_seconds(edit aquarium, 1)
  aquarium.sleep()
  expect aquarium.season.sardines[7].lesson == Lesson { hue: :amber, strength: 65 }
}

// The two tanks' coordinates overlap, so these put a fish of one where the other could see it.
test "a pupil doesn't school with the big tank's fish, and nor do they with it" {
  var near = matinee()
  expect near.net(7)
  var far = copy near
  near.swimmers[8].position = near.swimmers[7].position + at(10.0, 30.0)
  var without_pupil = copy near
  without_pupil.swimmers[7].position = at(300.0, 180.0)
  pass_seconds(edit near, 1)
  pass_seconds(edit far, 1)
  pass_seconds(edit without_pupil, 1)
  expect near.swimmers[7] == far.swimmers[7]
  expect near.swimmers[8] == without_pupil.swimmers[8]
}

test "a trained fish heeds only its own tank's lamps" {
  var dark = matinee()
  teach(edit dark, 7)
  var moved_lamp = copy dark
  moved_lamp.side.lamps[0].position = at(280.0, 160.0)
  pass_seconds(edit dark, 1)
  pass_seconds(edit moved_lamp, 1)
  expect dark.swimmers == moved_lamp.swimmers

  expect dark.net(7)
  var lit = copy dark
  lit.light_only(0)
  moved_lamp = copy dark
  moved_lamp.side.lamps[0].position = at(280.0, 160.0)
  pass_seconds(edit dark, 1)
  pass_seconds(edit lit, 1)
  pass_seconds(edit moved_lamp, 1)
  expect lit.swimmers[7] == dark.swimmers[7] and moved_lamp.swimmers[7] != dark.swimmers[7]
}

// What a fish that knew amber in full has left, after a second that it begins at this point.
fn strength_after_waiting(take aquarium: Aquarium, point: Vector) -> Int {
  aquarium.swimmers[7].position = point
  pass_seconds(edit aquarium, 1)
  strength_for(aquarium.season.sardines[7].lesson, :amber)
}

// The duet's first and third lamps are amber, and its second is rose.
fn duet_with_a_leader() -> Aquarium {
  var aquarium = Aquarium(:duet, new_season(:duet, 1))
  teach(edit aquarium, 7)
  aquarium
}

test "only food of its own color, at the lamp where it waits, spares a fish the loss" {
  var aquarium = duet_with_a_leader()
  lamp = copy aquarium.main.lamps[0].position
  for (treated, is_over_lamp, strength) in [(0, true, 100), (1, true, 99), (2, false, 99)] {
    var fed = copy aquarium
    if is_over_lamp { fed.main.lamps[treated].position = lamp }
    fed.light_only(treated)
    fed.drop_treat()
    fed.light_only(0)
    expect strength_after_waiting(fed, lamp) == strength
  }
}

test "a lamp that's out, far off, of another color or in the other tank lets nobody down" {
  var aquarium = duet_with_a_leader()
  (amber, rose) = (copy aquarium.main.lamps[0].position, copy aquarium.main.lamps[1].position)
  expect strength_after_waiting(aquarium, amber) == 100
  aquarium.light_only(1)
  expect strength_after_waiting(aquarium, rose) == 100
  aquarium.light_only(0)
  expect strength_after_waiting(aquarium, rose) == 100

  // Here the big tank's lamp has the same coordinates as the side tank's.
  aquarium.main.lamps[0].position = side_middle
  expect strength_after_waiting(aquarium, side_middle) == 99
  expect aquarium.net(7)
  expect strength_after_waiting(aquarium, side_middle) == 100
}

type Few = Int where 0 <= it < 7
type Coordinate = Int where -500 <= it <= 2000

type Move =
  | net(Few)
  | release(Few)
  | pinch(Coordinate, Coordinate)
  | feed
  | top_up(Hue)
  | switch(Few)
  | hang(Few, Coordinate, Coordinate)
  | treat
  | start(Occasion)
  | finish
  | sleep

type Moves = List<Move> where it.size <= 12

// A position that wasn't a number would fail this too, which the proofs don't rule out.
test "whatever the keeper does, each fish and lamp is in its own tank's water" (
  seed: u16,
  moves: Moves,
) {
  set_time_limit(120s)
  show = any_show(seed)
  var aquarium = Aquarium(show, new_season(show, 1))
  for move in moves {
    match move {
      :net(id) => _ = aquarium.net(id)
      :release(id) => aquarium.release(id)
      :pinch(x, y) => aquarium.drop_pinch(at(F64(x), F64(y)))
      :feed => aquarium.feed_by_hand()
      :top_up(hue) => aquarium.top_up(hue)
      :switch(index) => aquarium.switch_lamp(index)
      :hang(index, x, y) => aquarium.hang_lamp(index, at(F64(x), F64(y)))
      :treat => aquarium.drop_treat()
      :start(occasion) => aquarium.start(occasion)
      :finish => aquarium.finish()
      :sleep => aquarium.sleep()
    }

    expect_all_in_water(aquarium)
    _ = aquarium.tick()
    expect_all_in_water(aquarium)
  }
}

fn expect_all_in_water(aquarium: Aquarium) {
  for id, fish in aquarium.swimmers {
    (width, height) = if aquarium.season.is_netted(id) { (330.0, 210.0) } else { (1200.0, 680.0) }
    expect 0.0 <= fish.position.x <= width and 0.0 <= fish.position.y <= height
    expect fish.heading.length().is_near(1.0, 1e-9)
  }

  for i, lamp in aquarium.main.lamps {
    expect 40.0 <= lamp.position.x <= 1160.0 and 40.0 <= lamp.position.y <= 640.0
    expect lamp.position.distance_to(aquarium.show.lamps()[i].position) < 130.001
  }

  lamp = aquarium.lesson_lamp()
  expect 45.0 <= lamp.position.x <= 285.0 and 45.0 <= lamp.position.y <= 165.0
}

test "a lamp that's dragged at the glass stops short of it" {
  var aquarium = matinee()
  aquarium.hang_lamp(2, at(640.0, 900.0))
  expect aquarium.main.lamps[2].position == at(640.0, 640.0)
}

test "the net takes the nearest fish" {
  var aquarium = matinee()
  for (id, x) in [(1, 830.0), (2, 810.0), (3, 820.0)] {
    aquarium.swimmers[id].position = at(x, 100.0)
  }

  expect aquarium.fish_near(at(800.0, 100.0), 45.0) == 2
}

test "Feed drops its pinch in the path of the pupil that has most to learn" {
  var aquarium = matinee()
  teach(edit aquarium, 7)
  expect aquarium.net(7) and aquarium.net(8)
  aquarium.swimmers[8] = Swimmer { position: at(200.0, 150.0) }
  aquarium.feed_by_hand()
  expect aquarium.lesson_lamp().position == at(235.0, 150.0)
}

test "a leader that's netted doesn't lose its lesson to the last pupil's leftovers" {
  var aquarium = duet_with_a_leader()
  aquarium.choose_lesson(:rose)
  expect aquarium.net(8)
  aquarium.drop_pinch(aquarium.swimmers[8].position)
  aquarium.release(8)
  expect aquarium.net(7)
  pass_seconds(edit aquarium, 4)
  expect aquarium.season.sardines[7].lesson == Lesson { hue: :amber, strength: 100 }
}

test "pupils that are netted while the fish wait never share a spot" (first: Id, second: Id) {
  var aquarium = matinee()
  expect aquarium.net(first)
  spot = copy aquarium.swimmers[first].position
  aquarium.release(first)
  expect aquarium.net(second)
  expect (aquarium.swimmers[second].position == spot) == (first == second)
  expect_all_in_water(aquarium)
}

fn gala() -> Aquarium { Aquarium(:gala, new_season(:gala, 1)) }

// Gives each fish just so many bites in the side tank, and puts it back.
fn coach(edit aquarium: Aquarium, ids: [Id], hue: Hue, bites: Int = 5) {
  for id in ids {
    expect aquarium.net(id)
    for _ in 0..bites { aquarium.season.feed(id, hue) }
    aquarium.release(id)
  }
}

test "a top-up nets faded fish as they are, and then each bite adds 20" {
  var aquarium = Aquarium(:duet, new_season(:duet, 1))
  coach(edit aquarium, [1, 2, 3], :amber)
  for _ in 0..2 { aquarium.sleep() }
  aquarium.top_up(:amber)
  expect aquarium.netted() == [1, 2, 3]
  var strengths: List<Int> = [strength_for(aquarium.season.sardines[1].lesson, :amber)]
  aquarium.drop_pinch(aquarium.swimmers[1].position)
  for _ in 0..ticks_a_second {
    if aquarium.tick().has(1) {
      strengths.push(strength_for(aquarium.season.sardines[1].lesson, :amber))
    }
  }

  expect strengths == [65, 85, 100]
}

test "a top-up leaves a fish that needs it where it is, and returns every other kind" {
  var aquarium = gala()
  coach(edit aquarium, [1], :amber, bites: 2)
  coach(edit aquarium, [2], :amber)
  coach(edit aquarium, [3], :rose, bites: 2)
  for id in 1..=4 { expect aquarium.net(id) }
  pass_seconds(edit aquarium, 1)
  before = copy aquarium.swimmers[1]
  aquarium.top_up(:amber)
  expect aquarium.netted() == [1] and aquarium.swimmers[1] == before
  expect_all_in_water(aquarium)
}

test "a top-up lets no leftover food reach a fish that it nets, or wipe out one that stays" {
  for (pupil, food) in [(Id(2), Hue.amber), (2, :rose), (1, :rose)] {
    var aquarium = gala()
    coach(edit aquarium, [1], :amber, bites: 2)
    aquarium.choose_lesson(food)
    expect aquarium.net(pupil)
    aquarium.drop_pinch(aquarium.swimmers[pupil].position)
    aquarium.top_up(:amber)
    pass_seconds(edit aquarium, 1)
    expect aquarium.season.sardines[1].lesson == Lesson { hue: :amber, strength: 40 }
  }
}

test "with too few places, a top-up keeps who's there, and gives the rest to the weakest" {
  var aquarium = gala()
  coach(edit aquarium, [5, 6, 7, 8], :amber)
  aquarium.sleep()
  coach(edit aquarium, [1, 2, 3], :amber)
  aquarium.sleep()
  expect aquarium.net(3) and aquarium.net(50)
  aquarium.top_up(:amber)
  expect aquarium.netted() == [3, 5, 6, 7, 8]
}

test "the last place goes to a fish that will fade tonight, or on the last day to the weakest" {
  for (show, chosen) in [(Show.duet, Id(2)), (:matinee, 1)] {
    var aquarium = Aquarium(show, new_season(show, 1))
    coach(edit aquarium, [1], :amber, bites: 1)
    coach(edit aquarium, [2], :amber)
    aquarium.sleep()
    aquarium.season.feed(1, :amber)
    coach(edit aquarium, [3, 4, 5, 6], :amber)
    aquarium.top_up(:amber)
    expect aquarium.netted() == [chosen]
  }
}

test "once the day's places have gone, a top-up only nets today's pupils" {
  var aquarium = gala()
  coach(edit aquarium, [1], :amber, bites: 1)
  coach(edit aquarium, [2], :mint)
  aquarium.sleep()
  coach(edit aquarium, [3, 4, 5, 6], :rose)
  coach(edit aquarium, [7], :amber, bites: 4)
  aquarium.top_up(:amber)
  expect aquarium.netted() == [7]
  aquarium.top_up(:mint)
  expect aquarium.netted().is_empty() and aquarium.lesson_lamp().hue == :mint
}
