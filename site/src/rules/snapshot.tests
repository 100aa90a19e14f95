import ./aquarium { Aquarium, new_season, with_no_quiet_spell }
import ./keeper
import ./show { any_show }
import ./vector { at }

// A parade that has just begun, with five leaders for each of the show's lamps.
fn parading(show: Show, boldness: Int = 70) -> Aquarium {
  var aquarium = keeper.rehearsing(show, 1, boldness: boldness)
  aquarium.finish()
  for _ in 1..show.days() { aquarium.sleep() }
  aquarium.start(:parade)
  aquarium
}

fn moment_of(aquarium: Aquarium) -> Snapshot {
  aquarium.snapshot() else panic("a parade is under way")
}

fn reloaded(aquarium: Aquarium) -> Aquarium {
  moment = json.decode<Snapshot>(json.encode(moment_of(aquarium)))
  Aquarium.resumed(aquarium.show, aquarium.season, moment) else panic("a real parade was refused")
}

test "a parade that's reloaded again and again goes just as one that's left alone" {
  set_time_limit(5m)
  (show, boldness) = each((Show.matinee, 100), (Show.gala, 70))
  var steady = parading(show, boldness: boldness), broken = copy steady
  while steady.is_running() {
    if steady.ticks % 7 == 0 { broken = reloaded(broken) }
    if steady.ticks % 200 == 150 {
      steady.drop_treat()
      broken.drop_treat()
    }

    keeper.conduct(edit steady)
    keeper.conduct(edit broken)
    expect with_no_quiet_spell(broken) == with_no_quiet_spell(steady)
  }

  expect (broken.run?.tally.through(1) else 0) > 100 and broken.snapshot() is none
}

type Few = Int where 0 <= it < 6
type Coordinate = Int where -500 <= it <= 2000
type Move = switch(Few) | hang(Few, Coordinate, Coordinate) | treat | wait(Few)
type Moves = List<Move> where it.size <= 12

test "whatever the keeper does in a parade, it can be resumed" (seed: u16, moves: Moves) {
  set_time_limit(120s)
  var aquarium = parading(any_show(seed))
  for move in moves {
    match move {
      :switch(index) => aquarium.switch_lamp(index)
      :hang(index, x, y) => aquarium.hang_lamp(index, at(F64(x), F64(y)))
      :treat => aquarium.drop_treat()
      :wait(ticks) => for _ in 0..ticks { _ = aquarium.tick() }
    }

    expect reloaded(aquarium) == with_no_quiet_spell(aquarium)
  }
}

test "a parade with all the food that a day allows can be resumed" {
  var aquarium = parading(:gala)
  for index in 1..6 { aquarium.switch_lamp(index) }
  for _ in 0..3 { aquarium.drop_treat() }
  expect reloaded(aquarium).main.crumbs.size == 432
}

test "counts of 200, 200 and 0 are kept, and 150 fish that then pass hoop 3 count once each" {
  aquarium = parading(:matinee)
  last = Show.matinee.hoops()[2]

  // These are about to pass the last hoop, and the rest are far from it.
  var swimmers = copy aquarium.swimmers
  for id in 0..150 {
    across = last.facing.sideways() * (F64(id - 75) * 0.5)
    swimmers[id] = Swimmer { position: last.center - last.facing + across, heading: last.facing }
  }

  var moment = Snapshot { ..moment_of(aquarium), passed: List.filled(200, 2) }
  for (passing, total) in [(0, 0), (100, 100), (150, 150), (40, 150)] {
    moment.swimmers = swimmers[..passing] + aquarium.swimmers[passing..]
    var resumed = Aquarium.resumed(:matinee, aquarium.season, moment) else panic("it was refused")
    _ = resumed.tick()
    moment = moment_of(resumed)
    resumed.finish()
    expect [1, 2, 3].map(hoops => resumed.run?.tally.through(hoops) else 0) == [200, 200, total]
    expect resumed.run?.tally.total() == total
  }
}

type Flaw =
  | missing_fish
  | fish_out_of_water
  | fish_with_no_heading
  | fish_too_fast
  | missing_count
  | hoop_too_many
  | negative_count
  | extra_time
  | no_time
  | missing_lamp
  | lamp_of_another_hue
  | lamp_off_its_cord
  | free_food
  | lasting_food
  | early_day
  | fish_in_the_side_tank

test "a saved parade that breaks any rule is refused" {
  var aquarium = parading(:matinee)
  aquarium.drop_treat()
  var moment = moment_of(aquarium), season = copy aquarium.season
  expect Aquarium.resumed(:matinee, season, moment) is not none
  for flaw in Flaw.all {
    (moment, season) = (moment_of(aquarium), copy aquarium.season)
    match flaw {
      :missing_fish => moment.swimmers.truncate(199)
      :fish_out_of_water => moment.swimmers[7].position.y = 681.0
      :fish_with_no_heading => moment.swimmers[7].heading = at(0.0, 0.0)
      :fish_too_fast => moment.swimmers[7].speed = 1e300
      :missing_count => moment.passed.truncate(199)
      :hoop_too_many => moment.passed[7] = 4
      :negative_count => moment.passed[7] = -1
      :extra_time => moment.ticks_left = 40 * 30 + 1
      :no_time => moment.ticks_left = 0
      :missing_lamp => moment.lamps.truncate(2)
      :lamp_of_another_hue => moment.lamps[1].hue = :rose
      :lamp_off_its_cord => moment.lamps[1].position.y += 131.0
      :free_food => moment.crumbs = List.filled(73, moment.crumbs[0])
      :lasting_food => moment.crumbs[0].age = -1.0
      :early_day => {
        season = new_season(:matinee, 1)
        moment.crumbs = []
      }
      :fish_in_the_side_tank => expect season.net(7)
    }

    expect Aquarium.resumed(:matinee, season, moment) is none
  }
}
