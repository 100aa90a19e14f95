// A practiced keeper, who runs the opening display and tells a beginner when to change lamps.
import ./aquarium { Aquarium, new_season }
import ./lesson { Hue }
import ./sardine { Id, school_size }
import ./season { Season }
import ./show { Show }

// The lamp after the furthest one that's lit. In the dark, it's the first that most fish have
// still to reach.
pub fn next_lamp(aquarium: Aquarium) -> Int? {
  lamps = aquarium.main.lamps
  if lamps.find_last_where(lamp => lamp.is_lit) is some(lit) {
    return if lit + 1 < lamps.size { lit + 1 } else if aquarium.is_running() { none } else { 0 }
  }

  run = aquarium.run else return 0
  if run.is_over() { return 0 }
  for hoop in 0..lamps.size {
    if run.tally.through(hoop + 1) * 2 < school_size { return hoop }
  }

  lamps.size - 1
}

// Whether the school has cleared the lit lamp's hoop, apart from a tail that's about to, and any
// fish that have missed it. With several lit, that's the furthest, which next_lamp goes on from.
pub fn has_cleared_hoop(aquarium: Aquarium) -> Bool {
  run = aquarium.run else return false
  lit = aquarium.main.lamps.find_last_where(lamp => lamp.is_lit) else return false
  hoop = run.tally.hoops[lit]
  var coming = 0
  for id, fish in aquarium.swimmers {
    is_in_front = (fish.position - hoop.center).dot(hoop.facing) < 0.0
    if run.tally.passed[id] == lit and is_in_front { coming += 1 }
  }

  through = run.tally.through(lit + 1)
  through > 0 and coming * 8 <= through
}

// One tick of a run, with this keeper at the lamps.
pub fn conduct(edit aquarium: Aquarium) {
  if has_cleared_hoop(aquarium) and next_lamp(aquarium) is some(next) { aquarium.light_only(next) }
  _ = aquarium.tick()
}

// Teaches a lamp in full to the untrained fish whose boldness is nearest to `boldness`.
pub fn drill(edit season: Season, hue: Hue, boldness: Int, count: Size) {
  ids = List
    .filled_by(school_size, id => Id(id))
    .filter(id => season.sardines[id].lesson is none)
    .sorted_by(id => (season.sardines[id].boldness - boldness).abs())
  for id in ids[..count] {
    if not season.net(id) { return }
    while season.has_appetite(id, hue) { season.feed(id, hue) }
    season.release(id)
  }
}

// A school that has had a day's lessons in each of a show's lamps, at the start of a rehearsal.
pub fn rehearsing(show: Show, seed: Int, boldness: Int = 70) -> Aquarium {
  var season = new_season(show, seed)
  for day, hue in show.hues() {
    if day > 0 { season.sleep() }
    drill(edit season, hue, boldness, 5)
  }

  var aquarium = Aquarium(show, season)
  aquarium.start(:rehearsal)
  aquarium
}
