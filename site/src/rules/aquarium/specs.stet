// The spec functions that the aquarium's claims are written in. They're kept apart from the code
// that they check, so that one slip can't change both.
part of aquarium

// This and the next aren't private, or check would miss that the claims on every method use them.
internal spec fn are_lit_alike(before: [Lamp], after: [Lamp]) -> Bool {
  before.size == after.size and every i, lamp in before { lamp.is_lit == after[i].is_lit }
}

// Within a day, no treat or used place comes back. Whoever takes up a new color uses a place, and
// so does whoever gains anything in the side tank.
internal spec fn is_same_day(before: Season, after: Season) -> Bool {
  after.day == before.day and after.treats <= before.treats and every id: Id {
    hue = after.sardines[id].lesson?.hue
    is_learner = hue is not none and hue != before.sardines[id].lesson?.hue
    is_coached = before.is_netted(id) and after.sardines[id] != before.sardines[id]
    if before.was_taught(id) or is_learner or is_coached { after.was_taught(id) }
  }
}

spec fn is_side_tank_empty(season: Season) -> Bool {
  every id: Id { not season.is_netted(id) }
}

spec fn is_follower(season: Season, id: Id) -> Bool {
  season.sardines[id].lesson is none and not season.is_netted(id)
}

spec fn Aquarium.tank_of(self, id: Id) -> Tank {
  if @season.is_netted(id) { @side } else { @main }
}

// Every fish that shares a tank with this one, including itself.
spec fn Aquarium.tankmates(self, id: Id) -> [Swimmer] {
  range_list(0, school_size)
    .filter(other => @season.is_netted(other) == @season.is_netted(id))
    .map(other => @swimmers[other])
}

// A fish's next move, if there were nothing in the world but its own tank and these lamps.
spec fn Aquarium.swum_by(self, id: Id, lamps: [Lamp]) -> Swimmer {
  steering.swim(@swimmers[id], @season.sardines[id], @tankmates(id), @tank_of(id).basin, lamps)
}

// What a fish remembers once it has swum to a point, and before it eats. Once a second, it loses 1
// if it's in the big tank, at an empty lamp of its own color.
spec fn Aquarium.after_waiting(self, id: Id, point: Vector, lamps: [Lamp]) -> Sardine {
  fish = @season.sardines[id]
  lesson = fish.lesson else return fish
  is_let_down = (@ticks + 1) % ticks_a_second == 0
    and not @season.is_netted(id)
    and disappoints(lamps, @main.settled_crumbs(), point, lesson.hue)
  if is_let_down { Sardine { ..fish, lesson: after_fading(lesson, 1) } } else { fish }
}

spec fn Aquarium.crumb_count(self) -> Int { @main.crumbs.size + @side.crumbs.size }

spec fn fed(fish: Sardine, hue: Hue) -> Sardine {
  Sardine { ..fish, lesson: after_bite(fish.lesson, hue), was_rewarded: true }
}

// Whether a fish has become `after` by one bite of food that was in its reach, in its own tank.
spec fn Aquarium.has_bitten(self, id: Id, after: Sardine) -> Bool {
  any hue: Hue {
    @season.has_appetite(id, hue)
      and offers(@tank_of(id).crumbs, @swimmers[id].position, hue)
      and after == fed(@season.sardines[id], hue)
  }
}

spec fn Aquarium.could_bite(self, id: Id) -> Bool {
  any hue: Hue {
    @season.has_appetite(id, hue) and offers(@tank_of(id).crumbs, @swimmers[id].position, hue)
  }
}
