// The side tank: netting pupils, feeding them, and returning them to the school.
part of aquarium

pub fn Aquarium.netted(self) -> List<Id> {
  claim every id: Id { result.has(id) == @season.is_netted(id) }

  @season.pupils.filter(pupil => pupil.is_in_side_tank).map(pupil => pupil.id)
}

// The fish in the big tank that's nearest to a point, if any is within reach.
pub fn Aquarium.fish_near(self, point: Vector, reach: F64) -> Id? {
  claim match result {
    some(id) => not @season.is_netted(id) and @swimmers[id].position.distance_to(point) < reach
    none => every id: Id {
      @season.is_netted(id) or not (@swimmers[id].position.distance_to(point) < reach)
    }
  }

  sardine.all_ids()
    .filter(id => not @season.is_netted(id) and @swimmers[id].position.distance_to(point) < reach)
    .min_by(id => @swimmers[id].position.distance_to(point).ordered_bits())
}

// Returns false if the fish can't be taught now.
pub fn Aquarium.net(edit self, id: Id) -> Bool {
  claim result == old (@can_prepare() and not @season.is_netted(id) and @season.has_place_for(id))
  claim if result { @season.is_netted(id) } else { identical(self, old self) }

  if not @can_prepare() or @season.is_netted(id) or not @season.net(id) { return false }

  // Each fish goes in a little to one side, since two on the very same spot would swim as one.
  spot = at(60.0, 70.0) + sunflower(@netted().size) * 14.0
  @swimmers[id] = Swimmer { position: spot + sunflower(id) * 0.2 }
  @side.crumbs = []
  true
}

// A pupil is put back beside the fish that has the most company, so that it's not left alone.
pub fn Aquarium.release(edit self, id: Id) {
  claim every other: Id {
    @season.is_netted(other) == (other != id and old @season.is_netted(other))
  }

  if not @season.is_netted(id) { return }
  school = @school_in(is_side: false)
  host = school.max_by(fish => school.count(other => fish.can_see(other)))
    else panic("the side tank only holds five, so the school is never empty")
  @swimmers[id] = Swimmer { ..host, position: @main.basin.inside(host.position + sunflower(id)) }
  @season.release(id)
}

pub fn Aquarium.release_all(edit self) {
  claim is_side_tank_empty(@season) and @side.crumbs.is_empty()

  netted = @netted()
  for done, id in netted {
    // Whoever is still in the side tank is still to come. The proof is a long search without this.
    invariant every other: Id {
      if @season.is_netted(other) { netted[done..].has(other) }
    }

    @release(id)
  }

  @side.crumbs = []
}

pub fn Aquarium.lesson_lamp(self) -> Lamp { @side.lamps[0] }

// Old crumbs are cleared, or they'd teach a hue that's no longer showing.
pub fn Aquarium.choose_lesson(edit self, hue: Hue) {
  claim @lesson_lamp().hue == hue
  claim if hue != old @lesson_lamp().hue { @side.crumbs.is_empty() }

  if hue != @lesson_lamp().hue { @side.crumbs = [] }
  @side.lamps[0].hue = hue
}

pub fn Aquarium.can_top_up(self, hue: Hue) -> Bool {
  claim result == (@can_prepare() and any id: Id { @season.needs_top_up(id, hue) })

  @can_prepare() and not @season.top_up_queue(hue).is_empty()
}

// Gets the side tank ready for a refresher, with as many fish as the day's places allow.
pub fn Aquarium.top_up(edit self, hue: Hue) {
  // The side tank has only fish that need it, and any that's left out had no place.
  claim if old @can_top_up(hue) {
    @lesson_lamp().hue == hue and every id: Id {
      @season.is_netted(id) == (@season.needs_top_up(id, hue) and @season.has_place_for(id))
    }
  } else {
    identical(self, old self)
  }

  // One that's there already stays just where it is.
  claim every id: Id {
    if old (@season.is_netted(id) and @season.needs_top_up(id, hue)) {
      @season.is_netted(id) and identical(@swimmers[id], old @swimmers[id])
    }
  }

  // It changes no lesson, counts as nobody's meal, and costs no treat.
  claim @season.sardines == old @season.sardines and @season.treats == old @season.treats

  // It drops no food, and the next bite can't wipe out the lesson of a fish that it nets.
  claim @side.crumbs.is_empty() or identical(@side.crumbs, old @side.crumbs)
  claim every id: Id {
    if @season.is_netted(id) and not old @season.is_netted(id) {
      @season.sardines[id].lesson?.hue == some(@lesson_lamp().hue)
    }
  }

  if not @can_top_up(hue) { return }

  // The others go first, since one that hasn't eaten gives its place back.
  netted = @netted()
  for done, id in netted {
    invariant identical(@side, old @side)
    invariant every other: Id {
      if @season.needs_top_up(other, hue) {
        @season.is_netted(other) == old @season.is_netted(other)
          and identical(@swimmers[other], old @swimmers[other])
      } else if @season.is_netted(other) {
        netted[done..].has(other)
      }
    }

    if not @season.needs_top_up(id, hue) { @release(id) }
  }

  queue = @season.top_up_queue(hue)
  for done, id in queue {
    invariant @side.crumbs.is_empty() or identical(@side.crumbs, old @side.crumbs)
    invariant every other in queue[..done] {
      @season.is_netted(other) or not @season.has_place_for(other)
    }

    invariant every other: Id {
      if old (@season.is_netted(other) and @season.needs_top_up(other, hue)) {
        @season.is_netted(other) and identical(@swimmers[other], old @swimmers[other])
      } else if @season.is_netted(other) {
        queue.has(other) and @side.crumbs.is_empty()
      }
    }

    _ = @net(id)
  }

  @choose_lesson(hue)
}

// Brings the side tank's lamp to a point, clear of the glass, and drops food under it.
pub fn Aquarium.drop_pinch(edit self, point: Vector) {
  // A pinch is free, so none of it may reach the school.
  claim identical(self, Aquarium { ..old self, side: @side })

  if @netted().is_empty() { return }
  @side.lamps[0].position = side_basin.inside(point, margin: 45.0)
  @side.scatter(crumbs_in_a_pinch)
}

// Drops a pinch in the path of the pupil that has most to learn.
pub fn Aquarium.feed_by_hand(edit self) {
  hue = @lesson_lamp().hue
  id = @netted().min_by(id => lesson.strength_for(@season.sardines[id].lesson, hue)) else return
  @drop_pinch(@swimmers[id].position + @swimmers[id].heading * 35.0)
}
