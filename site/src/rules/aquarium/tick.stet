// One step of the game, in which every fish swims, is judged, and may be let down or eat.
part of aquarium

// Moves everything on by one tick, and returns the fish that took a bite.
pub fn Aquarium.tick(edit self) -> List<Id> {
  // The judge sees the very moves that the fish make.
  claim if old @run is some(before) and not before.is_over() {
    @run is some(after) and every id in 0..school_size {
      after.tally.passed[id] == credit(before.tally, id, old @swimmers[id], @swimmers[id])
    }
  }

  // A run's clock keeps time with the fish, unless they've all come home.
  claim if old @run is some(before) and not before.is_over() {
    @run is some(after)
      and after.ticks_left
        == if after.tally.total() == school_size { 0 } else { before.ticks_left - 1 }
  }

  // With one lamp lit, the quiet spell grows by a tick, unless a fish is credited with its hoop.
  claim if old @run is some(before) and @run is some(after) and not after.is_over() {
    every lit in 0..@main.lamps.size {
      is_alone = every i, lamp in @main.lamps { lamp.is_lit == (i == lit) }
      is_credited = any id in 0..school_size {
        before.tally.passed[id] == lit and after.tally.passed[id] == lit + 1
      }

      if is_alone {
        @quiet_ticks == if is_credited { 0 } else { old @quiet_ticks + 1 }
      }
    }
  }

  // Once a run is over, its tally is final.
  claim if not old @is_running() { identical(@run, old @run) }

  // The lamps stay as the keeper left them, until the end of a run puts them all out.
  claim if old @is_running() and not @is_running() {
    not @main.lamps.any(lamp => lamp.is_lit)
  } else {
    identical(@main.lamps, old @main.lamps)
  }

  // An untrained fish in the big tank stays untrained, whatever lamps and food are there.
  claim every id: Id {
    if is_follower(old @season, id) { is_follower(@season, id) }
  }

  // A fish heeds only the fish, the obstacles and the lamps of the tank that it's in.
  claim every id: Id {
    identical(@swimmers[id], (old self).swum_by(id, (old self).tank_of(id).lamps))
  }

  // An untrained one swims just as it would in the dark, in either tank.
  claim every id: Id {
    if old @season.sardines[id].lesson is none {
      identical(@swimmers[id], (old self).swum_by(id, []))
    }
  }

  // A lesson changes only by a let-down, or by one bite of food that's in reach in the fish's tank.
  claim every id: Id {
    mouth = @swimmers[id].position
    waited = (old self).after_waiting(id, mouth, @main.lamps)
    if result.has(id) {
      any hue: Hue {
        offers((old self).tank_of(id).settled_crumbs(), mouth, hue)
          and @season.sardines[id] == fed(waited, hue)
      }
    } else {
      @season.sardines[id] == waited
    }
  }

  // A fish never passes up food that it wants and can reach, and each bite uses up a crumb.
  claim every id: Id { result.has(id) or not @could_bite(id) }
  claim @crumb_count() + result.size
    == old (@main.settled_crumbs().size + @side.settled_crumbs().size)
  claim @ticks == old @ticks + 1

  // No tick costs a fish in the school more than 1, or costs a pupil anything under its own color.
  claim every id: Id {
    if old @season.sardines[id].lesson is some(known) {
      left = lesson.strength_for(@season.sardines[id].lesson, known.hue)
      if old @season.is_netted(id) {
        left >= known.strength or known.hue != old @lesson_lamp().hue
      } else {
        left >= known.strength - 1
      }
    }
  }

  moved = @moved()
  (was_running, through) = (@is_running(), through_lit_hoop(@run, @main.lamps))
  if edit @run is some(run) { run.watch(@swimmers, moved) }
  is_quiet = through is not none and through_lit_hoop(@run, @main.lamps) == through
  @quiet_ticks = if is_quiet { @quiet_ticks + 1 } else { 0 }
  if was_running and not @is_running() { @light_only(none) }
  @swimmers = moved
  @ticks += 1
  @main.settle()
  @side.settle()
  if @ticks % ticks_a_second == 0 { @disappoint() }
  prove every id: Id {
    @season.sardines[id] == (old self).after_waiting(id, @swimmers[id].position, @main.lamps)
  }

  @nibble()
}

// How many fish have been credited with the lit lamp's hoop. It's none unless a run is on and just
// one lamp is lit, since only then is there one hoop to wait at.
fn through_lit_hoop(run: Run?, lamps: [Lamp]) -> Int? {
  (current, lit) = (try run, try lamps.find_where(lamp => lamp.is_lit))
  if current.is_over() or lamps.find_last_where(lamp => lamp.is_lit) != lit { return none }
  current.tally.through(lit + 1)
}

// Every fish decides from where the others were, so the order of the list gives nobody an edge.
fn Aquarium.moved(self) -> List<Swimmer> {
  (school, pupils) = (@school_in(is_side: false), @school_in(is_side: true))
  List.filled_by(school_size, id => {
    (fish, sardine) = (@swimmers[id], @season.sardines[id])
    if @season.is_netted(id) {
      steering.swim(fish, sardine, pupils, @side.basin, @side.lamps)
    } else {
      steering.swim(fish, sardine, school, @main.basin, @main.lamps)
    }
  })
}

// Only the big tank's lamps can let a fish down. The side tank's is always lit.
pub fn Aquarium.is_let_down(self, id: Id) -> Bool {
  lesson = @season.sardines[id].lesson else return false
  not @season.is_netted(id) and @main.is_empty_promise(@swimmers[id].position, lesson.hue)
}

fn Aquarium.disappoint(edit self) {
  claim identical(self, Aquarium { ..old self, season: @season })
  claim @season.pupils == old @season.pupils
  claim every id: Id {
    fish = old @season.sardines[id]
    @season.sardines[id]
      == if old @is_let_down(id) {
        Sardine { ..fish, lesson: after_fading(fish.lesson, 1) }
      } else {
        fish
      }
  }

  for id in 0..school_size {
    if @is_let_down(id) { @season.disappoint(id) }
  }
}

fn Aquarium.nibble(edit self) -> List<Id> {
  claim every id: Id {
    if result.has(id) {
      (old self).has_bitten(id, @season.sardines[id])
    } else {
      @season.sardines[id] == old @season.sardines[id]
    }
  }

  claim every id: Id { result.has(id) or not @could_bite(id) }
  claim identical(self, Aquarium { ..old self, season: @season, main: @main, side: @side })
  claim @crumb_count() + result.size == old @crumb_count()
  claim identical(@main.lamps, old @main.lamps)
  claim every id: Id { @season.is_netted(id) == old @season.is_netted(id) }

  var eaters = List<Id>()
  for next in 0..school_size {
    invariant every other: Id { other >= next or eaters.has(other) or not @could_bite(other) }
    invariant @main.has_no_new_food(old @main) and @side.has_no_new_food(old @side)
    invariant every other: Id { @season.is_netted(other) == old @season.is_netted(other) }
    invariant every eater in eaters {
      eater < next and (old self).has_bitten(eater, @season.sardines[eater])
    }

    invariant every other: Id {
      eaters.has(other) or @season.sardines[other] == old @season.sardines[other]
    }

    id = Id(next)
    edit tank = if @season.is_netted(id) { @side } else { @main }
    hue = tank.take_crumb(@swimmers[id].position, hue => @season.has_appetite(id, hue))
      else continue
    prove (old self).season.has_appetite(id, hue)
    @season.feed(id, hue)
    prove @season.sardines[id] == fed(old @season.sardines[id], hue)
    eaters.push(id)
  }

  eaters
}
