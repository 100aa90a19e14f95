// Starting and finishing a run, and the night between one day and the next.
part of aquarium

// The parade can only be held on the last day, and only once.
pub fn Aquarium.start(edit self, occasion: Occasion) {
  // Every run begins from the line-up with a clean tally, whatever came before it.
  spec is_due = occasion == :rehearsal or old (@season.day == @season.last_day)
  claim if old @can_prepare() and is_due {
    identical(@swimmers, lined_up(@show))
      and identical(@run, some(Run(@show, occasion)))
      and @quiet_ticks == 0
      and every i, lamp in @main.lamps { lamp.is_lit == (i == 0) }
  } else {
    identical(self, old self)
  }

  if not @can_prepare() or (occasion == :parade and @season.day < @season.last_day) { return }
  @release_all()
  @swimmers = lined_up(@show)
  @light_only(0)
  @run = Run(@show, occasion)
}

// The school at the start of the route, facing the first hoop.
fn lined_up(show: Show) -> List<Swimmer> {
  heading = show.hoops()[0].facing
  List.filled_by(school_size, id => Swimmer {
    position: starting_place + sunflower(id) * 7.0,
    heading,
  })
}

pub fn Aquarium.finish(edit self) {
  claim not @is_running() and not @main.lamps.any(lamp => lamp.is_lit)

  @light_only(none)
  if edit @run is some(run) { run.finish() }
}

pub fn Aquarium.sleep(edit self) {
  // The night takes its toll, and leaves no food that could count as the next day's reward.
  claim if old (@can_prepare() and @season.day < @season.last_day) {
    @season.day == old @season.day + 1
      and @season.sardines == (old @season.sardines).map(after_night)
      and @season.pupils.is_empty()
      and @main.crumbs.is_empty()
      and @side.crumbs.is_empty()
      and not @main.lamps.any(lamp => lamp.is_lit)
      and @run is none
  } else {
    identical(self, old self)
  }

  if not @can_prepare() or @season.day == @season.last_day { return }
  @release_all()
  @light_only(none)
  @main.crumbs = []
  @run = none
  @season.sleep()
}
