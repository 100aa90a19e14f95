// Copying a parade to be saved, and going on from that copy.
part of aquarium

// The parade as it stands, if one is under way.
pub fn Aquarium.snapshot(self) -> Snapshot? {
  claim (result is not none) == (@has_paraded() and @is_running())

  // It's resumed with nothing changed but the side tank, which is empty, and the quiet spell.
  claim if result is some(moment) and moment.is_lifelike(@show, @season) {
    Aquarium.resumed(@show, @season, moment) is some(resumed)
      and identical(resumed, Aquarium { ..self, side: resumed.side, quiet_ticks: 0 })
  }

  run = try @run
  if run.occasion != :parade or run.is_over() { return none }
  prove every pupil in @season.pupils { not @season.is_netted(pupil.id) }
  Snapshot {
    swimmers: @swimmers,
    lamps: @main.lamps,
    crumbs: @main.crumbs,
    passed: run.tally.passed,
    ticks_left: run.ticks_left,
    ticks: Size(@ticks),
  }
}

// Goes on with a parade that was saved, unless it breaks the rules.
pub fn Aquarium.resumed(show: Show, season: Season, moment: Snapshot) -> Aquarium? {
  // Whatever was saved, it can't be started again, and it gives back no treat, time or hoop.
  claim if result is some(resumed) {
    resumed.has_paraded()
      and resumed.is_running()
      and identical(resumed.season, season)
      and resumed.run is some(run)
      and run.ticks_left == moment.ticks_left
      and run.tally.passed == moment.passed
  }

  if season.day != season.last_day or season.pupils.any(pupil => pupil.is_in_side_tank) {
    return none
  }

  if moment.swimmers.size != school_size or not moment.is_lifelike(show, season) { return none }
  Aquarium {
    ..Aquarium(show, season),
    swimmers: moment.swimmers,
    main: Tank { basin: show.basin(), lamps: moment.lamps, crumbs: moment.crumbs },
    run: try Run.resumed(show, moment.passed, moment.ticks_left),
    ticks: moment.ticks,
  }
}
