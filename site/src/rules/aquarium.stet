// The whole game: two tanks, the fish in them, and the passing of time. This file has the type, and
// the claims that every method keeps. The methods that change it are in the parts.
part aquarium/side_tank, aquarium/lamps, aquarium/runs, aquarium/snapshots, aquarium/tick
part aquarium/specs

import random
import ./basin { Basin }
import ./course { starting_place }
import ./lesson { Hue, after_bite, after_fading }
import ./run { Occasion, Run, credit }
import ./sardine { Boldness, Id, Sardine, school_size }
import ./season { Season, after_night }
import ./show { Show }
import ./snapshot { Snapshot }
import ./steering { Lamp }
import ./swimmer { Swimmer, ticks_a_second }
import ./tank { Tank, disappoints, offers, sunflower }
import ./vector { Vector, at }

pub const side_basin = Basin { width: 330.0, height: 210.0 }

// How far a lamp can be moved from its usual place.
pub const cord_length = 130.0

const side_middle = at(side_basin.width, side_basin.height) / 2.0
const crumbs_in_a_pinch = 9
pub const crumbs_in_a_treat = 24

// A fish's id is its place in `swimmers`. The season says which of the two tanks it's in.
pub type Aquarium {
  pub readonly show: Show,
  pub readonly season: Season,
  pub readonly swimmers: List<Swimmer>,
  pub readonly main: Tank,
  pub readonly side: Tank,
  pub readonly run: Run? = none,
  pub readonly ticks: Int = 0,

  // The quiet spell: how long one lamp alone has been lit in a run, with no fish credited with that
  // lamp's hoop. The advice gives up on the hoop once this is long enough.
  pub readonly quiet_ticks: Int = 0,
}
  claim @swimmers.size == school_size
  // The side tank's one lamp is always lit, and any food there teaches the color that it shows.
  claim @side.lamps.size == 1 and @side.lamps[0].is_lit
  claim every crumb in @side.crumbs { crumb.hue == @side.lamps[0].hue }
  // Nobody is in the side tank during a run, so the judge only sees moves made in the big tank.
  claim if @run is some(run) and not run.is_over() { is_side_tank_empty(@season) }
  // The parade is on the last day.
  claim if @run is some(run) and run.occasion == :parade { @season.day == @season.last_day }
  // No run has more time than its show allows.
  claim if @run is some(run) { run.ticks_left <= @show.seconds() * ticks_a_second }
  // Only a sound course is ever played.
  claim @show.course().is_sound()
  // The hoops that the fish steer round and that the judge watches are the show's.
  claim identical(@main.basin, @show.basin()) and identical(@side.basin, side_basin)
  claim if @run is some(run) { identical(run.tally.hoops, @show.hoops()) }
  claim every method {
    @show == old @show and @season.last_day == old @season.last_day
  }
  // There's one parade, and once it's over nothing changes its tally.
  claim every method {
    if old @has_paraded() { @has_paraded() }
  }
  claim every method {
    if old (@has_paraded() and not @is_running()) { identical(@run, old @run) }
  }
  // During a run, the keeper can't move a fish, touch the tally or put the clock back.
  claim every method except [tick] {
    if old @run is some(before) and not before.is_over() {
      identical(@swimmers, old @swimmers)
        and @run is some(after)
        and identical(after.tally, before.tally)
        and after.ticks_left <= before.ticks_left
    }
  }
  // Only start begins a run, and only finish cuts one short.
  claim every method except [tick, finish] {
    if old @is_running() { identical(@run, old @run) }
  }
  claim every method except [start] {
    if @is_running() { old @is_running() }
  }
  claim every method except [start] { @has_paraded() == old @has_paraded() }
  // Only time changes what a fish remembers. nibble and disappoint are private parts of a tick.
  claim every method except [tick, nibble, disappoint, sleep] {
    @season.sardines == old @season.sardines
  }
  // Only a treat puts food in the big tank.
  claim every method except [drop_treat] { @main.crumbs.size <= old @main.crumbs.size }
  // The keeper can't move that food or make it last, and nothing else costs a treat.
  claim every method except [drop_treat, tick, nibble, sleep] {
    identical(@main.crumbs, old @main.crumbs)
  }
  claim every method except [drop_treat, sleep] { @season.treats == old @season.treats }
  // A fish never finds food waiting in the side tank, so it only learns what the keeper then feeds
  // it.
  claim every method {
    every id: Id {
      if @season.is_netted(id) and not old @season.is_netted(id) { @side.crumbs.is_empty() }
    }
  }
  claim every method except [sleep] { is_same_day(old @season, @season) }
  // There's no quiet spell outside a run or in the dark, so none carries over to the next run.
  claim @quiet_ticks == 0
    or (@run is some(run) and not run.is_over() and @main.lamps.any(lamp => lamp.is_lit))
  // Between a run's ticks, its quiet spell starts again just when the lit lamps change.
  claim every method except [tick] {
    if old @is_running() {
      @quiet_ticks == if are_lit_alike(old @main.lamps, @main.lamps) { old @quiet_ticks } else { 0 }
    }
  }

// Most sardines are middling, and a few are very shy or very bold.
pub fn new_season(show: Show, seed: Int) -> Season {
  claim result.day == 1 and result.last_day == show.days()

  var rng = random.new(seed)
  Season(List.filled_by(school_size, _ => Boldness(rng.below(51) + rng.below(51))), show.days())
}

pub fn Aquarium.new(show: Show, season: Season) -> Aquarium {
  Aquarium {
    show,
    season,
    swimmers: lined_up(show),
    main: Tank { basin: show.basin(), lamps: show.lamps() },
    side: Tank {
      basin: side_basin,
      lamps: [Lamp { position: side_middle, hue: show.hues()[0], is_lit: true }],
    },
  }
}

pub fn Aquarium.is_running(self) -> Bool { @run is some(run) and not run.is_over() }

// Once the parade has begun, there are no more lessons, rehearsals or days.
pub fn Aquarium.has_paraded(self) -> Bool { @run is some(run) and run.occasion == :parade }

pub fn Aquarium.can_prepare(self) -> Bool {
  claim result == match @run {
    none => true
    some(run) => run.occasion == :rehearsal and run.ticks_left == 0
  }

  not @is_running() and not @has_paraded()
}

fn Aquarium.school_in(self, is_side: Bool = false) -> List<Swimmer> {
  claim identical(
    result,
    range_list(0, school_size)
      .filter(id => @season.is_netted(id) == is_side)
      .map(id => @swimmers[id]),
  )

  var school = List<Swimmer>()
  for id, fish in @swimmers {
    if @season.is_netted(id) == is_side { school.push(fish) }
  }

  school
}
