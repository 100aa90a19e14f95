// The whole game: two tanks, the fish in them, and the passing of time.
import random
import ./basin { Basin }
import ./course { starting_place }
import ./lesson { Hue, after_bite, after_fading }
import ./run { Occasion, Run, credit }
import ./sardine { Boldness, Id, Sardine, school_size }
import ./season { Season, after_night }
import ./show { Show }
import ./snapshot { Snapshot }
import ./steering { Lamp }
import ./swimmer { Swimmer, ticks_a_second }
import ./tank { Tank, disappoints, offers, sunflower }
import ./vector { Vector, at }

pub const side_basin = Basin { width: 330.0, height: 210.0 }

// How far a lamp can be moved from its usual place.
pub const cord_length = 130.0

const side_middle = at(side_basin.width, side_basin.height) / 2.0
const crumbs_in_a_pinch = 9
pub const crumbs_in_a_treat = 24

// A fish's id is its place in `swimmers`. The season says which of the two tanks it's in.
pub type Aquarium {
  pub readonly show: Show,
  pub readonly season: Season,
  pub readonly swimmers: List<Swimmer>,
  pub readonly main: Tank,
  pub readonly side: Tank,
  pub readonly run: Run? = none,
  pub readonly ticks: Int = 0,

  // Ticks since a run began, the lit lamps changed, or a fish was credited with the first one's
  // hoop.
  pub readonly quiet_ticks: Int = 0,
}
  claim @swimmers.size == school_size
  // The side tank's one lamp is always lit, and any food there teaches the color that it shows.
  claim @side.lamps.size == 1 and @side.lamps[0].is_lit
  claim every crumb in @side.crumbs { crumb.hue == @side.lamps[0].hue }
  // Nobody is in the side tank during a run, so the judge only sees moves made in the big tank.
  claim if @run is some(run) and not run.is_over() { is_side_tank_empty(@season) }
  // The parade is on the last day.
  claim if @run is some(run) and run.occasion == :parade { @season.day == @season.last_day }
  // No run has more time than its show allows.
  claim if @run is some(run) { run.ticks_left <= @show.seconds() * ticks_a_second }
  // Only a sound course is ever played.
  claim @show.course().is_sound()
  // The hoops that the fish steer round and that the judge watches are the show's.
  claim identical(@main.basin, @show.basin()) and identical(@side.basin, side_basin)
  claim if @run is some(run) { identical(run.tally.hoops, @show.hoops()) }
  claim every method {
    @show == old @show and @season.last_day == old @season.last_day
  }
  // There's one parade, and once it's over nothing changes its tally.
  claim every method {
    if old @has_paraded() { @has_paraded() }
  }
  claim every method {
    if old (@has_paraded() and not @is_running()) { identical(@run, old @run) }
  }
  // During a run, the keeper can't move a fish, touch the tally or put the clock back.
  claim every method except [tick] {
    if old @run is some(before) and not before.is_over() {
      identical(@swimmers, old @swimmers)
        and @run is some(after)
        and identical(after.tally, before.tally)
        and after.ticks_left <= before.ticks_left
    }
  }
  // Only start begins a run, and only finish cuts one short.
  claim every method except [tick, finish] {
    if old @is_running() { identical(@run, old @run) }
  }
  claim every method except [start] {
    if @is_running() { old @is_running() }
  }
  claim every method except [start] { @has_paraded() == old @has_paraded() }
  // Only time changes what a fish remembers. nibble and disappoint are private parts of a tick.
  claim every method except [tick, nibble, disappoint, sleep] {
    @season.sardines == old @season.sardines
  }
  // Only a treat puts food in the big tank.
  claim every method except [drop_treat] { @main.crumbs.size <= old @main.crumbs.size }
  // The keeper can't move that food or make it last, and nothing else costs a treat.
  claim every method except [drop_treat, tick, nibble, sleep] {
    identical(@main.crumbs, old @main.crumbs)
  }
  claim every method except [drop_treat, sleep] { @season.treats == old @season.treats }
  // A fish never finds food waiting in the side tank, so it only learns what the keeper then feeds
  // it.
  claim every method {
    every id: Id {
      if @season.is_netted(id) and not old @season.is_netted(id) { @side.crumbs.is_empty() }
    }
  }
  claim every method except [sleep] { is_same_day(old @season, @season) }
  // Between a run's ticks, its quiet spell starts again just when the lit lamps change.
  claim every method except [tick] {
    if old @is_running() {
      @quiet_ticks == if are_lit_alike(old @main.lamps, @main.lamps) { old @quiet_ticks } else { 0 }
    }
  }

spec fn are_lit_alike(before: [Lamp], after: [Lamp]) -> Bool {
  before.size == after.size and every i, lamp in before { lamp.is_lit == after[i].is_lit }
}

// Within a day, no treat or used place comes back. Whoever takes up a new color uses a place, and
// so does whoever gains anything in the side tank.
spec fn is_same_day(before: Season, after: Season) -> Bool {
  after.day == before.day and after.treats <= before.treats and every id: Id {
    hue = after.sardines[id].lesson?.hue
    is_learner = hue is not none and hue != before.sardines[id].lesson?.hue
    is_coached = before.is_netted(id) and after.sardines[id] != before.sardines[id]
    if before.was_taught(id) or is_learner or is_coached { after.was_taught(id) }
  }
}

spec fn is_side_tank_empty(season: Season) -> Bool {
  every id: Id { not season.is_netted(id) }
}

// Most sardines are middling, and a few are very shy or very bold.
pub fn new_season(show: Show, seed: Int) -> Season {
  claim result.day == 1 and result.last_day == show.days()

  var rng = random.new(seed)
  Season(List.filled_by(school_size, _ => Boldness(rng.below(51) + rng.below(51))), show.days())
}

pub fn Aquarium.new(show: Show, season: Season) -> Aquarium {
  Aquarium {
    show,
    season,
    swimmers: lined_up(show),
    main: Tank { basin: show.basin(), lamps: show.lamps() },
    side: Tank {
      basin: side_basin,
      lamps: [Lamp { position: side_middle, hue: show.hues()[0], is_lit: true }],
    },
  }
}

// The parade as it stands, if one is under way.
pub fn Aquarium.snapshot(self) -> Snapshot? {
  claim (result is not none) == (@has_paraded() and @is_running())

  // It's resumed with nothing changed but the side tank, which is empty, and the quiet spell.
  claim if result is some(moment) and moment.is_lifelike(@show, @season) {
    Aquarium.resumed(@show, @season, moment) is some(resumed)
      and identical(resumed, Aquarium { ..self, side: resumed.side, quiet_ticks: 0 })
  }

  run = try @run
  if run.occasion != :parade or run.is_over() { return none }
  prove every pupil in @season.pupils { not @season.is_netted(pupil.id) }
  Snapshot {
    swimmers: @swimmers,
    lamps: @main.lamps,
    crumbs: @main.crumbs,
    passed: run.tally.passed,
    ticks_left: run.ticks_left,
    ticks: Size(@ticks),
  }
}

// Goes on with a parade that was saved, unless it breaks the rules.
pub fn Aquarium.resumed(show: Show, season: Season, moment: Snapshot) -> Aquarium? {
  // Whatever was saved, it can't be started again, and it gives back no treat, time or hoop.
  claim if result is some(resumed) {
    resumed.has_paraded()
      and resumed.is_running()
      and identical(resumed.season, season)
      and resumed.run is some(run)
      and run.ticks_left == moment.ticks_left
      and run.tally.passed == moment.passed
  }

  if season.day != season.last_day or season.pupils.any(pupil => pupil.is_in_side_tank) {
    return none
  }

  if moment.swimmers.size != school_size or not moment.is_lifelike(show, season) { return none }
  Aquarium {
    ..Aquarium(show, season),
    swimmers: moment.swimmers,
    main: Tank { basin: show.basin(), lamps: moment.lamps, crumbs: moment.crumbs },
    run: try Run.resumed(show, moment.passed, moment.ticks_left),
    ticks: moment.ticks,
  }
}

// The school at the start of the route, facing the first hoop.
fn lined_up(show: Show) -> List<Swimmer> {
  heading = show.hoops()[0].facing
  List.filled_by(school_size, id => Swimmer {
    position: starting_place + sunflower(id) * 7.0,
    heading,
  })
}

pub fn Aquarium.is_running(self) -> Bool { @run is some(run) and not run.is_over() }

// Once the parade has begun, there are no more lessons, rehearsals or days.
pub fn Aquarium.has_paraded(self) -> Bool { @run is some(run) and run.occasion == :parade }

pub fn Aquarium.can_prepare(self) -> Bool {
  claim result == match @run {
    none => true
    some(run) => run.occasion == :rehearsal and run.ticks_left == 0
  }

  not @is_running() and not @has_paraded()
}

pub fn Aquarium.netted(self) -> List<Id> {
  claim every id: Id { result.has(id) == @season.is_netted(id) }

  @season.pupils.filter(pupil => pupil.is_in_side_tank).map(pupil => pupil.id)
}

// The fish in the big tank that's nearest to a point, if any is within reach.
pub fn Aquarium.fish_near(self, point: Vector, reach: F64) -> Id? {
  claim match result {
    some(id) => not @season.is_netted(id) and @swimmers[id].position.distance_to(point) < reach
    none => every id: Id {
      @season.is_netted(id) or not (@swimmers[id].position.distance_to(point) < reach)
    }
  }

  sardine.all_ids()
    .filter(id => not @season.is_netted(id) and @swimmers[id].position.distance_to(point) < reach)
    .min_by(id => @swimmers[id].position.distance_to(point).ordered_bits())
}

// The big tank's lamp that's nearest to a point, if any is within reach.
pub fn Aquarium.lamp_near(self, point: Vector, reach: F64) -> Int? {
  claim (result is none) == not @main.lamps.any(lamp => lamp.position.distance_to(point) < reach)
  claim if result is some(index) {
    0 <= index < @main.lamps.size
      and @main.lamps[index].position.distance_to(point) < reach
      and every lamp in @main.lamps {
        not (lamp.position.distance_to(point) < @main.lamps[index].position.distance_to(point))
      }
  }

  List
    .filled_by(@main.lamps.size, index => Int(index))
    .filter(index => @main.lamps[index].position.distance_to(point) < reach)
    .min_by(index => @main.lamps[index].position.distance_to(point).ordered_bits())
}

// Returns false if the fish can't be taught now.
pub fn Aquarium.net(edit self, id: Id) -> Bool {
  claim result == old (@can_prepare() and not @season.is_netted(id) and @season.has_place_for(id))
  claim if result { @season.is_netted(id) } else { identical(self, old self) }

  if not @can_prepare() or @season.is_netted(id) or not @season.net(id) { return false }

  // Each fish goes in a little to one side, since two on the very same spot would swim as one.
  spot = at(60.0, 70.0) + sunflower(@netted().size) * 14.0
  @swimmers[id] = Swimmer { position: spot + sunflower(id) * 0.2 }
  @side.crumbs = []
  true
}

// A pupil is put back beside the fish that has the most company, so that it's not left alone.
pub fn Aquarium.release(edit self, id: Id) {
  claim every other: Id {
    @season.is_netted(other) == (other != id and old @season.is_netted(other))
  }

  if not @season.is_netted(id) { return }
  school = @school_in(is_side: false)
  host = school.max_by(fish => school.count(other => fish.can_see(other)))
    else panic("the side tank only holds five, so the school is never empty")
  @swimmers[id] = Swimmer { ..host, position: @main.basin.inside(host.position + sunflower(id)) }
  @season.release(id)
}

pub fn Aquarium.release_all(edit self) {
  claim is_side_tank_empty(@season) and @side.crumbs.is_empty()

  netted = @netted()
  for done, id in netted {
    // Whoever is still in the side tank is still to come. The proof is a long search without this.
    invariant every other: Id {
      if @season.is_netted(other) { netted[done..].has(other) }
    }

    @release(id)
  }

  @side.crumbs = []
}

pub fn Aquarium.lesson_lamp(self) -> Lamp { @side.lamps[0] }

// Old crumbs are cleared, or they'd teach a hue that's no longer showing.
pub fn Aquarium.choose_lesson(edit self, hue: Hue) {
  claim @lesson_lamp().hue == hue
  claim if hue != old @lesson_lamp().hue { @side.crumbs.is_empty() }

  if hue != @lesson_lamp().hue { @side.crumbs = [] }
  @side.lamps[0].hue = hue
}

pub fn Aquarium.can_top_up(self, hue: Hue) -> Bool {
  claim result == (@can_prepare() and any id: Id { @season.needs_top_up(id, hue) })

  @can_prepare() and not @season.top_up_queue(hue).is_empty()
}

// Gets the side tank ready for a refresher, with as many fish as the day's places allow.
pub fn Aquarium.top_up(edit self, hue: Hue) {
  // The side tank has only fish that need it, and any that's left out had no place.
  claim if old @can_top_up(hue) {
    @lesson_lamp().hue == hue and every id: Id {
      @season.is_netted(id) == (@season.needs_top_up(id, hue) and @season.has_place_for(id))
    }
  } else {
    identical(self, old self)
  }

  // One that's there already stays just where it is.
  claim every id: Id {
    if old (@season.is_netted(id) and @season.needs_top_up(id, hue)) {
      @season.is_netted(id) and identical(@swimmers[id], old @swimmers[id])
    }
  }

  // It changes no lesson, counts as nobody's meal, and costs no treat.
  claim @season.sardines == old @season.sardines and @season.treats == old @season.treats

  // It drops no food, and the next bite can't wipe out the lesson of a fish that it nets.
  claim @side.crumbs.is_empty() or identical(@side.crumbs, old @side.crumbs)
  claim every id: Id {
    if @season.is_netted(id) and not old @season.is_netted(id) {
      @season.sardines[id].lesson?.hue == some(@lesson_lamp().hue)
    }
  }

  if not @can_top_up(hue) { return }

  // The others go first, since one that hasn't eaten gives its place back.
  netted = @netted()
  for done, id in netted {
    invariant identical(@side, old @side)
    invariant every other: Id {
      if @season.needs_top_up(other, hue) {
        @season.is_netted(other) == old @season.is_netted(other)
          and identical(@swimmers[other], old @swimmers[other])
      } else if @season.is_netted(other) {
        netted[done..].has(other)
      }
    }

    if not @season.needs_top_up(id, hue) { @release(id) }
  }

  queue = @season.top_up_queue(hue)
  for done, id in queue {
    invariant @side.crumbs.is_empty() or identical(@side.crumbs, old @side.crumbs)
    invariant every other in queue[..done] {
      @season.is_netted(other) or not @season.has_place_for(other)
    }

    invariant every other: Id {
      if old (@season.is_netted(other) and @season.needs_top_up(other, hue)) {
        @season.is_netted(other) and identical(@swimmers[other], old @swimmers[other])
      } else if @season.is_netted(other) {
        queue.has(other) and @side.crumbs.is_empty()
      }
    }

    _ = @net(id)
  }

  @choose_lesson(hue)
}

// Brings the side tank's lamp to a point, clear of the glass, and drops food under it.
pub fn Aquarium.drop_pinch(edit self, point: Vector) {
  // A pinch is free, so none of it may reach the school.
  claim identical(self, Aquarium { ..old self, side: @side })

  if @netted().is_empty() { return }
  @side.lamps[0].position = side_basin.inside(point, margin: 45.0)
  @side.scatter(crumbs_in_a_pinch)
}

// Drops a pinch in the path of the pupil that has most to learn.
pub fn Aquarium.feed_by_hand(edit self) {
  hue = @lesson_lamp().hue
  id = @netted().min_by(id => lesson.strength_for(@season.sardines[id].lesson, hue)) else return
  @drop_pinch(@swimmers[id].position + @swimmers[id].heading * 35.0)
}

pub fn Aquarium.can_treat(self) -> Bool {
  @season.treats > 0 and @main.lamps.any(lamp => lamp.is_lit)
}

pub fn Aquarium.drop_treat(edit self) {
  // It costs one of the day's treats, and each lamp that's lit gets a full helping.
  claim if old (@season.treats > 0 and @main.lamps.any(lamp => lamp.is_lit)) {
    @season.treats == old @season.treats - 1
      and identical(@side, old @side)
      and @main.crumbs.size
        == old @main.crumbs.size + crumbs_in_a_treat * @main.lamps.count(lamp => lamp.is_lit)
      and identical(@main.crumbs[..old @main.crumbs.size], old @main.crumbs)
  } else {
    identical(self, old self)
  }

  if @can_treat() and @season.take_treat() { @main.scatter(crumbs_in_a_treat) }
}

pub fn Aquarium.switch_lamp(edit self, index: Int) {
  edit lamp = @main.lamps.get(index) else return
  lamp.is_lit = not lamp.is_lit
  @quiet_ticks = 0
}

// Hangs a lamp as near to a point as its cord and the glass allow.
pub fn Aquarium.hang_lamp(edit self, index: Int, point: Vector) {
  home = @show.lamps().get(index)?.position else return
  reach = min(home.distance_to(point), cord_length)
  @main.lamps[index].position =
    @main.basin.inside(home + (point - home).unit() * reach, margin: 40.0)
}

// Lights one lamp and puts out the rest, or with none puts them all out.
pub fn Aquarium.light_only(edit self, index: Int?) {
  claim identical(self, Aquarium {
    ..old self,
    main: Tank { ..old @main, lamps: @main.lamps },
    quiet_ticks: @quiet_ticks,
  })

  claim @main.lamps.size == old @main.lamps.size
  claim every i, lamp in @main.lamps {
    identical(lamp, Lamp { ..old @main.lamps[i], is_lit: index == some(i) })
  }

  claim if index is none { not @main.lamps.any(lamp => lamp.is_lit) }

  for i, edit lamp in @main.lamps {
    if lamp.is_lit != (index == i) { @quiet_ticks = 0 }
    lamp.is_lit = index == i
  }
}

// The parade can only be held on the last day, and only once.
pub fn Aquarium.start(edit self, occasion: Occasion) {
  // Every run begins from the line-up with a clean tally, whatever came before it.
  spec is_due = occasion == :rehearsal or old (@season.day == @season.last_day)
  claim if old @can_prepare() and is_due {
    identical(@swimmers, lined_up(@show))
      and identical(@run, some(Run(@show, occasion)))
      and @quiet_ticks == 0
      and every i, lamp in @main.lamps { lamp.is_lit == (i == 0) }
  } else {
    identical(self, old self)
  }

  if not @can_prepare() or (occasion == :parade and @season.day < @season.last_day) { return }
  @release_all()
  @swimmers = lined_up(@show)
  @light_only(0)
  @run = Run(@show, occasion)
  @quiet_ticks = 0
}

pub fn Aquarium.finish(edit self) {
  claim not @is_running() and not @main.lamps.any(lamp => lamp.is_lit)

  if edit @run is some(run) { run.finish() }
  @light_only(none)
}

pub fn Aquarium.sleep(edit self) {
  // The night takes its toll, and leaves no food that could count as the next day's reward.
  claim if old (@can_prepare() and @season.day < @season.last_day) {
    @season.day == old @season.day + 1
      and @season.sardines == (old @season.sardines).map(after_night)
      and @season.pupils.is_empty()
      and @main.crumbs.is_empty()
      and @side.crumbs.is_empty()
      and not @main.lamps.any(lamp => lamp.is_lit)
      and @run is none
  } else {
    identical(self, old self)
  }

  if not @can_prepare() or @season.day == @season.last_day { return }
  @release_all()
  @light_only(none)
  @main.crumbs = []
  @run = none
  @season.sleep()
}

spec fn is_follower(season: Season, id: Id) -> Bool {
  season.sardines[id].lesson is none and not season.is_netted(id)
}

spec fn Aquarium.tank_of(self, id: Id) -> Tank {
  if @season.is_netted(id) { @side } else { @main }
}

// Every fish that shares a tank with this one, including itself.
spec fn Aquarium.tankmates(self, id: Id) -> [Swimmer] {
  range_list(0, school_size)
    .filter(other => @season.is_netted(other) == @season.is_netted(id))
    .map(other => @swimmers[other])
}

// A fish's next move, if there were nothing in the world but its own tank and these lamps.
spec fn Aquarium.swum_by(self, id: Id, lamps: [Lamp]) -> Swimmer {
  steering.swim(@swimmers[id], @season.sardines[id], @tankmates(id), @tank_of(id).basin, lamps)
}

// What a fish remembers once it has swum to a point, and before it eats. Once a second, it loses 1
// if it's in the big tank, at an empty lamp of its own color.
spec fn Aquarium.after_waiting(self, id: Id, point: Vector, lamps: [Lamp]) -> Sardine {
  fish = @season.sardines[id]
  lesson = fish.lesson else return fish
  is_let_down = (@ticks + 1) % ticks_a_second == 0
    and not @season.is_netted(id)
    and disappoints(lamps, @main.settled_crumbs(), point, lesson.hue)
  if is_let_down { Sardine { ..fish, lesson: after_fading(lesson, 1) } } else { fish }
}

spec fn Aquarium.crumb_count(self) -> Int { @main.crumbs.size + @side.crumbs.size }

spec fn fed(fish: Sardine, hue: Hue) -> Sardine {
  Sardine { ..fish, lesson: after_bite(fish.lesson, hue), was_rewarded: true }
}

// Moves everything on by one tick, and returns the fish that took a bite.
pub fn Aquarium.tick(edit self) -> List<Id> {
  // The judge sees the very moves that the fish make.
  claim if old @run is some(before) and not before.is_over() {
    @run is some(after) and every id in 0..school_size {
      after.tally.passed[id] == credit(before.tally, id, old @swimmers[id], @swimmers[id])
    }
  }

  // A run's clock keeps time with the fish, unless they've all come home.
  claim if old @run is some(before) and not before.is_over() {
    @run is some(after)
      and after.ticks_left
        == if after.tally.total() == school_size { 0 } else { before.ticks_left - 1 }
  }

  // With one lamp lit, the quiet spell grows by a tick, unless a fish is credited with its hoop.
  claim if old @run is some(before) and @run is some(after) and not after.is_over() {
    every lit in 0..@main.lamps.size {
      is_alone = every i, lamp in @main.lamps { lamp.is_lit == (i == lit) }
      is_credited = any id in 0..school_size {
        before.tally.passed[id] == lit and after.tally.passed[id] == lit + 1
      }

      if is_alone {
        @quiet_ticks == if is_credited { 0 } else { old @quiet_ticks + 1 }
      }
    }
  }

  // Once a run is over, its tally is final.
  claim if not old @is_running() { identical(@run, old @run) }

  // The lamps stay as the keeper left them, until the end of a run puts them all out.
  claim if old @is_running() and not @is_running() {
    not @main.lamps.any(lamp => lamp.is_lit)
  } else {
    identical(@main.lamps, old @main.lamps)
  }

  // An untrained fish in the big tank stays untrained, whatever lamps and food are there.
  claim every id: Id {
    if is_follower(old @season, id) { is_follower(@season, id) }
  }

  // A fish heeds only the fish, the obstacles and the lamps of the tank that it's in.
  claim every id: Id {
    identical(@swimmers[id], (old self).swum_by(id, (old self).tank_of(id).lamps))
  }

  // An untrained one swims just as it would in the dark, in either tank.
  claim every id: Id {
    if old @season.sardines[id].lesson is none {
      identical(@swimmers[id], (old self).swum_by(id, []))
    }
  }

  // A lesson changes only by a let-down, or by one bite of food that's in reach in the fish's tank.
  claim every id: Id {
    mouth = @swimmers[id].position
    waited = (old self).after_waiting(id, mouth, @main.lamps)
    if result.has(id) {
      any hue: Hue {
        offers((old self).tank_of(id).settled_crumbs(), mouth, hue)
          and @season.sardines[id] == fed(waited, hue)
      }
    } else {
      @season.sardines[id] == waited
    }
  }

  // A fish never passes up food that it wants and can reach, and each bite uses up a crumb.
  claim every id: Id { result.has(id) or not @could_bite(id) }
  claim @crumb_count() + result.size
    == old (@main.settled_crumbs().size + @side.settled_crumbs().size)
  claim @ticks == old @ticks + 1

  // No tick costs a fish in the school more than 1, or costs a pupil anything under its own color.
  claim every id: Id {
    if old @season.sardines[id].lesson is some(known) {
      left = lesson.strength_for(@season.sardines[id].lesson, known.hue)
      if old @season.is_netted(id) {
        left >= known.strength or known.hue != old @lesson_lamp().hue
      } else {
        left >= known.strength - 1
      }
    }
  }

  moved = @moved()
  (was_running, through) = (@is_running(), @through_lit_hoop())
  if edit @run is some(run) { run.watch(@swimmers, moved) }
  @quiet_ticks = if @through_lit_hoop() == through { @quiet_ticks + 1 } else { 0 }
  if was_running and not @is_running() { @light_only(none) }
  @swimmers = moved
  @ticks += 1
  @main.settle()
  @side.settle()
  if @ticks % ticks_a_second == 0 { @disappoint() }
  prove every id: Id {
    @season.sardines[id] == (old self).after_waiting(id, @swimmers[id].position, @main.lamps)
  }

  @nibble()
}

// How many fish have been credited with the hoop of the first lamp that's lit.
fn Aquarium.through_lit_hoop(self) -> Int? {
  lit = try @main.lamps.find_where(lamp => lamp.is_lit)
  @run?.tally.through(lit + 1)
}

fn Aquarium.school_in(self, is_side: Bool = false) -> List<Swimmer> {
  claim identical(
    result,
    range_list(0, school_size)
      .filter(id => @season.is_netted(id) == is_side)
      .map(id => @swimmers[id]),
  )

  var school = List<Swimmer>()
  for id, fish in @swimmers {
    if @season.is_netted(id) == is_side { school.push(fish) }
  }

  school
}

// Every fish decides from where the others were, so the order of the list gives nobody an edge.
fn Aquarium.moved(self) -> List<Swimmer> {
  (school, pupils) = (@school_in(is_side: false), @school_in(is_side: true))
  List.filled_by(school_size, id => {
    (fish, sardine) = (@swimmers[id], @season.sardines[id])
    if @season.is_netted(id) {
      steering.swim(fish, sardine, pupils, @side.basin, @side.lamps)
    } else {
      steering.swim(fish, sardine, school, @main.basin, @main.lamps)
    }
  })
}

// Whether a fish has become `after` by one bite of food that was in its reach, in its own tank.
spec fn Aquarium.has_bitten(self, id: Id, after: Sardine) -> Bool {
  any hue: Hue {
    @season.has_appetite(id, hue)
      and offers(@tank_of(id).crumbs, @swimmers[id].position, hue)
      and after == fed(@season.sardines[id], hue)
  }
}

spec fn Aquarium.could_bite(self, id: Id) -> Bool {
  any hue: Hue {
    @season.has_appetite(id, hue) and offers(@tank_of(id).crumbs, @swimmers[id].position, hue)
  }
}

fn Aquarium.nibble(edit self) -> List<Id> {
  claim every id: Id {
    if result.has(id) {
      (old self).has_bitten(id, @season.sardines[id])
    } else {
      @season.sardines[id] == old @season.sardines[id]
    }
  }

  claim every id: Id { result.has(id) or not @could_bite(id) }
  claim identical(self, Aquarium { ..old self, season: @season, main: @main, side: @side })
  claim @crumb_count() + result.size == old @crumb_count()
  claim identical(@main.lamps, old @main.lamps)
  claim every id: Id { @season.is_netted(id) == old @season.is_netted(id) }

  var eaters = List<Id>()
  for next in 0..school_size {
    invariant every other: Id { other >= next or eaters.has(other) or not @could_bite(other) }
    invariant @main.has_no_new_food(old @main) and @side.has_no_new_food(old @side)
    invariant every other: Id { @season.is_netted(other) == old @season.is_netted(other) }
    invariant every eater in eaters {
      eater < next and (old self).has_bitten(eater, @season.sardines[eater])
    }

    invariant every other: Id {
      eaters.has(other) or @season.sardines[other] == old @season.sardines[other]
    }

    id = Id(next)
    edit tank = if @season.is_netted(id) { @side } else { @main }
    hue = tank.take_crumb(@swimmers[id].position, hue => @season.has_appetite(id, hue))
      else continue
    prove (old self).season.has_appetite(id, hue)
    @season.feed(id, hue)
    prove @season.sardines[id] == fed(old @season.sardines[id], hue)
    eaters.push(id)
  }

  eaters
}

// Only the big tank's lamps can let a fish down. The side tank's is always lit.
pub fn Aquarium.is_let_down(self, id: Id) -> Bool {
  lesson = @season.sardines[id].lesson else return false
  not @season.is_netted(id) and @main.is_empty_promise(@swimmers[id].position, lesson.hue)
}

fn Aquarium.disappoint(edit self) {
  claim identical(self, Aquarium { ..old self, season: @season })
  claim @season.pupils == old @season.pupils
  claim every id: Id {
    fish = old @season.sardines[id]
    @season.sardines[id]
      == if old @is_let_down(id) {
        Sardine { ..fish, lesson: after_fading(fish.lesson, 1) }
      } else {
        fish
      }
  }

  for id in 0..school_size {
    if @is_let_down(id) { @season.disappoint(id) }
  }
}
