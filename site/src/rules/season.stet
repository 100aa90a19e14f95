// The days before a parade: who may be taught, who has been fed, and what each night takes away.
import json { Json }
import ./lesson { Hue, Lesson, after_bite, after_fading, strength_for }
import ./sardine { Boldness, Id, Sardine, Temper, school_size, temper_of }

pub const pupils_a_day = 5
pub const treats_a_day = 3
pub const nightly_loss = 35

// A fish that has one of today's five places. It keeps that place once it has eaten.
pub data Pupil { id: Id, is_in_side_tank: Bool = true, has_eaten: Bool = false }
pub Pupil is Json

pub type Season {
  pub readonly sardines: List<Sardine>,
  pub readonly last_day: Int,
  pub readonly day: Int = 1,
  pub readonly pupils: List<Pupil> = [],
  pub readonly treats: Int = treats_a_day,
}
  claim @sardines.size == school_size
  claim 1 <= @day <= @last_day and 0 <= @treats <= treats_a_day
  claim @pupils.size <= pupils_a_day
  // allow(slow-guard): the claim above keeps the list to five.
  claim every later in 0..@pupils.size {
    every earlier in 0..later { @pupils[earlier].id != @pupils[later].id }
  }

pub Season is Json

pub fn Season.new(boldness: [Boldness], last_day: Int) -> Season {
  require boldness.size == school_size and last_day >= 1
  claim result.day == 1 and result.pupils.is_empty()
  claim every fish in result.sardines { fish.lesson is none }

  Season { sardines: boldness.map(level => Sardine { boldness: level }), last_day }
}

// Whether there's any work here to lose.
pub fn Season.has_begun(self) -> Bool { @day > 1 or @pupils.any(pupil => pupil.has_eaten) }

pub fn Season.is_last_day(self) -> Bool { @day == @last_day }

pub fn Season.is_netted(self, id: Id) -> Bool {
  @pupils.any(pupil => pupil.id == id and pupil.is_in_side_tank)
}

pub fn Season.free_places(self) -> Int { pupils_a_day - @pupils.size }

pub fn Season.has_place_for(self, id: Id) -> Bool {
  @pupils.size < pupils_a_day or @pupils.any(pupil => pupil.id == id)
}

// Whether a fish has been taught today, which uses up one of the day's places for good.
pub fn Season.was_taught(self, id: Id) -> Bool {
  @pupils.any(pupil => pupil.id == id and pupil.has_eaten)
}

// However the places are used, no six different fish have been taught on one day.
pub proof fn five_are_taught_at_most(season: Season, ids: [Id]) {
  require every id in ids { season.was_taught(id) }
  require every later in 0..ids.size {
    every earlier in 0..later { ids[earlier] != ids[later] }
  }

  claim ids.size <= 5
}

// An untrained fish of some temper that isn't a pupil already.
pub fn Season.newcomer(self, temper: Temper) -> Id? {
  // So a net button never catches a leader, whose lesson another color would wipe out.
  claim if result is some(id) {
    @sardines[id].lesson is none
      and temper_of(@sardines[id].boldness) == temper
      and not @is_netted(id)
  }

  sardine.all_ids().first_where(id => {
    fish = @sardines[id]
    is_pupil = @pupils.any(pupil => pupil.id == id)
    fish.lesson is none and temper_of(fish.boldness) == temper and not is_pupil
  })
}

pub fn Season.needs_top_up(self, id: Id, hue: Hue) -> Bool {
  claim result == match @sardines[id].lesson {
    some(known) => known.hue == hue and (known.strength < 100 or not @sardines[id].was_rewarded)
    none => false
  }

  @sardines[id].lesson?.hue == hue and @has_appetite(id, hue)
}

// The fish that need topping up, in the order that they're offered a place: those that will fade
// tonight, and then the weakest.
pub fn Season.top_up_queue(self, hue: Hue) -> List<Id> {
  claim every id: Id { result.has(id) == @needs_top_up(id, hue) }

  sardine.all_ids().filter(id => @needs_top_up(id, hue)).sorted_by(id => {
    fish = @sardines[id]
    is_safe_tonight = fish.was_rewarded or @day == @last_day
    (is_safe_tonight, strength_for(fish.lesson, hue))
  })
}

// Moves a fish to the side tank, and returns false if the day's places have all gone.
pub fn Season.net(edit self, id: Id) -> Bool {
  claim result == old @has_place_for(id)
  claim if result { @is_netted(id) } else { identical(self, old self) }
  claim every other: Id { other == id or @is_netted(other) == old @is_netted(other) }
  claim identical(self, Season { ..old self, pupils: @pupils })
  claim every other: Id { @was_taught(other) == old @was_taught(other) }

  if @pupils.find_where(pupil => pupil.id == id) is some(place) {
    @pupils[place].is_in_side_tank = true
    return true
  }

  if @pupils.size == pupils_a_day { return false }
  @pupils.push(Pupil { id })
  true
}

// Returns a fish to the school. One that hasn't eaten gives its place back.
pub fn Season.release(edit self, id: Id) {
  claim not @is_netted(id)
  claim every other: Id { other == id or @is_netted(other) == old @is_netted(other) }
  claim identical(self, Season { ..old self, pupils: @pupils })
  claim every other: Id { @was_taught(other) == old @was_taught(other) }

  for edit pupil in @pupils {
    if pupil.id == id { pupil.is_in_side_tank = false }
  }

  @pupils.retain(pupil => pupil.id != id or pupil.has_eaten)
}

// Whether a fish goes for the food under a lamp. In the school, only those that know the lamp do.
pub fn Season.has_appetite(self, id: Id, hue: Hue) -> Bool {
  spec known = @sardines[id].lesson
  spec is_sated = known == some(Lesson { hue, strength: 100 }) and @sardines[id].was_rewarded
  claim result == ((known?.hue == some(hue) or @is_netted(id)) and not is_sated)

  fish = @sardines[id]
  strength = strength_for(fish.lesson, hue)
  is_full = strength == lesson.full_strength and fish.was_rewarded
  not is_full and (strength > 0 or @is_netted(id))
}

// One fish takes one bite under a lamp. Nothing else ever strengthens a lesson.
pub fn Season.feed(edit self, id: Id, hue: Hue) {
  spec before = old @sardines[id]
  claim if old @has_appetite(id, hue) {
    @sardines[id]
      == Sardine { ..before, lesson: after_bite(before.lesson, hue), was_rewarded: true }
  } else {
    identical(self, old self)
  }

  claim every other: Id { other == id or @sardines[other] == old @sardines[other] }

  claim every other: Id { @is_netted(other) == old @is_netted(other) }

  // Nobody picks up a new lamp without being in the side tank, and using one of the day's places.
  claim if @sardines[id].lesson?.hue != before.lesson?.hue {
    old @is_netted(id) and @was_taught(id)
  }

  // Topping up an old lesson in the side tank uses a place too.
  claim if old (@is_netted(id) and @has_appetite(id, hue)) { @was_taught(id) }

  claim every other: Id {
    if old @was_taught(other) { @was_taught(other) }
  }

  if not @has_appetite(id, hue) { return }
  @sardines[id].lesson = after_bite(@sardines[id].lesson, hue)
  @sardines[id].was_rewarded = true
  if @pupils.find_where(pupil => pupil.id == id and pupil.is_in_side_tank) is some(place) {
    @pupils[place].has_eaten = true
  }
}

// A fish has waited at its lamp and found no food, so it believes in the lamp a little less.
pub fn Season.disappoint(edit self, id: Id) {
  spec before = old @sardines[id]
  claim @sardines[id] == Sardine { ..before, lesson: after_fading(before.lesson, 1) }
  claim every other: Id { other == id or @sardines[other] == old @sardines[other] }
  claim identical(self, Season { ..old self, sardines: @sardines })

  @sardines[id].lesson = after_fading(@sardines[id].lesson, 1)
}

pub fn Season.take_treat(edit self) -> Bool {
  claim result == (old @treats > 0)
  claim identical(self, Season { ..old self, treats: max(old @treats - 1, 0) })

  if @treats == 0 { return false }
  @treats -= 1
  true
}

// A lesson lasts the night only if it was rewarded that day.
pub fn after_night(fish: Sardine) -> Sardine {
  claim result.boldness == fish.boldness and not result.was_rewarded
  claim if fish.was_rewarded {
    result.lesson == fish.lesson
  } else {
    result.lesson == after_fading(fish.lesson, nightly_loss)
  }

  Sardine {
    boldness: fish.boldness,
    lesson: if fish.was_rewarded { fish.lesson } else { after_fading(fish.lesson, nightly_loss) },
  }
}

// The last day has no night, since it ends with the parade.
pub fn Season.sleep(edit self) {
  claim if old @day == old @last_day {
    identical(self, old self)
  } else {
    @day == old @day + 1
      and @pupils.is_empty()
      and @treats == treats_a_day
      and @sardines == (old @sardines).map(after_night)
  }

  if @day == @last_day { return }
  self = Season { sardines: @sardines.map(after_night), last_day: @last_day, day: @day + 1 }
}
