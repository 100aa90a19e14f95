// One timed swim of the route, with the judge watching.
import ./sardine { school_size }
import ./show { Show }
import ./swimmer { Swimmer, ticks_a_second }
import ./tally { Tally }

pub type Occasion = rehearsal | parade

pub type Run {
  pub readonly occasion: Occasion,
  pub readonly tally: Tally,
  pub readonly ticks_left: Int,
}
  claim @tally.passed.size == school_size and @ticks_left >= 0

pub fn Run.new(show: Show, occasion: Occasion) -> Run {
  claim every count in result.tally.passed { count == 0 }
  claim result.occasion == occasion and result.ticks_left == show.seconds() * ticks_a_second

  Run {
    occasion,
    tally: Tally(show.hoops(), school_size),
    ticks_left: show.seconds() * ticks_a_second,
  }
}

// Takes up a parade that was saved, unless it has ended or has more time than its show allows.
pub fn Run.resumed(show: Show, passed: List<Int>, ticks_left: Int) -> Run? {
  if passed.size != school_size or not (0 < ticks_left <= show.seconds() * ticks_a_second) {
    return none
  }

  Run { occasion: :parade, tally: try Tally.resumed(show.hoops(), passed), ticks_left }
}

pub fn Run.is_over(self) -> Bool { @ticks_left <= 0 }
pub fn Run.seconds_left(self) -> Int { @ticks_left.ceil_div(ticks_a_second) }
pub fn Run.finish(edit self) { @ticks_left = 0 }

// The number of hoops that a fish should have to its name after one move.
pub spec fn credit(tally: Tally, id: Int, from: Swimmer, to: Swimmer) -> Int {
  require 0 <= id < tally.passed.size

  next = tally.passed[id]
  if next < tally.hoops.size and tally.hoops[next].is_passed(from.position, to.position) {
    next + 1
  } else {
    next
  }
}

// Judges one tick, from where every fish was before it and after it.
pub fn Run.watch(edit self, before: [Swimmer], after: [Swimmer]) {
  require before.size == school_size and after.size == school_size

  // The tally is final once the run is over.
  claim if old @is_over() { identical(self, old self) }

  // Until then, a fish moves on by one hoop just when it swims through its next.
  claim identical(@tally.hoops, old @tally.hoops) and @occasion == old @occasion
  claim if not old @is_over() {
    every id in 0..school_size {
      @tally.passed[id] == credit(old @tally, id, before[id], after[id])
    }
  }

  // So a hoop's count changes just when some fish is credited with it.
  claim every hoop in 0..@tally.hoops.size {
    (@tally.through(hoop + 1) != old @tally.through(hoop + 1)) == any id in 0..school_size {
      old @tally.passed[id] == hoop and @tally.passed[id] == hoop + 1
    }
  }

  // The clock loses one tick, and stops early only when the whole school is home.
  claim if not old @is_over() {
    @ticks_left
      == if every count in @tally.passed { count == @tally.hoops.size } {
        0
      } else {
        old @ticks_left - 1
      }
  }

  if @is_over() { return }
  for id in 0..school_size { @tally.watch(id, before[id].position, after[id].position) }
  @ticks_left = if @tally.total() == school_size { 0 } else { @ticks_left - 1 }
}
