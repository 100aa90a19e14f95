// The judge's count. A sardine counts once, and only after it has passed every hoop in order.
import ./hoop { Hoop }
import ./vector { Vector }

// `passed` has one entry for each fish: the number of hoops that it has taken so far, in order.
pub type Tally { pub readonly hoops: List<Hoop>, pub readonly passed: List<Int> }
  claim every count in @passed { 0 <= count <= @hoops.size }

pub fn Tally.new(hoops: List<Hoop>, fish_count: Size) -> Tally {
  claim identical(result.hoops, hoops) and result.passed.size == fish_count
  claim every count in result.passed { count == 0 }

  Tally { hoops, passed: List.filled(fish_count, 0) }
}

// Takes up a count that was saved, unless it credits a fish with hoops that aren't there.
pub fn Tally.resumed(hoops: List<Hoop>, passed: List<Int>) -> Tally? {
  if not passed.all(count => 0 <= count <= hoops.size) { return none }
  Tally { hoops, passed }
}

// How many fish have taken at least the first `hoop_count` hoops.
pub fn Tally.through(self, hoop_count: Int) -> Int { @passed.count(count => count >= hoop_count) }

pub fn Tally.total(self) -> Int {
  claim result == @passed.count(count => count == @hoops.size)
  claim 0 <= result <= @passed.size

  @through(@hoops.size)
}

// Watches one fish make one move.
pub fn Tally.watch(edit self, fish: Size, from: Vector, to: Vector) {
  require fish < @passed.size

  // Only the fish's next hoop moves it on, and nothing moves another fish on.
  spec next = old @passed[fish]
  spec takes_next = next < (old @hoops).size and (old @hoops)[next].is_passed(from, to)
  claim identical(@hoops, old @hoops) and @passed.size == old @passed.size
  claim @passed[fish] == if takes_next { next + 1 } else { next }
  claim every other in 0..@passed.size { other == fish or @passed[other] == old @passed[other] }

  // However often a fish goes round, it's never counted twice, and never struck off.
  claim if next == @hoops.size { @total() == old @total() }
  claim old @total() <= @total() <= old @total() + 1

  hoop = @hoops.get(@passed[fish]) else return
  if hoop.is_passed(from, to) { @passed[fish] += 1 }
}
