// The opening display, which a practiced keeper puts on until the player begins.
import ./rules/aquarium { Aquarium }
import ./rules/keeper
import ./rules/swimmer { tick_seconds }

// The display starts over this long after its first fish has come home.
const seconds_to_linger = 7.0

pub var aquarium = rehearsal()
var seconds_at_finish = 0.0

fn rehearsal() -> Aquarium { keeper.rehearsing(:duet, 1) }

pub fn start_over() { @aquarium = rehearsal() }

pub fn tick() {
  if (@aquarium.run?.tally.total() else 0) > 0 { @seconds_at_finish += tick_seconds }
  if @seconds_at_finish > seconds_to_linger or not @aquarium.is_running() {
    start_over()
    @seconds_at_finish = 0.0
  }

  keeper.conduct(edit @aquarium)
}
