// The page's state: the aquarium, and the clock that drives it.
import ./rules/aquarium { Aquarium }
import ./rules/keeper
import ./rules/swimmer { tick_seconds }

pub var aquarium = opening_display()

// Seconds that the page has been running, and how many of them no tick has used yet.
pub var time = 0.0
pub var lag = 0.0

fn opening_display() -> Aquarium { keeper.rehearsing(:duet, 1) }

task keep_time {
  var last_frame = await Window.next_frame()
  loop {
    now = await Window.next_frame()

    // A hidden tab gets no frames, so a long gap counts as a short one.
    seconds = min(now - last_frame, 250.0) / 1000.0
    last_frame = now
    @time += seconds
    @lag += seconds
    while @lag >= tick_seconds {
      @lag -= tick_seconds
      tick()
    }
  }
}

fn tick() {
  if not @aquarium.is_running() { @aquarium = opening_display() }
  keeper.conduct(edit @aquarium)
}
