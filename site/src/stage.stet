// What's in the big tank, and the clock that moves it.
import ./designer
import ./display
import ./game
import ./logbook
import ./rules/sardine { Id }
import ./rules/swimmer { tick_seconds }

// Seconds that the page has been running, and how many of them no tick has used yet.
pub var time = 0.0
pub var lag = 0.0

// When each of the player's fish last took a bite.
pub var bites = Map<Id, F64>()

// The aquarium that the clock moves.
pub live current = game.aquarium else display.aquarium

// A parade that's waiting to be continued is shown in front of the display, and holds still.
pub live offers_parade = not game.is_playing and logbook.bookmark?.parade is not none

pub live on_view = if @offers_parade and logbook.bookmark?.open() is some(waiting) {
  waiting
} else {
  @current
}

// The fish wait while the designer or any dialog is open, since the keeper can't reach the lamps
// then.
fn is_covered() -> Bool {
  designer.is_open or not Window.find("dialog[open]", "open").is_empty()
}

task keep_time {
  var last_frame = await Window.next_frame()
  loop {
    now = await Window.next_frame()

    // A hidden tab gets no frames, so a long gap counts as a short one.
    seconds = min(now - last_frame, 250.0) / 1000.0
    last_frame = now
    if is_covered() or @offers_parade { continue }
    @time += seconds
    @lag += seconds
    while @lag >= tick_seconds {
      @lag -= tick_seconds
      tick()
    }
  }
}

fn tick() {
  if game.is_playing {
    for id in game.tick() { @bites[id] = @time }
  } else {
    display.tick()
  }
}
