// The page's state: the aquarium, the clock that drives it, and what the keeper can do to it.
import widgets/toasts
import ./designer
import ./logbook
import ./rules/aquarium { Aquarium }
import ./rules/keeper
import ./rules/lesson { Hue, gain_per_bite }
import ./rules/run { Occasion }
import ./rules/sardine { Id, Temper }
import ./rules/swimmer { tick_seconds }
import ./rules/vector { Vector }
import ./sound

const day_is_full = "You only have time for five pupils a day."

// Until the player begins, a practiced keeper is putting on a display.
pub var is_playing = false
pub var aquarium = opening_display()
var seconds_at_finish = 0.0

// Seconds that the page has been running, and how many of them no tick has used yet.
pub var time = 0.0
pub var lag = 0.0

// When each fish last took a bite.
pub var bites = Map<Id, F64>()

pub live season = @aquarium.season
pub live can_prepare = @is_playing and @aquarium.can_prepare()
pub live is_running = @is_playing and @aquarium.is_running()
pub live next_lamp = keeper.next_lamp(@aquarium)

pub live final_tally = if @aquarium.has_paraded() and not @is_running {
  @aquarium.run?.tally
} else {
  none
}

pub live offers_parade = not @is_playing and logbook.bookmark?.parade is not none

// The big tank shows a parade that's waiting to be continued, in place of the opening display.
pub live on_view = if @offers_parade and logbook.bookmark?.open() is some(waiting) {
  waiting
} else {
  @aquarium
}

fn opening_display() -> Aquarium { keeper.rehearsing(:duet, 1) }

// The fish wait while the designer or any dialog is open, since the keeper can't reach the lamps
// then.
fn is_covered() -> Bool {
  designer.is_open or not Window.find("dialog[open]", "open").is_empty()
}

task keep_time {
  var last_frame = await Window.next_frame()
  loop {
    now = await Window.next_frame()

    // A hidden tab gets no frames, so a long gap counts as a short one.
    seconds = min(now - last_frame, 250.0) / 1000.0
    last_frame = now
    if is_covered() or @offers_parade { continue }
    @time += seconds
    @lag += seconds
    while @lag >= tick_seconds {
      @lag -= tick_seconds
      if @is_playing { tick() } else { tick_display() }
    }
  }
}

// The display starts over soon after its first fish has come home.
fn tick_display() {
  if (@aquarium.run?.tally.total() else 0) > 0 { @seconds_at_finish += tick_seconds }
  if @seconds_at_finish > 7.0 or not @aquarium.is_running() {
    @aquarium = opening_display()
    @seconds_at_finish = 0.0
  }

  keeper.conduct(edit @aquarium)
}

fn tick() {
  before = @aquarium.run?.tally.passed else []
  for id in @aquarium.tick() {
    @bites[id] = @time
    sound.chime((@aquarium.season.sardines[id].lesson?.strength else 0) / gain_per_bite)
  }

  // Each hoop rings a little higher than the one before.
  if @aquarium.run is some(run) {
    for id, passed in before {
      if run.tally.passed[id] > passed { sound.chime(passed + id % 3) }
    }
  }
}

pub fn begin(take opened: Aquarium) {
  @aquarium = opened
  @is_playing = true
}

pub fn put_away() {
  @aquarium = opening_display()
  @is_playing = false
}

pub fn net(id: Id) {
  if not @can_prepare { return }
  if @season.has_place_for(id) { _ = @aquarium.net(id) } else { toasts.show(day_is_full) }
}

pub fn net_newcomer(temper: Temper) {
  if @season.newcomer(temper) is some(id) { net(id) }
}

pub fn top_up(hue: Hue) {
  @aquarium.top_up(hue)
  left_out = @season.top_up_queue(hue).count(id => not @season.is_netted(id))
  if left_out > 0 {
    toasts.show("{day_is_full} That leaves {left_out} {hue.name} fish without a top-up.")
  }
}

pub fn release(id: Id) { @aquarium.release(id) }
pub fn release_all() { @aquarium.release_all() }
pub fn choose_lesson(hue: Hue) { @aquarium.choose_lesson(hue) }
pub fn drop_pinch(point: Vector) { @aquarium.drop_pinch(point) }
pub fn feed_by_hand() { @aquarium.feed_by_hand() }

pub fn switch_lamp(index: Int) { @aquarium.switch_lamp(index) }
pub fn hang_lamp(index: Int, point: Vector) { @aquarium.hang_lamp(index, point) }
pub fn drop_treat() { @aquarium.drop_treat() }

pub fn nudge_lamp(index: Int, step: Vector) {
  @aquarium.hang_lamp(index, @aquarium.main.lamps[index].position + step)
}

pub fn light_next() {
  if @next_lamp is some(next) { @aquarium.light_only(next) }
}

pub fn start(occasion: Occasion) {
  @aquarium.start(occasion)
  turn_to_tank()
}

pub fn finish() { @aquarium.finish() }

// The keys and the eyes both need to be on the big tank, which may have been scrolled away.
pub fn turn_to_tank() {
  Window.focus("next-lamp")
  Window.scroll_into_view("advice")
}

// The night takes a moment, so that a double click can't sleep through two days.
pub action sleep_overnight() {
  skip if running

  @aquarium.sleep()
  await sleep(1600ms)
}
