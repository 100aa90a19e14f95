// The player's aquarium, and what they can do to it.
import widgets/toasts
import ./rules/aquarium { Aquarium }
import ./rules/keeper
import ./rules/lesson { Hue, gain_per_bite }
import ./rules/run { Occasion }
import ./rules/sardine { Id, Temper }
import ./rules/vector { Vector }
import ./sound

const day_is_full = "You only have time for five pupils a day."

// There's none on the opening screen.
pub var aquarium: Aquarium? = none

pub live is_playing = @aquarium is not none
pub live show = @aquarium?.show
pub live season = @aquarium?.season
pub live can_prepare = @aquarium?.can_prepare() else false
pub live is_running = @aquarium?.is_running() else false
pub live has_paraded = @aquarium?.has_paraded() else false
pub live next_lamp = keeper.next_lamp(try @aquarium)
pub live final_tally = if @has_paraded and not @is_running { @aquarium?.run?.tally } else { none }

pub fn begin(take opened: Aquarium) { @aquarium = opened }
pub fn put_away() { @aquarium = none }

// Moves the fish on, with a chime for each bite and hoop, and returns those that took a bite.
pub fn tick() -> List<Id> {
  edit playing = @aquarium else return []
  before = copy (playing.run?.tally.passed else [])
  eaters = playing.tick()
  for id in eaters {
    sound.chime((playing.season.sardines[id].lesson?.strength else 0) / gain_per_bite)
  }

  // Each hoop rings a little higher than the one before.
  if playing.run is some(run) {
    for id, passed in before {
      if run.tally.passed[id] > passed { sound.chime(passed + id % 3) }
    }
  }

  eaters
}

pub fn net(id: Id) {
  if not @can_prepare { return }
  if @season?.has_place_for(id) == true { _ = @aquarium?.net(id) } else { toasts.show(day_is_full) }
}

pub fn net_newcomer(temper: Temper) {
  if @season?.newcomer(temper) is some(id) { net(id) }
}

pub fn top_up(hue: Hue) {
  edit playing = @aquarium else return
  playing.top_up(hue)
  left_out = playing.season.top_up_queue(hue).count(id => not playing.season.is_netted(id))
  if left_out > 0 {
    toasts.show("{day_is_full} That leaves {left_out} {hue.name} fish without a top-up.")
  }
}

pub fn release(id: Id) { @aquarium?.release(id) }
pub fn release_all() { @aquarium?.release_all() }
pub fn choose_lesson(hue: Hue) { @aquarium?.choose_lesson(hue) }
pub fn drop_pinch(point: Vector) { @aquarium?.drop_pinch(point) }
pub fn feed_by_hand() { @aquarium?.feed_by_hand() }

pub fn switch_lamp(index: Int) { @aquarium?.switch_lamp(index) }
pub fn hang_lamp(index: Int, point: Vector) { @aquarium?.hang_lamp(index, point) }
pub fn drop_treat() { @aquarium?.drop_treat() }

pub fn nudge_lamp(index: Int, step: Vector) {
  if @aquarium?.main.lamps[index].position is some(place) { hang_lamp(index, place + step) }
}

pub fn light_next() {
  if @next_lamp is some(next) { @aquarium?.light_only(next) }
}

pub fn start(occasion: Occasion) {
  @aquarium?.start(occasion)
  turn_to_tank()
}

pub fn finish() { @aquarium?.finish() }

// The keys and the eyes both need to be on the big tank, which may have been scrolled away.
pub fn turn_to_tank() {
  Window.focus("next-lamp")
  Window.scroll_into_view("advice")
}

// The night takes a moment, so that a double click can't sleep through two days.
pub action sleep_overnight() {
  skip if running

  @aquarium?.sleep()
  await sleep(1600ms)
}
