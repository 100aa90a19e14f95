// What the browser keeps between visits: the season in hand, and the best tally for each show.
import json { Json }
import storage
import ./rules/season { Season }
import ./rules/show { Show }
import ./rules/vector { Vector }

pub data Bookmark { show: Show, season: Season, lamp_places: List<Vector> = [] }
pub Bookmark is Json

data Progress { bookmark: Bookmark? = none }
Progress is Json

data Records { best: Map<Show, Int> = Map() }
Records is Json

// Only the tab where the player last began or continued a season may save, so that one with an
// older season, or with none, can't write over the latest.
pub var is_in_charge = false

live progress =
  storage.slot("sardines.progress", Progress {}, on.outside_change: @is_in_charge = false)

live records = storage.slot("sardines.records", Records {})

pub live bookmark = @progress.value.bookmark
pub live best = @records.value.best

pub fn take_charge() { @is_in_charge = true }

pub fn keep(latest: Bookmark?) {
  // A tab that was frozen hasn't heard what the others saved meanwhile.
  @progress.read_again()
  if @is_in_charge { @progress.set(Progress { bookmark: latest }) }
}

pub fn record(show: Show, total: Int) {
  @records.change(it => it.best[show] = max(total, it.best.get(show) else 0))
}
