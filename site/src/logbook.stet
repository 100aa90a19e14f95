// What the browser keeps between visits: the season in hand, and the best tally for each show.
import json { Json }
import storage
import ./rules/season { Season }
import ./rules/show { Show }
import ./rules/vector { Vector }

pub data Bookmark { show: Show, season: Season, lamp_places: List<Vector> = [] }
pub Bookmark is Json

data Progress { bookmark: Bookmark? = none }
Progress is Json

data Records { best: Map<Show, Int> = Map() }
Records is Json

live progress = storage.slot("sardines.progress", Progress {})
live records = storage.slot("sardines.records", Records {})

pub live bookmark = @progress.value.bookmark
pub live best = @records.value.best

pub fn keep(latest: Bookmark?) { @progress.set(Progress { bookmark: latest }) }

pub fn record(show: Show, total: Int) {
  @records.change(it => it.best[show] = max(total, it.best.get(show) else 0))
}
