// One moment of a parade. With its show and its season, that's all it takes to go on.
import json { Json }
import ./aquarium { cord_length, crumbs_in_a_treat }
import ./season { Season, treats_a_day }
import ./show { Show }
import ./steering { Lamp }
import ./swimmer { Swimmer }
import ./tank { Crumb, crumb_seconds }

// `ticks` is the aquarium's own count, which says when the next let-down is due.
pub data Snapshot {
  swimmers: List<Swimmer>,
  lamps: List<Lamp>,
  crumbs: List<Crumb>,
  passed: List<Int>,
  ticks_left: Int,
  ticks: Size,
}

pub Snapshot is Json

// Whether the fish are in the water, the lamps are the show's and on their cords, and the day's
// treats account for the food.
pub fn Snapshot.is_lifelike(self, show: Show, season: Season) -> Bool {
  (basin, homes) = (show.basin(), show.lamps())
  if @lamps.size != homes.size { return false }
  for i, lamp in @lamps {
    // Rounding can leave a lamp a hair beyond the end of its cord.
    is_on_cord = lamp.position.distance_to(homes[i].position) < cord_length + 0.001
    if lamp.hue != homes[i].hue or not is_on_cord { return false }
  }

  @swimmers.all(fish => basin.inside(fish.position) == fish.position and fish.is_lifelike())
    and @crumbs.size <= (treats_a_day - season.treats) * @lamps.size * crumbs_in_a_treat
    and @crumbs.all(crumb => 0.0 <= crumb.age < crumb_seconds)
}
