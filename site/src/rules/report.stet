// The figures that the page shows about a season and a run.
import ./lesson { Hue, strength_for }
import ./season { Season }
import ./tally { Tally }

// The fish that know one lamp. `strength` is their average, and `unrewarded` will fade tonight.
pub data Leaders { hue: Hue, count: Int, strength: Int, unrewarded: Int }

pub fn leaders(season: Season, hue: Hue) -> Leaders {
  strengths = season.sardines.map(fish => strength_for(fish.lesson, hue))
  count = strengths.count(strength => strength > 0)
  Leaders {
    hue,
    count,
    strength: if count == 0 { 0 } else { strengths.sum() / count },
    unrewarded: season.sardines.count(fish => fish.lesson?.hue == hue and not fish.was_rewarded),
  }
}

// The totals that earn one, two and three stars.
pub const star_totals = [100, 160, 190]

pub fn stars(total: Int) -> Int { star_totals.count(needed => total >= needed) }

// `hoop` counts from 1, as the page does.
pub data Loss { hoop: Int, count: Int }

// The hoop at which most fish dropped out, or none if they all came home.
pub fn worst_loss(tally: Tally) -> Loss? {
  List
    .filled_by(tally.hoops.size, i => Loss { hoop: i + 1, count: tally.passed.count(n => n == i) })
    .filter(loss => loss.count > 0)
    .min_by(loss => -loss.count)
}
