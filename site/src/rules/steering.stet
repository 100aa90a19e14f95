// How a sardine decides where to swim.
import json { Json }
import ./basin { Basin }
import ./lesson { Hue, Strength }
import ./sardine { Boldness, Sardine }
import ./schooling
import ./swimmer { Swimmer, Urge }
import ./vector { Vector }

// Devotion is counted in ten-thousandths of a fish's mind.
const whole_mind = 10_000

pub data Lamp { position: Vector, hue: Hue, is_lit: Bool = false }
pub Lamp is Json

// The nearest lit lamp of a hue.
pub fn lamp_for(point: Vector, hue: Hue, lamps: [Lamp]) -> Lamp? {
  claim (result is none) == not lamps.any(lamp => lamp.is_lit and lamp.hue == hue)
  claim if result is some(found) { found.is_lit and found.hue == hue }
  claim if result is some(found) {
    any lamp in lamps { identical(lamp, found) }
  }

  claim if result is some(found) {
    every lamp in lamps {
      if lamp.is_lit and lamp.hue == hue {
        not (point.distance_to(lamp.position) < point.distance_to(found.position))
      }
    }
  }

  lamps
    .filter(lamp => lamp.is_lit and lamp.hue == hue)
    .min_by(lamp => point.distance_to(lamp.position).ordered_bits())
}

// How much of its mind a trained fish gives to its lamp. The rest stays with the school.
pub fn devotion(strength: Strength, boldness: Boldness) -> Int {
  claim 0 < result < whole_mind

  strength * (20 + 65 * boldness / 100)
}

// Where a fish is one tick later. `school` is every fish in the same tank.
pub fn swim(
  fish: Swimmer,
  sardine: Sardine,
  school: [Swimmer],
  basin: Basin,
  lamps: [Lamp],
) -> Swimmer {
  // However hard it's pulled, it's never put beyond the glass.
  claim if basin.width >= 0.0 and basin.height >= 0.0 { not basin.is_outside(result.position) }

  neighbors = school.filter(other => fish.can_see(other))
  company = schooling.company(fish, F64(sardine.boldness) / 100.0, neighbors)
  wish = weigh_lamp(fish, sardine, company, lamps)
  obstacles = Urge { direction: basin.push_at(fish.position) }
  moved = fish.moved_by(wish + schooling.spacing(fish, neighbors) + obstacles)
  Swimmer { ..moved, position: basin.inside(moved.position) }
}

fn weigh_lamp(fish: Swimmer, sardine: Sardine, company: Urge, lamps: [Lamp]) -> Urge {
  lesson = sardine.lesson else return company
  lamp = lamp_for(fish.position, lesson.hue, lamps) else return company
  toward = (lamp.position - fish.position).unit()

  // A leader eases off when the school is behind it, though a bold one hardly does.
  lead = max(0.0, -company.direction.dot(toward))
  patience = 0.3 * (1.0 - 0.6 * F64(sardine.boldness) / 100.0)
  call = Urge { direction: toward * 2.4, hurry: 1.25 * (1.0 - patience * lead) }
  share = F64(devotion(lesson.strength, sardine.boldness)) / F64(whole_mind)
  call * share + company * (1.0 - share)
}

// An untrained fish swims just as it would in the dark. So does one whose own lamp isn't lit.
pub proof fn only_a_remembered_lamp_matters(
  fish: Swimmer,
  sardine: Sardine,
  school: [Swimmer],
  basin: Basin,
  lamps: [Lamp],
) {
  require not lamps.any(lamp => lamp.is_lit and sardine.lesson?.hue == some(lamp.hue))
  claim identical(swim(fish, sardine, school, basin, lamps), swim(fish, sardine, school, basin, []))
}

// Nor do other lamps distract a fish whose own is lit.
pub proof fn other_lamps_are_ignored(
  fish: Swimmer,
  sardine: Sardine,
  school: [Swimmer],
  basin: Basin,
  lamps: [Lamp],
  hue: Hue,
  own: [Lamp],
) {
  require sardine.lesson?.hue == some(hue)
  require identical(own, lamps.filter(lamp => lamp.is_lit and lamp.hue == hue))
  claim identical(
    swim(fish, sardine, school, basin, lamps),
    swim(fish, sardine, school, basin, own),
  )

  prove identical(own.filter(lamp => lamp.is_lit and lamp.hue == hue), own)
  prove identical(lamp_for(fish.position, hue, lamps), lamp_for(fish.position, hue, own))
}

// Taking away every fish that's out of sight changes nothing.
pub proof fn only_nearby_fish_matter(
  fish: Swimmer,
  sardine: Sardine,
  school: [Swimmer],
  nearby: [Swimmer],
  basin: Basin,
  lamps: [Lamp],
) {
  require identical(nearby, school.filter(other => fish.can_see(other)))
  claim identical(
    swim(fish, sardine, school, basin, lamps),
    swim(fish, sardine, nearby, basin, lamps),
  )
}

pub proof fn bolder_and_better_taught_fish_heed_the_lamp_more(
  weak: Strength,
  strong: Strength,
  shy: Boldness,
  bold: Boldness,
) {
  require weak <= strong and shy <= bold
  claim devotion(weak, shy) <= devotion(strong, bold)
}
