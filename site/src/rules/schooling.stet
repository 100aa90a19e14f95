// What a fish makes of its neighbors. Nothing here knows about lamps, food or who is trained.
import ./basin { closeness }
import ./swimmer { Swimmer, Urge, sight }
import ./vector { Vector }

const elbow_room = 16.0
const cohesion = 2.0

// A follower hurries less than the fish that it copies, so excitement dies out with distance.
const contagion = 0.65

// The urge to stay with the neighbors. Bold fish feel less of a pull toward them.
pub fn company(fish: Swimmer, boldness: F64, neighbors: [Swimmer]) -> Urge {
  var heading = Vector {}, middle = Vector {}, hurry = 0.0, total = 0.0
  for other in neighbors {
    weight = attention(fish, other)
    heading += other.heading * weight
    middle += (other.position - fish.position) * weight
    hurry += other.hurry() * weight
    total += weight
  }

  if total == 0.0 { return Urge {} }
  pull = cohesion * (1.0 - 0.5 * boldness) / sight
  Urge { direction: heading * alignment(hurry / total) + middle * pull, hurry: hurry * contagion }
    / total
}

// A calm school keeps in line and cruises. Any stir loosens it, so that it can be turned.
fn alignment(stir: F64) -> F64 { 0.25 + 0.25 * closeness(stir, 0.005) }

// A fish mostly watches those ahead of it, and above all any that dashes off as if it knew
// something. That's how five can lead two hundred.
fn attention(fish: Swimmer, other: Swimmer) -> F64 {
  offset = other.position - fish.position
  ahead = 1.0 + 0.6 * offset.dot(fish.heading) / offset.length()
  hurry = other.hurry()
  ahead * ahead * (1.0 + 80.0 * hurry * hurry * hurry)
}

// The urge to swerve and to brake for neighbors that are too close. A fish wants more room ahead
// and behind than at its sides, which draws the school out into a ribbon.
pub fn spacing(fish: Swimmer, neighbors: [Swimmer]) -> Urge {
  var push = Vector {}
  for other in neighbors {
    offset = other.position - fish.position
    (along, across) = (fish.heading.dot(offset), fish.heading.cross(offset))
    crowding = closeness((0.2 * along * along + across * across).sqrt(), elbow_room)
    if crowding > 0.0 { push -= offset.unit() * crowding }
  }

  Urge { direction: push * 1.5, hurry: 1.8 * min(0.0, push.dot(fish.heading)) }
}
