// What a sardine remembers, how food strengthens that, and how it fades.
import json { Json }

pub table Hue | label: Str | color: Literal {
  amber       | "Amber"    | "#ffbe45"
  rose        | "Rose"     | "#ff6fa5"
  mint        | "Mint"     | "#57f0b4"
}

pub const full_strength = 100
pub const gain_per_bite = 20

pub type Strength = Int where 1 <= it <= full_strength

// A fish remembers one lamp at a time. An untrained fish has no lesson at all.
pub data Lesson { hue: Hue, strength: Strength }
pub Lesson is Json
pub Hue is Json

// How well a fish knows the lamp of this hue, from 0 to 100.
pub fn strength_for(lesson: Lesson?, hue: Hue) -> Int {
  claim result == match lesson {
    some(known) if known.hue == hue => known.strength
    else => 0
  }

  if lesson is some(known) and known.hue == hue { known.strength } else { 0 }
}

// What a fish remembers after one bite under a lamp. A new hue replaces the old one.
pub fn after_bite(lesson: Lesson?, hue: Hue) -> Lesson {
  claim result.hue == hue
  claim result.strength == min(strength_for(lesson, hue) + gain_per_bite, full_strength)

  // Food never weakens the lesson of the lamp that it came with.
  claim if lesson is some(known) and known.hue == hue { result.strength >= known.strength }

  Lesson { hue, strength: min(strength_for(lesson, hue) + gain_per_bite, full_strength) }
}

// A lesson that fades to nothing leaves the fish untrained.
pub fn after_fading(lesson: Lesson?, loss: Strength) -> Lesson? {
  claim match lesson {
    some(known) if known.strength > loss =>
      result == some(Lesson { hue: known.hue, strength: known.strength - loss })
    else => result is none
  }

  known = try lesson
  Lesson { hue: known.hue, strength: try Strength.of(known.strength - loss) }
}
