// One fish's character and memory. Where it is in the water is kept apart from this.
import json { Json }
import ./lesson { Lesson }

pub const school_size = 200

pub type Id = Int where 0 <= it < school_size
pub type Boldness = Int where 0 <= it <= 100

pub fn all_ids() -> List<Id> { List.filled_by(school_size, id => Id(id)) }

// `was_rewarded` says whether it has eaten under its lamp today.
pub data Sardine { boldness: Boldness, lesson: Lesson? = none, was_rewarded: Bool = false }
pub Sardine is Json

pub table Temper | label: Str {
  shy            | "Shy"
  steady         | "Steady"
  bold           | "Bold"
}

pub table temper_of(boldness: Boldness) -> Temper {
  0..=34  => :shy
  35..=69 => :steady
  else    => :bold
}

expect [Boldness(34), 35, 69, 70].map(temper_of) == [:shy, :steady, :steady, :bold]
