// What a link to a design holds. Anyone can write one, so its type only takes a sound course.
import json { Json }
import url
import ./course { SoundCourse }
import ./show { Design, Title }

pub const parameter = "show"

pub data Shared { title: Title, course: SoundCourse }
pub Shared is Json

pub fn query_for(design: Design) -> Text {
  value = json.encode(Shared { title: design.title, course: design.course })
  url.build_query([url.Param { name: parameter, value }])
}

pub fn read(value: Str) -> Shared? { json.try_decode<Shared>(value) }
