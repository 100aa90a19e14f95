// The three built-in shows, and those that the keeper designs.
import json { Json }
import unicode
import ./basin { Basin }
import ./course { Across, Course, Down, SoundCourse, Stop, tank_height, tank_width }
import ./hoop { Hoop }
import ./lesson { Hue }
import ./steering { Lamp }

pub const longest_title = 20

pub type Title = Text where is_title(it)

// A design as it was at one moment, which is how a season keeps it. Its id outlasts any edit.
pub data Design { id: Text, title: Title, course: SoundCourse }
pub Design is Json

pub type Show = matinee | duet | gala | designed(Design)
pub Show is Json

pub const built_in_shows: List<Show> = [:matinee, :duet, :gala]

const matinee_course: SoundCourse = Course {
  lamps: [lamp(560, 190, :amber), lamp(1060, 290, :amber), lamp(640, 560, :amber)],
  days: 2,
  seconds: 40,
}

const duet_course: SoundCourse = Course {
  lamps: [
    lamp(520, 190, :amber), lamp(1060, 210, :rose), lamp(900, 570, :amber), lamp(330, 540, :rose),
  ],
  days: 3,
  seconds: 50,
}

const gala_course: SoundCourse = Course {
  lamps: [
    lamp(470, 150, :amber),
    lamp(830, 560, :rose),
    lamp(1100, 190, :mint),
    lamp(660, 130, :amber),
    lamp(380, 570, :rose),
    lamp(110, 170, :mint),
  ],
  days: 4,
  seconds: 65,
}

fn lamp(x: Across, y: Down, hue: Hue) -> Stop { Stop { x, y, hue } }

// Characters are counted as a reader sees them, so an accent or an emoji's parts add nothing.
pub fn is_title(text: Str) -> Bool {
  unicode.trim(text) == text and 1 <= unicode.grapheme_count(text) <= longest_title
}

pub fn Show.title(self) -> Text {
  match self {
    :matinee => "Matinee"
    :duet => "Duet"
    :gala => "Gala"
    :designed(design) => design.title
  }
}

pub fn Show.course(self) -> SoundCourse {
  match self {
    :matinee => matinee_course
    :duet => duet_course
    :gala => gala_course
    :designed(design) => design.course
  }
}

pub fn Show.days(self) -> Int { @course().days }
pub fn Show.seconds(self) -> Int { @course().seconds }
pub fn Show.hoops(self) -> List<Hoop> { @course().hoops() }

// The lamps in the order of the route, where they hang until the keeper moves them.
pub fn Show.lamps(self) -> List<Lamp> { @course().lamps.map(stop => stop.lamp()) }

pub fn Show.hues(self) -> List<Hue> {
  lamps = @lamps()
  Hue.all.filter(hue => lamps.any(stop => stop.hue == hue))
}

pub fn Show.basin(self) -> Basin {
  Basin {
    width: F64(tank_width),
    height: F64(tank_height),
    rims: @hoops().flat_map(hoop => hoop.rims()),
  }
}
