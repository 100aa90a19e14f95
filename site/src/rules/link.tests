import unicode
import ./course { random_course }

test "a link gives back any title and course, and one that's cut short gives nothing" (
  typed: Text,
  seed: u16,
) {
  title = Title.of(unicode.trim(unicode.first_graphemes(typed, 20))) else "&show=#%+ \"\\"
  design = Design { id: "1", title, course: random_course(seed) }
  value = url.find_param(query_for(design), parameter) else panic("the query has its parameter")
  expect read(value) == Shared { title, course: design.course }
  expect read(value.first_bytes(seed % value.size)) is none
}
