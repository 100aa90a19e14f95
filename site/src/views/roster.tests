import test_tabs { css, wait }
import ../helpers { start_teaching, teach }

with test_tabs

test "the roster lists the boldest first, and nets no more than five" {
  set_time_limit(120s)
  tab = start_teaching()
  tab.click("Roster")
  levels =
    tab.texts(css(".roster tbody td:nth-child(2)")).filter_map(text => text.cut(' ').1?.to_int())
  expect levels.size == 10 and levels == levels.sorted().reversed() and levels[0] > 85
  names = tab.texts(css(".roster tbody b"))
  for name in names[..5] { tab.click("Net {name}") }
  expect tab.is_disabled("Net {names[5]}") and tab.is_visible("0 places left today")
  wait(1s)
  tab.click("Put back {names[0]}")
  tab.click("Net {names[5]}")
  tab.click("Close")
  expect tab.texts(css(".pupil b")) == names[1..6]
}

test "a search for a lamp finds the fish that know it" {
  set_time_limit(120s)
  tab = start_teaching()
  teach(tab, 2)
  pupils = tab.texts(css(".pupil b"))
  tab.click("Roster")
  tab.type("Search by name or lamp", "amber")
  wait(1s)
  expect tab.texts(css(".roster tbody b")).sorted() == pupils.sorted()
  expect tab.texts(css(".roster .reading")) == ["Amber 100", "Amber 100"]
}
