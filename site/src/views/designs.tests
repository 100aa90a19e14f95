// Listing, playing and deleting designs.
import test_tabs { BrowserTab, TestColor, css, wait }
import ../helpers {
  amber, click_in_tank, color_in_tank, edit_parade, end_day, end_parade, entry, hold_short_parade,
  listed, open_list, open_page, play, readings, shelve, start_parade, start_teaching, teach,
}
import ../rules/course { Course, course_through, dash, longest }

with test_tabs

fn playing_dash() -> BrowserTab {
  tab = open_page()
  shelve(tab, [entry("Dash", dash())])
  play(tab, "Dash")
  tab
}

test "each design is listed with its stars, and one that isn't sound is ignored" {
  set_time_limit(120s)
  tab = open_page()
  expect listed(tab).is_empty()
  shelve(tab, [
    entry("Dash", dash(), best: 165),
    entry("Broken", Course { ..dash(), seconds: 77 }),
    entry("Maze", Course { ..longest(), days: 5 }),
  ])

  saved = tab.stored(:local, "sardines.designs") else panic("they were stored")
  tab.store(:local, "sardines.designs", saved.replace("77", "7"))
  tab.reload()
  expect listed(tab) == [
    "Dash",
    "2 hoops, 2 colors, 1 day. Your best is 165.",
    "Maze",
    "8 hoops, 3 colors, 5 days. No best yet.",
  ]
  open_list(tab)
  expect tab.count(css(".designs .earned")) == 2 and tab.is_visible("2 of 12")
}

test "Dash has one day, two colors and five pupils" {
  set_time_limit(120s)
  tab = playing_dash()
  expect tab.is_visible("Day 1 of 1") and tab.texts(css(".billing")) == ["Dash"]
  expect tab.texts(css(".segmented button")) == ["Amber", "Rose"]
  for _ in 0..6 { click_in_tank(tab, 150.0, 400.0) }
  expect readings(tab).size == 5 and tab.is_visible("You only have time for five pupils a day.")
}

// The rims of Dash's hoops, its lamps, and some points across the line-up.
fn picture(tab: BrowserTab) -> List<TestColor> {
  [(310.0, 325.0), (610.0, 325.0), (440.0, 400.0), (740.0, 400.0)].map(
    ((x, y)) => color_in_tank(tab, x, y)
  ) + List.filled_by(10, i => color_in_tank(tab, 100.0 + 10.0 * F64(i), 400.0))
}

test "a parade on day 1 is kept with no training at all, and waits without moving" {
  set_time_limit(3m)
  tab = playing_dash()
  start_parade(tab)
  tab.reload()
  wait(250ms)
  before = picture(tab)
  expect before[0].r > 120 and before[1].r > 100 and before[3].r < 60
  expect before[2] == amber
  tab.set_frame_rate(1)
  wait(1m)
  expect picture(tab) == before and tab.texts(css(".scoreboard dd")) == ["20 s", "0 of 200"]
  tab.click("Continue the Dash parade")
  expect tab.is_visible("Finish") and tab.is_disabled("Start the parade")
}

test "a design's tally is recorded, even after a new title or a move of a lamp on its cord" {
  set_time_limit(120s)
  tab = playing_dash()
  tab.press_in("Lamp 2, rose", "down")
  shelve(tab, [entry("Sprint", dash())])
  expect tab.texts(css(".billing")) == ["Dash"]
  hold_short_parade(tab)
  expect tab.count(css(".verdict .warning")) == 0
    and tab.texts(css(".verdict button")) == ["Play again"]
  expect listed(tab) == ["Sprint", "2 hoops, 2 colors, 1 day. Your best is 0."]
  tab.click("Play again")
  expect tab.texts(css(".billing")) == ["Sprint"]
}

test "a tab that hasn't heard of a change to the course doesn't record its tally, or undo the change" {
  set_time_limit(120s)
  tab = playing_dash()
  start_parade(tab)
  wait(1s)
  shelve(tab, [entry("Dash", longest())], is_heard: false)
  end_parade(tab)
  expect tab.is_visible("This tally wasn't recorded, because the course has changed.")
  expect listed(tab) == ["Dash", "8 hoops, 3 colors, 1 day. No best yet."]
}

test "a season whose show is deleted in a second tab is played to its end, and not recorded" {
  set_time_limit(3m)
  tab = playing_dash()
  teach(tab, 1)
  second = open_page()
  open_list(second)
  second.click("Delete Dash")
  second.click("Cancel")
  second.press_in("Delete Dash", "enter")
  second.press_in("Delete", "enter")
  expect second.count(css(".designs :focus")) == 1 and listed(second).is_empty()
  second.close()
  expect tab.is_visible("Day 1 of 1")
  tab.reload()
  tab.click("Continue the Dash, day 1")
  hold_short_parade(tab)
  expect tab.is_visible("This tally wasn't recorded, because the show has been deleted.")
  expect tab.count(css(".verdict button")) == 0 and listed(tab).is_empty()
}

test "a design that's deleted while the page asks about it isn't begun, and the season stays" {
  set_time_limit(120s)
  tab = start_teaching()
  end_day(tab)
  shelve(tab, [entry("Dash", dash())])
  play(tab, "Dash")
  shelve(tab, [], is_heard: false)
  tab.click("Start afresh")
  expect tab.is_visible("Dash has been deleted.")
  tab.reload()
  expect tab.is_visible("Continue the Matinee, day 2")
}

// Hoop 3 is at (1100, 440), facing down, so its rims are level and one is 25 from the glass.
test "the count of a hoop by the glass is painted on its inner side" {
  set_time_limit(120s)
  tab = open_page()
  places = [(700, 100), (1100, 100), (1100, 580), (100, 580), (100, 100)]
  shelve(tab, [entry("Edges", course_through(places))])
  play(tab, "Edges")
  start_parade(tab)
  wait(250ms)
  expect color_in_tank(tab, 1003.0 - 22.5, 440.0).b >= 50
  edit_parade(tab, (edit moment) => moment.passed = List.filled(200, 4))
  wait(250ms)
  expect color_in_tank(tab, 1003.0 - 22.5, 440.0).b < 50
}
