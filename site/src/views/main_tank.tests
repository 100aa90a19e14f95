import test_tabs { BrowserTab, TestColor, css, open_blank_tab, wait }
import ../helpers { color_in_tank, end_day, lit_lamps, point_in_tank, start_teaching }

with test_tabs

const amber = TestColor { r: 255, g: 190, b: 69, a: 255 }

// Looks just to the left of the middle, where a lamp's number isn't in the way.
fn has_lit_lamp_at(tab: BrowserTab, x: F64, y: F64) -> Bool {
  wait(250ms)
  color_in_tank(tab, x - 10.0, y) == amber
}

test "a lamp can be dragged to the end of its cord without being switched, and it stays there" {
  set_time_limit(120s)
  tab = start_teaching()
  tab.press("2")
  point_in_tank(tab, 1060.0, 290.0)
  tab.pointer_down()
  point_in_tank(tab, 1060.0, 340.0)
  expect has_lit_lamp_at(tab, 1060.0, 340.0)
  point_in_tank(tab, 1060.0, 650.0)
  tab.pointer_up()
  point_in_tank(tab, 900.0, 100.0)
  expect has_lit_lamp_at(tab, 1060.0, 420.0) and lit_lamps(tab) == ["2"]
  end_day(tab)
  tab.reload()
  tab.click("Continue the Matinee, day 2")
  tab.press("2")
  expect has_lit_lamp_at(tab, 1060.0, 420.0)
}

test "on a phone, a tap switches a lamp and an interrupted touch doesn't" {
  tab = open_blank_tab()
  tab.add_touch_screen()
  tab.resize(390, 800)
  tab.visit("/")
  tab.set_frame_rate(4)
  tab.tap("Start teaching")
  wait(500ms)
  tank = css("#main-tank")
  scale = tab.bounding_box(tank).width / 1200.0
  tab.finger_down(tank, 1060.0 * scale, 290.0 * scale)
  tab.cancel_touch()
  expect lit_lamps(tab).is_empty()
  tab.finger_down(tank, 1060.0 * scale + 10.0, 290.0 * scale)
  tab.finger_up()
  expect lit_lamps(tab) == ["2"]
  expect not tab.overflows_horizontally(css("html"))
}
