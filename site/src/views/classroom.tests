import test_tabs { css, wait }
import ../helpers { amber, open_page }

with test_tabs

// The side tank is 330 units across, and its lamp is only drawn while a fish is there.
test "a click in the side tank brings its lamp to that point" {
  set_time_limit(120s)
  tab = open_page()
  tab.resize(each(1280, 300), 1400)
  for button in ["Start teaching", "Net a shy fish"] { tab.click(button) }
  tank = css("#side-tank")
  scale = tab.bounding_box(tank).width / 330.0
  (x, y) = (270.0 * scale, 150.0 * scale)
  wait(250ms)
  expect tab.color_at(tank, x, y).r < 100
  tab.point_at(tank, x, y)
  tab.pointer_down()
  tab.pointer_up()
  wait(5s)
  expect tab.color_at(tank, x - 5.0 * scale, y) == amber
}
