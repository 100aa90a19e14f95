import test_tabs { css, open_tab, wait }

with test_tabs

test "the page opens on a trained school, with its first lamp lit" {
  tab = open_tab("/")
  tab.set_frame_rate(4)
  wait(1s)
  tank = tab.bounding_box(css("#main-tank"))
  lamp = tab.color_at(css("#main-tank"), tank.width * 510.0 / 1200.0, tank.height * 190.0 / 720.0)
  expect (lamp.r, lamp.g, lamp.b) == (255, 190, 69)
}
