import test_tabs { TestColor, css, wait }
import ../helpers { click_in_tank, color_in_tank, lit_lamps, start_teaching }

with test_tabs

const amber = TestColor { r: 255, g: 190, b: 69, a: 255 }

test "a lamp is switched by its button, its key or a click on it, and the tank shows it" {
  set_time_limit(120s)
  tab = start_teaching()
  tab.click("Lamp 1, amber")
  tab.press("3")
  tab.press("4")
  click_in_tank(tab, 1060.0, 290.0)
  expect lit_lamps(tab) == ["1", "2", "3"]
  tab.press("1")
  wait(500ms)
  expect color_in_tank(tab, 1050.0, 290.0) == amber
  expect color_in_tank(tab, 550.0, 190.0).r < 40
}

test "a rehearsal starts at the first lamp, and Space moves along the route and stops at its end" {
  set_time_limit(120s)
  tab = start_teaching()
  tab.press("3")
  tab.click("Rehearse")
  expect lit_lamps(tab) == ["1"] and tab.texts(css("#clock")) == ["40 s"]
  tab.key_down("space")
  tab.key_repeat("space")
  tab.key_up("space")
  expect lit_lamps(tab) == ["2"]
  for _ in 0..2 { tab.press("space") }
  expect lit_lamps(tab) == ["3"] and tab.is_disabled("Next lamp")
  tab.click("Finish")
  expect lit_lamps(tab).is_empty() and tab.texts(css("#total")) == ["0 of 200"]
}

test "a double click on Rehearse doesn't finish the rehearsal, which sends the pupils back" {
  set_time_limit(120s)
  tab = start_teaching()
  tab.click("Net a bold fish")
  tab.double_click("Rehearse")
  wait(2500ms)
  expect tab.texts(css("#clock")) == ["38 s"]
  expect tab.count(css(".pupil")) == 0 and tab.is_disabled("Net a bold fish")
}

test "there are three treats a day, and each needs a lit lamp" {
  set_time_limit(120s)
  tab = start_teaching()
  tab.press("t")
  expect tab.is_disabled("Treat (3 left)")
  tab.click("Next lamp")
  tab.click("Treat (3 left)")
  for _ in 0..3 { tab.press("t") }
  expect tab.is_disabled("Treat (0 left)")
}

test "a rehearsal waits while the help is open, and its keys do nothing there" {
  set_time_limit(120s)
  tab = start_teaching()
  tab.click("Rehearse")
  tab.click("How to play")
  tab.press("2")
  wait(2s)
  tab.press("escape")
  expect tab.texts(css("#clock")) == ["40 s"] and lit_lamps(tab) == ["1"]
  wait(1500ms)
  expect tab.texts(css("#clock")) == ["39 s"]
}

test "outside a run, Space presses the button that has the focus" {
  set_time_limit(120s)
  tab = start_teaching()
  tab.press_in("Net a bold fish", "space")
  expect tab.count(css(".pupil")) == 1 and lit_lamps(tab).is_empty()
}
