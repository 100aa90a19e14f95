import random
import test_tabs { BoundingBox, TestColor, css, wait }
import ../helpers {
  amber, click_in_tank, color_in_tank, end_day, lit_lamps, saved_in, show_button, start_teaching,
  teach,
}
import ../rules/show { Show }
import ../rules/vector { at }

with test_tabs

test "a lamp is switched by its button, its key or a click on it, and the tank shows it" {
  set_time_limit(120s)
  tab = start_teaching()
  tab.click("Lamp 1, amber")
  tab.press("3")
  tab.press("4")
  click_in_tank(tab, 1060.0, 290.0)
  expect lit_lamps(tab) == ["1", "2", "3"]
  tab.press("1")
  wait(500ms)
  expect color_in_tank(tab, 1050.0, 290.0) == amber
  expect color_in_tank(tab, 550.0, 190.0).r < 40
}

test "a rehearsal starts at the first lamp, and Space moves along the route and stops at its end" {
  set_time_limit(120s)
  tab = start_teaching()
  tab.press("3")
  tab.click("Rehearse")
  expect lit_lamps(tab) == ["1"] and tab.texts(css("#clock")) == ["40 s"]
  tab.key_down("space")
  tab.key_repeat("space")
  tab.key_up("space")
  expect lit_lamps(tab) == ["2"]
  for _ in 0..2 { tab.press("space") }
  expect lit_lamps(tab) == ["3"] and tab.is_disabled("Next lamp")
  tab.click("Finish")
  expect lit_lamps(tab).is_empty() and tab.texts(css("#total")) == ["0 of 200"]
}

test "a double click on Rehearse doesn't finish the rehearsal, which sends the pupils back" {
  set_time_limit(120s)
  tab = start_teaching()
  tab.click("Net a bold fish")
  tab.double_click("Rehearse")
  wait(2500ms)
  expect tab.texts(css("#clock")) == ["38 s"]
  expect tab.count(css(".pupil")) == 0 and tab.is_disabled("Net a bold fish")
}

test "there are three treats a day, and each needs a lit lamp" {
  set_time_limit(120s)
  tab = start_teaching()
  tab.press("t")
  expect tab.is_disabled("Treat (3 left)")
  tab.click("Next lamp")
  tab.click("Treat (3 left)")
  for _ in 0..3 { tab.press("t") }
  expect tab.is_disabled("Treat (0 left)")
}

test "a rehearsal waits while the help is open, and its keys do nothing there" {
  set_time_limit(120s)
  tab = start_teaching()
  tab.click("Rehearse")
  tab.click("How to play")
  tab.press("2")
  wait(2s)
  tab.press("escape")
  expect tab.texts(css("#clock")) == ["40 s"] and lit_lamps(tab) == ["1"]
  wait(1500ms)
  expect tab.texts(css("#clock")) == ["39 s"]
}

test "outside a run, Space presses the button that has the focus" {
  set_time_limit(120s)
  tab = start_teaching()
  tab.press_in("Net a bold fish", "space")
  expect tab.count(css(".pupil")) == 1 and lit_lamps(tab).is_empty()
}

// Seven steps of 10 keep any lamp within the reach of its cord, and clear of the glass.
test "the arrow keys take any lamp to where it could be dragged, and move no other" {
  set_time_limit(5m)
  var rng = random.new(1)
  tab = start_teaching()
  tab.click(show_button("Gala"))
  end_day(tab)
  var places = Show.gala.lamps().map(lamp => lamp.position)
  for i, lamp in Show.gala.lamps() {
    tab.focus("Lamp {i + 1}, {lamp.hue.name}")
    for _ in 0..7 {
      (key, x, y) = [
        ("left", -10.0, 0.0), ("right", 10.0, 0.0), ("up", 0.0, -10.0), ("down", 0.0, 10.0),
      ][rng.below(4)]
      tab.press(key)
      places[i] += at(x, y)
      saved = saved_in(tab) else panic("a night is saved")
      for j, place in saved.lamp_places { expect place.distance_to(places[j]) < 0.001 }
    }
  }
}

test "at 1366 by 650, the Gala's controls are on one row, in a run or out of one" {
  set_time_limit(120s)
  tab = start_teaching()
  tab.resize(1366, 650)
  tab.click(show_button("Gala"))
  if each(false, true) { tab.click("Rehearse") }
  boxes = tab.bounding_boxes(css(".switchboard button"))
  expect boxes.size == 9 and boxes.all(box => box.y == boxes[0].y)
  expect not tab.overflows_horizontally(css(".switchboard, #next-lamp"))
}

// The ring reaches 4 pixels beyond the button.
test "Next lamp's focus ring is well clear of the other buttons, in any layout" {
  set_time_limit(3m)
  tab = start_teaching()
  tab.click(show_button("Gala"))
  tab.click("Rehearse")
  for (width, height) in [(1366, 650), (1920, 1080), (1280, 420), (768, 1024), (360, 640)] {
    tab.resize(width, height)
    box = tab.bounding_box("Next lamp")
    clearing = BoundingBox {
      x: box.x - 11.0,
      y: box.y - 11.0,
      width: box.width + 22.0,
      height: box.height + 22.0,
    }

    expect tab.bounding_boxes(css(".switchboard button")).count(it => it.overlaps(clearing)) == 1
    expect not tab.overflows_horizontally(css(".switchboard, #next-lamp"))
  }
}

// No fish can be credited with hoop 3 before it has passed hoop 2, which these don't head for.
test "the advice gives up on a lamp after ten seconds of swimming, until the lit lamps change" {
  set_time_limit(3m)
  tab = start_teaching()
  teach(tab, 5)
  tab.click("Rehearse")
  for key in ["1", "3"] { tab.press(key) }
  waiting = "Keep lamp 3 lit until the tail of the school is through its hoop."
  wait(9500ms)
  tab.click("How to play")
  wait(2s)
  tab.press("escape")
  expect tab.texts(css("#advice")) == [waiting]
  wait(1s)
  expect tab.texts(css("#advice"))
    == ["No more are coming through hoop 3. You could try another lamp."]
  for _ in 0..2 { tab.press("3") }
  expect tab.texts(css("#advice")) == [waiting]
}
