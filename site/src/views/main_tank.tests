import test_tabs { BrowserTab, TestColor, css, wait }
import ../helpers {
  amber, click_in_tank, color_in_tank, digits_by_hoops, end_day, end_parade, lit_lamps, open_phone,
  place, point_in_tank, show_button, slide_in_tank, start_teaching, tap_in_tank, teach, touch_tank,
}

with test_tabs

// Looks just to the left of the middle, where a lamp's number isn't in the way.
fn has_lit_lamp_at(tab: BrowserTab, x: F64, y: F64) -> Bool {
  wait(250ms)
  color_in_tank(tab, x - 10.0, y) == amber
}

test "a lamp can be dragged to the end of its cord without being switched, and it stays there" {
  set_time_limit(120s)
  tab = start_teaching()
  tab.press("2")
  point_in_tank(tab, 1060.0, 290.0)
  tab.pointer_down()
  point_in_tank(tab, 1060.0, 340.0)
  expect has_lit_lamp_at(tab, 1060.0, 340.0)
  point_in_tank(tab, 1060.0, 650.0)
  tab.pointer_up()
  point_in_tank(tab, 900.0, 100.0)
  expect has_lit_lamp_at(tab, 1060.0, 420.0) and lit_lamps(tab) == ["2"]
  end_day(tab)
  tab.reload()
  tab.click("Continue the Matinee, day 2")
  tab.press("2")
  expect has_lit_lamp_at(tab, 1060.0, 420.0)
}

test "on a phone, a tap switches a lamp and an interrupted touch doesn't" {
  set_time_limit(120s)
  tab = open_phone(390, 800)
  tab.tap("Start teaching")
  wait(500ms)
  tank = css("#main-tank")
  scale = tab.bounding_box(tank).width / 1200.0
  tab.finger_down(tank, 1060.0 * scale, 290.0 * scale)
  tab.cancel_touch()
  expect lit_lamps(tab).is_empty()
  tab.finger_down(tank, 1060.0 * scale + 10.0, 290.0 * scale)
  tab.finger_up()
  expect lit_lamps(tab) == ["2"]
  expect not tab.overflows_horizontally(css("html"))
}

test "the tank still works after the designer is opened with a finger on it" {
  set_time_limit(120s)
  tab = open_phone(1280, 800)
  tab.tap("Start teaching")
  touch_tank(tab, 800.0, 100.0)
  tab.press_in("Design a show", "enter")
  tab.finger_up()
  tab.tap("Leave the designer")
  tap_in_tank(tab, 1060.0, 290.0)
  expect lit_lamps(tab) == ["2"]
  click_in_tank(tab, 640.0, 560.0)
  expect lit_lamps(tab) == ["2", "3"]
  tap_in_tank(tab, 150.0, 400.0)
  expect tab.count(css(".pupil")) == 1
}

test "a second finger stops a touch from switching or moving a lamp, in the game or the designer" {
  set_time_limit(120s)
  is_designing = each(false, true)
  tab = open_phone(1280, 800)
  tab.tap("Start teaching")
  if is_designing { tab.tap("Design a show") }
  wait(500ms)
  touch_tank(tab, 1060.0, 290.0)
  touch_tank(tab, 300.0, 100.0, finger: 2)
  slide_in_tank(tab, 1060.0, 390.0)
  for finger in [1, 2] { tab.finger_up(finger: finger) }
  if is_designing {
    expect place(tab) == "Lamp 2 is at (1060, 290)"
  } else {
    expect lit_lamps(tab).is_empty() and tab.count(css(".pupil")) == 0
    tab.press("2")
    expect has_lit_lamp_at(tab, 1060.0, 290.0)
  }
}

type Grip = lifted_finger | canceled_finger | two_fingers | mouse
type Interruption = nothing | other_screen | dialog | new_season

// Holds the tank, in open water, and lets go once something else has been done by keyboard.
fn interrupt_grip(tab: BrowserTab, grip: Grip, interruption: Interruption, is_designing: Bool) {
  if grip == :mouse {
    point_in_tank(tab, 800.0, 100.0)
    tab.pointer_down()
  } else {
    touch_tank(tab, 800.0, 100.0)
  }

  if grip == :two_fingers { touch_tank(tab, 300.0, 100.0, finger: 2) }
  switch_screens = if is_designing { "Leave the designer" } else { "Design a show" }
  match interruption {
    :nothing => {}
    :other_screen => tab.press_in(switch_screens, "enter")
    :dialog => tab.press_in("How to play", "enter")
    :new_season => tab.press_in(show_button("Matinee"), "enter")
  }

  match grip {
    :lifted_finger => tab.finger_up()
    :canceled_finger => tab.cancel_touch()
    :two_fingers => for finger in [1, 2] { tab.finger_up(finger: finger) }
    :mouse => tab.pointer_up()
  }

  if tab.count(css("dialog")) > 0 { tab.press("escape") }
  if tab.is_visible("Leave the designer") != is_designing {
    tab.press_in(if is_designing { "Design a show" } else { "Leave the designer" }, "enter")
  }
}

test "however a touch or a press ends, the next tap and click work, in the game or the designer" {
  set_time_limit(10m)
  (is_designing, interruption) = (each(true, false), each(Interruption.all))
  tab = open_phone(1280, 800)
  tab.tap("Start teaching")
  if is_designing { tab.tap("Design a show") }
  for grip in Grip.all {
    interrupt_grip(tab, grip, interruption, is_designing)
    tap_in_tank(tab, 1060.0, 290.0)
    expect lit_lamps(tab) == ["2"]
    click_in_tank(tab, 640.0, 560.0)
    expect lit_lamps(tab).last() == "3"
    if not is_designing {
      for key in ["2", "3"] { tab.press(key) }
    }
  }
}

// The matinee's second hoop is 140 short of (1060, 290) on the line from (560, 190), and its rims
// are 75 to either side of that line.
test "a hoop is drawn where the judge has it, and the school where it starts" {
  set_time_limit(120s)
  tab = start_teaching()
  wait(250ms)
  for (x, y) in [(908.0, 336.0), (937.4, 189.0)] { expect color_in_tank(tab, x, y).r > 120 }
  expect color_in_tank(tab, 904.0, 356.0).r < 60
  expect silver_along(tab, 400.0) >= 3 and silver_along(tab, 560.0) == 0
}

fn silver_along(tab: BrowserTab, y: F64) -> Int {
  List.filled_by(20, i => color_in_tank(tab, 120.0 + 5.0 * F64(i), y)).count(color => color.r > 120)
}

test "each hoop has its own count painted beside it, once a fish has passed it" {
  set_time_limit(3m)
  tab = start_teaching()
  teach(tab, 5)
  end_day(tab)
  tab.click("Start the parade")
  expect digits_by_hoops(tab) == [0, 0, 0]
  wait(7s)
  end_parade(tab)
  through = tab.texts(css(".funnel b"))
  expect through[0].size == 3 and through[1..] == ["0", "0"]
  expect digits_by_hoops(tab) == [3, 0, 0]
}

test "a lamp can be moved without a mouse, and isn't switched by that" {
  set_time_limit(120s)
  tab = start_teaching()
  tab.press_in("Lamp 2, amber", "enter")
  for _ in 0..5 { tab.press("down") }
  expect has_lit_lamp_at(tab, 1060.0, 340.0) and lit_lamps(tab) == ["2"]
}

test "a click on a lamp switches that one, even when another hangs close beside it" {
  set_time_limit(120s)
  tab = start_teaching()
  tab.click(show_button("Gala"))
  for (x, y, new_x) in [(660.0, 130.0, 585.0), (470.0, 150.0, 560.0)] {
    point_in_tank(tab, x, y)
    tab.pointer_down()
    point_in_tank(tab, new_x, 140.0)
    tab.pointer_up()
  }

  click_in_tank(tab, 585.0, 140.0)
  expect lit_lamps(tab) == ["4"]
  click_in_tank(tab, 560.0, 140.0)
  expect lit_lamps(tab) == ["1", "4"]
}

// The scenery is held still, so that nothing else changes at this point, 130 from the lamp's home.
test "while a lamp is held, a ring shows how far its cord reaches" {
  set_time_limit(120s)
  tab = start_teaching()
  tab.set_reduced_motion(true)
  point_in_tank(tab, 1060.0, 290.0)
  wait(250ms)
  water = color_in_tank(tab, 1138.0, 394.0)
  tab.pointer_down()
  wait(250ms)
  expect color_in_tank(tab, 1138.0, 394.0).r > water.r + 10
  point_in_tank(tab, 1060.0, 240.0)
  tab.pointer_up()
  wait(250ms)
  expect color_in_tank(tab, 1138.0, 394.0) == water
}

fn expect_run_in_view(width: Int, height: Int) {
  tab = start_teaching()
  tab.resize(width, height)
  tab.click(show_button("Gala"))
  tab.click("Rehearse")
  wait(1s)
  for part in ["#advice", "#main-tank", "#next-lamp"] {
    box = tab.bounding_box(css(part))
    expect box.y > -1.0 and box.y + box.height < F64(height) + 1.0
  }

  expect not tab.overflows_horizontally(css("html"))
}

test "on a phone that's on its side, a run shows the advice, the whole tank and Next lamp" {
  set_time_limit(120s)
  expect_run_in_view(844, 390)
}

test "a run is in view at every width that the page is laid out for, tall or short" {
  set_time_limit(5m)
  (width, height) = each((360, 640), (568, 320), (667, 375), (932, 430), (768, 1024), (1280, 420))
  expect_run_in_view(width, height)
}

test "a tank that's 300 pixels wide has its floor, and its lamps are drawn where they're tapped" {
  set_time_limit(3m)
  (width, height) = each((320, 640), (900, 316))
  tab = open_phone(width, height)
  tab.tap("Start teaching")
  wait(500ms)
  expect tab.bounding_box(css("#main-tank")).width == 300.0

  // The sand has a red of 27, and the rocks and the water above it have about 6.
  expect color_in_tank(tab, 600.0, 708.0).r > 15 and color_in_tank(tab, 600.0, 670.0).r < 15
  lamps = [(560.0, 190.0), (1060.0, 290.0), (640.0, 560.0)]
  for (x, y) in lamps {
    tap_in_tank(tab, x, y)
    expect has_lit_lamp_at(tab, x - 10.0, y)
  }

  tab.tap("Design a show")
  for i, (x, y) in reverse lamps {
    tap_in_tank(tab, x, y)
    expect lit_lamps(tab) == ["{i + 1}"] and has_lit_lamp_at(tab, x - 10.0, y)
  }
}

// Each canvas's pixels have the shape of its box on the page, to within one row. One that has never
// been given a size is 300 by 150.
fn expect_tanks_in_proportion(tab: BrowserTab) {
  wait(250ms)
  for tank in [css("#main-tank"), css("#side-tank")].filter(tank => tab.count(tank) == 1) {
    box = tab.bounding_box(tank)
    across = tab.attribute(tank, "width")?.to_float() else 300.0
    down = tab.attribute(tank, "height")?.to_float() else 150.0
    expect (across * box.height / box.width - down).abs() < 1.1
  }
}

// Going in and out of the designer makes new canvases.
test "every tank is in proportion at any size, when it first appears and after a resize" {
  set_time_limit(10m)
  (narrowest, widest, pixel_ratio) = each((310, 360, 1.0), (215, 250, 1.5), (1400, 1402, 3.0))
  tab = open_phone(390, 800)
  tab.tap("Start teaching")
  for width in narrowest..=widest {
    tab.resize(width, 800, pixel_ratio: pixel_ratio)
    expect_tanks_in_proportion(tab)
    for button in ["Design a show", "Leave the designer"] {
      tab.press_in(button, "enter")
      expect_tanks_in_proportion(tab)
    }
  }
}
