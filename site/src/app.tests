import test_tabs { TestColor, becomes_true, css, wait }
import ./helpers {
  amber, best_of, click_in_tank, clock, color_in_tank, digits_by_hoops, end_day, end_parade,
  follow_advice, lit_lamps, open_page, readings, show_button, start_teaching, teach, teams,
  tooltip_of,
}

with test_tabs

test "the page opens on a trained school, with its first lamp lit" {
  set_time_limit(120s)
  tab = open_page()
  wait(1s)
  expect color_in_tank(tab, 510.0, 190.0) == amber
  click_in_tank(tab, 200.0, 350.0)
  tab.click("Start teaching")
  expect tab.count(css(".pupil")) == 0 and tab.is_disabled("Feed")
}

test "the opening display brings some fish home, starts over, and saves nothing" {
  set_time_limit(5m)
  tab = open_page()
  expect tab.is_visible("A practiced keeper is rehearsing.")
  wait(30s)
  expect clock(tab) == 20 and tab.texts(css("#total")) != ["0 of 200"]
  wait(5s)
  expect clock(tab) > 45 and tab.texts(css("#total")) == ["0 of 200"]
  expect tab.stored_keys(:local).is_empty()
}

test "the side panel, the roster and the advice agree on the day's last place" {
  set_time_limit(120s)
  tab = start_teaching()
  teach(tab, 4)
  expect tab.count(css(".vacant")) == 1
  expect tab.texts(css("#advice"))
    == ["There's time for 1 more pupil today. More leaders hold the school better."]
  tab.click("Roster")
  expect tab.is_visible("1 place left today")
}

test "a click on the school nets a fish, but one in open water doesn't, and nor does a sixth" {
  set_time_limit(120s)
  tab = start_teaching()
  click_in_tank(tab, 800.0, 100.0)
  expect tab.count(css(".pupil")) == 0
  for _ in 0..6 { click_in_tank(tab, 150.0, 400.0) }
  expect readings(tab) == List.filled(5, "Untrained")
  expect tab.is_visible("You only have time for five pupils a day.")
  expect tab.is_disabled("Net a bold fish")
}

test "each net button catches a fish of its temper, and one that's put back unfed frees its place" {
  set_time_limit(120s)
  tab = start_teaching()
  for temper in ["shy", "steady", "bold"] { tab.click("Net a {temper} fish") }
  expect tab.texts(css(".pupil small")).map(text => "{text.cut(' ').0}")
    == ["Shy", "Steady", "Bold"]
  tab.click("Return {tab.texts(css(".pupil b"))[1]}")
  expect tab.texts(css(".pupil small")).map(text => "{text.cut(' ').0}") == ["Shy", "Bold"]
  expect tab.count(css(".vacant")) == 3
}

test "feeding teaches the pupils, who keep their places after they've gone back" {
  set_time_limit(120s)
  tab = start_teaching()
  teach(tab, 5)
  expect readings(tab) == List.filled(5, "Amber 100")
  expect tab.is_visible("The side tank is empty") and tab.is_disabled("Net a shy fish")
  tab.click("Net {tab.texts(css(".pupil b"))[0]} again")
  expect not tab.is_visible("The side tank is empty")
}

test "the lamp alone teaches nothing, but food dropped in a pupil's path does" {
  set_time_limit(120s)
  tab = start_teaching()
  tab.click("Net a steady fish")
  wait(1s)
  expect readings(tab) == ["Untrained"]
  tab.click(css("#side-tank"))
  wait(2s)
  expect readings(tab)[0].starts_with("Amber")
}

test "a keeper who does what the page says wins the matinee, and the figures agree" {
  set_time_limit(10m)
  tab = start_teaching()
  tab.store(:local, "sardines.records", `{"best":[["matinee",20]]}`)
  teach(tab, 5)
  end_day(tab)
  teach(tab, 5)
  tab.click("Start the parade")
  follow_advice(tab)
  wait(3s)
  if tab.is_visible("Finish") { end_parade(tab) }
  through = tab.texts(css(".funnel b")).filter_map(count => count.to_int())
  expect through.size == 3 and 200 >= through[0] >= through[1] >= through[2] >= 160
  expect tab.texts(css("#total")) == ["{through[2]} of 200"]
  expect digits_by_hoops(tab) == [3, 3, 3]
  expect tab.texts(css(".verdict p b")) == ["{through[2]} of 200"]
  expect tab.count(css(".verdict .earned")) == if through[2] >= 190 { 3 } else { 2 }
  expect best_of(tab, "Matinee") == through[2]
}

test "sound is off at first, and a lesson goes on as usual with it on" {
  set_time_limit(120s)
  tab = start_teaching()
  expect tab.attribute("Sound", "aria-pressed") == "false"
  tab.click("Sound")
  teach(tab, 1)
  expect tab.attribute("Sound", "aria-pressed") == "true" and readings(tab) == ["Amber 100"]
}

test "a rehearsal ends by itself at the bell, and isn't recorded as a parade" {
  set_time_limit(10m)
  tab = start_teaching()
  tab.click("Rehearse")
  wait(39s)
  expect tab.is_visible("Finish")
  wait(1500ms)
  expect tab.is_enabled("Rehearse") and tab.is_enabled("End the day")
  expect lit_lamps(tab).is_empty() and tab.count(css(".verdict")) == 0
  expect tooltip_of(tab, "Matinee") == "3 hoops, 1 color, 2 days."
}

test "random clicks and keys never break the page" {
  set_time_limit(10m)
  start_teaching().run_random_steps(60)
}

test "lessons don't fade while the help is being read" {
  set_time_limit(3m)
  tab = start_teaching()
  teach(tab, 2)
  tab.press("1")
  tab.click("How to play")
  wait(12s)
  tab.press("escape")
  expect teams(tab) == ["2 amber, strength 100"]
}

test "between runs too, the fish wait behind every dialog, and go on when it closes" {
  set_time_limit(5m)
  tab = start_teaching()
  tab.click(show_button("Duet"))
  for _ in 0..2 { end_day(tab) }
  teach(tab, 2)
  tab.press("1")
  expect becomes_true(20s, () => teams(tab)[0] != "2 amber, strength 100")
  for opener in ["Start the parade", show_button("Gala"), "Roster", "How to play"] {
    tab.click(opener)
    before = teams(tab)
    wait(3s)
    expect tab.count(css("dialog")) == 1 and teams(tab) == before
    tab.press("escape")
    expect becomes_true(5s, () => teams(tab) != before)
  }
}

test "a right click on the side tank drops no food, and nor does a press that began elsewhere" {
  set_time_limit(120s)
  tab = start_teaching()
  tab.click("Net a steady fish")
  wait(1s)
  if each(true, false) {
    tab.right_click(css("#side-tank"))
  } else {
    tab.drag("Amber", css("#side-tank"))
  }

  wait(2s)
  expect readings(tab) == ["Untrained"]
}
