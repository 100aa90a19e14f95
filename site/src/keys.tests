// Where the keyboard's focus goes.
import test_tabs { BrowserTab, css, wait }
import ./helpers { lit_lamps, show_button, start_teaching }

with test_tabs

test "End the day keeps the focus through the night, and does nothing until morning" {
  set_time_limit(120s)
  tab = start_teaching()
  tab.click(show_button("Gala"))
  tab.press_in("End the day", "enter")
  wait(500ms)
  expect tab.is_disabled("End the day")
  tab.press("enter")
  wait(2s)
  expect tab.is_visible("Day 2 of 4") and tab.is_focused("End the day")
  tab.press("enter")
  expect tab.is_visible("Day 3 of 4")
}

test "the focus stays on Next lamp, goes from Finish to Rehearse, and stays on a net" {
  set_time_limit(120s)
  tab = start_teaching()
  tab.press_in("Rehearse", "enter")
  for _ in 0..3 { tab.press("space") }
  expect lit_lamps(tab) == ["3"] and tab.is_visible("Finish") and tab.is_focused("Next lamp")
  tab.press_in("Finish", "enter")
  expect tab.is_focused("Rehearse")
  tab.focus("Net a bold fish")
  for _ in 0..6 { tab.press("enter") }
  expect tab.count(css(".pupil")) == 5 and tab.is_focused("Net a bold fish")
  expect tab.is_disabled("Net a bold fish") and tab.count(css(".toast")) == 0
}

test "the third treat and Return them to the school keep the focus" {
  set_time_limit(120s)
  tab = start_teaching()
  tab.press("1")
  tab.focus("Treat (3 left)")
  for _ in 0..4 { tab.press("enter") }
  expect tab.is_focused("Treat (0 left)") and tab.is_disabled("Treat (0 left)")
  tab.click("Net a shy fish")
  tab.press_in("Return them to the school", "enter")
  expect tab.is_focused("Return them to the school")
}
