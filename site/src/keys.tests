// Where the keyboard's focus goes.
import test_tabs { BrowserTab, css, wait }
import ./helpers {
  click_in_tank, end_day, entry, lit_lamps, open_page, shelve, show_button, start_parade,
  start_teaching, teach,
}
import ./rules/course

with test_tabs

test "End the day keeps the focus through the night, and does nothing until morning" {
  set_time_limit(120s)
  tab = start_teaching()
  tab.click(show_button("Gala"))
  tab.press_in("End the day", "enter")
  wait(500ms)
  expect tab.is_disabled("End the day")
  tab.press("enter")
  wait(2s)
  expect tab.is_visible("Day 2 of 4") and tab.is_focused("End the day")
  tab.press("enter")
  expect tab.is_visible("Day 3 of 4")
}

test "the focus stays on Next lamp, goes from Finish to Rehearse, and stays on a net" {
  set_time_limit(120s)
  tab = start_teaching()
  tab.press_in("Rehearse", "enter")
  for _ in 0..3 { tab.press("space") }
  expect lit_lamps(tab) == ["3"] and tab.is_visible("Finish") and tab.is_focused("Next lamp")
  tab.press_in("Finish", "enter")
  expect tab.is_focused("Rehearse")
  tab.focus("Net a bold fish")
  for _ in 0..6 { tab.press("enter") }
  expect tab.count(css(".pupil")) == 5 and tab.is_focused("Net a bold fish")
  expect tab.is_disabled("Net a bold fish") and tab.count(css(".toast")) == 0
}

test "the third treat and Return them to the school keep the focus" {
  set_time_limit(120s)
  tab = start_teaching()
  tab.press("1")
  tab.focus("Treat (3 left)")
  for _ in 0..4 { tab.press("enter") }
  expect tab.is_focused("Treat (0 left)") and tab.is_disabled("Treat (0 left)")
  tab.click("Net a shy fish")
  tab.press_in("Return them to the school", "enter")
  expect tab.is_focused("Return them to the school")
}

test "a button that takes another's place takes its focus" {
  set_time_limit(120s)
  tab = start_teaching()
  teach(tab, 1)
  name = tab.texts(css(".pupil b"))[0]
  tab.press_in("Net {name} again", "enter")
  expect tab.is_focused("Return {name}")
  tab.press("enter")
  expect tab.is_focused("Net {name} again")
  tab.press_in("End the day", "enter")
  tab.press("enter")
  wait(2s)
  expect tab.is_focused("Start the parade") and not tab.is_visible("Finish")
  tab.press("enter")
  expect tab.is_focused("Next lamp")
  tab.press_in("Finish", "enter")
  expect tab.is_focused("Keep going")
  tab.press("enter")
  expect tab.is_focused("Finish")
  tab.press("enter")
  tab.press_in("End the parade", "enter")
  expect tab.is_focused("The final tally")
}

test "at the bell, Rehearse takes the focus only from Finish" {
  set_time_limit(5m)
  tab = start_teaching()
  tab.click("Rehearse")
  button = each("Finish", "Roster")
  tab.focus(button)
  wait(41s)
  expect tab.is_enabled("Rehearse")
  expect tab.is_focused(if button == "Finish" { "Rehearse" } else { "Roster" })
}

test "when a button just goes, the focus moves nearby" {
  set_time_limit(120s)
  tab = open_page()
  tab.press_in("Start teaching", "enter")
  expect tab.is_focused(css("h2", text: "Day 1 of 2"))
  tab.click("Net a shy fish")
  tab.press_in("Return {tab.texts(css(".pupil b"))[0]}", "enter")
  expect tab.is_focused("Today's pupils")
  tab.click("Roster")
  tab.type("Search by name or lamp", "no such fish")
  wait(1s)
  tab.press_in("Clear filters", "enter")
  expect tab.count(css("dialog:focus-within")) == 1
  tab.press("escape")
  expect tab.is_focused("Roster")
  for _ in 0..6 { click_in_tank(tab, 150.0, 400.0) }
  tab.press_in("Dismiss", "enter")
  wait(1s)
  expect tab.count(css("body :focus")) == 1
}

test "Top up hands the focus on when the last fish of its color learns another" {
  set_time_limit(120s)
  tab = start_teaching()
  tab.click(show_button("Duet"))
  teach(tab, 1)
  end_day(tab)
  for button in ["Top up amber", "Rose", "Feed"] { tab.click(button) }
  tab.focus("Top up amber")
  wait(2s)
  expect tab.is_visible("No fish knows amber") and tab.is_focused(css("h2", text: "Day 2 of 3"))
}

test "a tab that steps aside has the focus on Continue, even after a question" {
  set_time_limit(3m)
  first = start_teaching()
  end_day(first)
  is_asking = each(false, true)
  first.press_in(if is_asking { "Start the parade" } else { "Rehearse" }, "enter")
  second = open_page()
  second.click("Continue the Matinee, day 2")
  start_parade(second)
  if is_asking { first.press_in("Start anyway", "enter") }
  expect first.is_focused("Continue the Matinee parade")
}

test "Tab skips a button that can't be used, and goes on from one that has kept the focus" {
  set_time_limit(120s)
  tab = start_teaching()
  tab.press_in("Next lamp", "tab")
  expect tab.is_focused("Rehearse")
  tab.focus("Net a shy fish")
  for _ in 0..5 { tab.press("enter") }
  tab.press("tab")
  expect tab.is_focused("Roster")
}

type Screen =
  | opening
  | waiting_season
  | lesson
  | roster
  | rehearsal
  | question
  | parade
  | verdict
  | designer
  | designs

// Opens a screen with the focus on the last button before it, or else on its dialog's first.
fn go_to(tab: BrowserTab, screen: Screen) {
  tab.store(:local, "sardines.progress", none)
  shelve(tab, [entry("Dash", course.dash())])
  tab.reload()
  if screen != :opening { tab.click("Start teaching") }
  if screen is :waiting_season | :question { end_day(tab) }
  if screen is :parade | :verdict { start_parade(tab) }
  match screen {
    :opening | :parade => {}
    :waiting_season => tab.reload()
    :lesson => for _ in 0..4 { tab.click("Net a shy fish") }
    :roster => tab.click("Roster")
    :rehearsal => tab.click("Rehearse")
    :question => tab.click("Start the parade")
    :verdict => for button in ["Finish", "End the parade"] { tab.press_in(button, "enter") }
    :designer => tab.click("Design a show")
    :designs => tab.click("Your shows")
  }

  if tab.count(css("dialog")) == 0 { tab.focus("How to play") }
}

test "on every screen, pressing any button from the keyboard leaves something focused" {
  set_time_limit(20m)
  screen = each(Screen.all)
  tab = open_page()
  tab.set_frame_rate(1)
  var tabs_away = 0
  loop {
    go_to(tab, screen)
    for _ in 0..tabs_away { tab.press("tab") }
    if tabs_away > 0 and tab.count(css("main :focus, dialog :focus")) == 0 { break }
    if tab.count(css("button:focus")) == 1 {
      // The second press goes to whatever the first left focused.
      for _ in 0..2 {
        tab.press("enter")
        wait(250ms)
        expect tab.count(css("body :focus")) == 1

        // A browser takes the focus from any button that becomes `disabled`.
        expect tab.count(css("button:disabled")) == 0
      }
    }

    tabs_away += 1
  }

  expect tabs_away > 1
}
