// Where the keyboard's focus goes.
import test_tabs { BrowserTab, css, wait }
import ./helpers { end_day, lit_lamps, open_page, show_button, start_parade, start_teaching }

with test_tabs

test "End the day keeps the focus through the night, and does nothing until morning" {
  set_time_limit(120s)
  tab = start_teaching()
  tab.click(show_button("Gala"))
  tab.press_in("End the day", "enter")
  wait(500ms)
  expect tab.is_disabled("End the day")
  tab.press("enter")
  wait(2s)
  expect tab.is_visible("Day 2 of 4") and tab.is_focused("End the day")
  tab.press("enter")
  expect tab.is_visible("Day 3 of 4")
}

test "the focus stays on Next lamp, goes from Finish to Rehearse, and stays on a net" {
  set_time_limit(120s)
  tab = start_teaching()
  tab.press_in("Rehearse", "enter")
  for _ in 0..3 { tab.press("space") }
  expect lit_lamps(tab) == ["3"] and tab.is_visible("Finish") and tab.is_focused("Next lamp")
  tab.press_in("Finish", "enter")
  expect tab.is_focused("Rehearse")
  tab.focus("Net a bold fish")
  for _ in 0..6 { tab.press("enter") }
  expect tab.count(css(".pupil")) == 5 and tab.is_focused("Net a bold fish")
  expect tab.is_disabled("Net a bold fish") and tab.count(css(".toast")) == 0
}

test "the third treat and Return them to the school keep the focus" {
  set_time_limit(120s)
  tab = start_teaching()
  tab.press("1")
  tab.focus("Treat (3 left)")
  for _ in 0..4 { tab.press("enter") }
  expect tab.is_focused("Treat (0 left)") and tab.is_disabled("Treat (0 left)")
  tab.click("Net a shy fish")
  tab.press_in("Return them to the school", "enter")
  expect tab.is_focused("Return them to the school")
}

type Screen = opening | waiting_season | lesson | roster | rehearsal | question | parade | verdict

// Opens a screen with the focus on the last button before it, or else on its dialog's first.
fn open_at(screen: Screen) -> BrowserTab {
  tab = open_page()
  tab.store(:local, "sardines.progress", none)
  if screen != :opening { tab.click("Start teaching") }
  if screen is :waiting_season | :question { end_day(tab) }
  if screen is :parade | :verdict { start_parade(tab) }
  match screen {
    :opening | :parade => {}
    :waiting_season => tab.reload()
    :lesson => for _ in 0..4 { tab.click("Net a shy fish") }
    :roster => tab.click("Roster")
    :rehearsal => tab.click("Rehearse")
    :question => tab.click("Start the parade")
    :verdict => tab.press_in("Finish", "enter")
  }

  if tab.count(css("dialog")) == 0 { tab.focus("How to play") }
  tab
}

test "on every screen, pressing any button from the keyboard leaves something focused" {
  set_time_limit(10m)
  screen = each(Screen.all)
  var tabs_away = 0
  loop {
    tab = open_at(screen)
    for _ in 0..tabs_away { tab.press("tab") }
    if tabs_away > 0 and tab.count(css("main :focus, dialog :focus")) == 0 { break }
    if tab.count(css("button:focus")) == 1 {
      // The second press goes to whatever the first left focused.
      for _ in 0..2 {
        tab.press("enter")
        wait(250ms)
        expect tab.count(css("body :focus")) == 1

        // A browser takes the focus from any button that becomes `disabled`.
        expect tab.count(css("button:disabled")) == 0
      }
    }

    tab.close()
    tabs_away += 1
  }

  expect tabs_away > 1
}
