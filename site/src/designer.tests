// Editing and saving a design.
import json
import test_tabs { BrowserTab, TestColor, becomes_true, css, wait }
import ./helpers {
  best_of, color_in_tank, copy_show, editing_dash, end_parade, entry, hold_short_parade,
  is_designing, listed, lit_lamps, open_list, open_page, open_phone, place, play, point_in_tank,
  save_as, shelve, show_button, slide_in_tank, start_editing, start_parade, start_teaching, teach,
  teams, touch_tank,
}
import ./rules/course { dash }

with test_tabs

fn faults_in(tab: BrowserTab) -> List<Text> { tab.texts(css(".faults li")) }

fn drag(tab: BrowserTab, from: (F64, F64), to: (F64, F64)) {
  point_in_tank(tab, from.0, from.1)
  tab.pointer_down()
  point_in_tank(tab, to.0, to.1)
  tab.pointer_up()
}

test "a copy of a built-in show is saved under a title of its own, with no best" {
  set_time_limit(3m)
  tab = open_page()
  tab.store(:local, "sardines.records", `{"best":[["matinee",197]]}`)
  tab.click("Design a show")
  save_as(tab, "Encore")
  tab.reload()
  expect listed(tab) == ["Encore", "3 hoops, 1 color, 2 days. No best yet."]
  expect best_of(tab, "Matinee") == 197
  tab.click("Design a show")
  for title in ["Duet", "Gala", "Encore"] {
    copy_show(tab, title)
    expect faults_in(tab).is_empty() and tab.is_enabled("Save")
  }

  copy_show(tab, "Gala")
  for (title, reason) in [
    (" gala ", "There's already a show called Gala."),
    ("ENCORE", "There's already a show called Encore."),
    ("  ", "Give the show a title."),
    ("abcdefghijklmnopqrstu", "A title has at most 20 characters."),
  ] {
    save_as(tab, title)
    expect tab.texts(css("form [role=alert]")) == [reason]
  }

  save_as(tab, " Finale ")
  expect listed(tab)[2..] == ["Finale", "6 hoops, 3 colors, 4 days. No best yet."]
}

test "a title that can't be seen is refused, but one with an accent or a joined emoji is saved" {
  set_time_limit(120s)
  tab = open_page()
  tab.click("Design a show")
  for title in ["\u{200b}", "\u{200b} \u{2060}"] {
    tab.type("Title", "")
    tab.paste("Title", title)
    tab.click("Save")
    expect tab.texts(css("form [role=alert]")) == ["Give the show a title."]
    expect tab.stored(:local, "sardines.designs") is none
  }

  family = "👨\u{200d}👩\u{200d}👧"
  save_as(tab, "Café")
  start_editing(tab, "Café")
  save_as(tab, family)
  expect listed(tab)[0] == family
}

fn press(tab: BrowserTab, key: Str, times: Int = 1) {
  for _ in 0..times {
    tab.press(key)
    expect tab.count(css("body :focus")) == 1
  }
}

fn tab_to(tab: BrowserTab, target: Str, key: Str = "tab") {
  while not tab.is_focused(target) { press(tab, key) }
}

test "Dash is designed with the keyboard alone, and something has the focus throughout" {
  set_time_limit(3m)
  tab = open_page()
  tab_to(tab, "Design a show")
  press(tab, "enter")
  tab_to(tab, "Lamp 1, amber")
  press(tab, "left", times: 11)
  press(tab, "down", times: 21)
  expect place(tab) == "Lamp 1 is at (450, 400)"
  press(tab, "tab")
  press(tab, "space")
  tab_to(tab, "Remove")
  press(tab, "enter", times: 2)
  expect faults_in(tab) == ["A show needs 2 to 8 lamps."] and tab.is_disabled("Save")
  tab_to(tab, "Add a lamp", key: "shift+tab")
  press(tab, "enter")
  tab_to(tab, "Rose")
  press(tab, "enter")
  tab_to(tab, "Title")
  tab.type("Title", "Dash")
  press(tab, "tab")
  press(tab, "down")
  press(tab, "tab")
  press(tab, "down", times: 20)
  press(tab, "enter")
  expect tab.stored(:local, "sardines.designs")?.contains(json.encode(entry("Dash", dash())))
    == true
  press(tab, "escape")
}

// An upright hoop's upper rim is 75 above its middle.
fn has_upright_hoop_at(tab: BrowserTab, x: F64) -> Bool {
  wait(250ms)
  color_in_tank(tab, x, 325.0).r > 100
}

fn is_ringed_in_red(tab: BrowserTab, x: F64, y: F64) -> Bool {
  wait(250ms)
  color_in_tank(tab, x - 26.0, y) == TestColor { r: 255, g: 77, b: 61, a: 255 }
}

test "a lamp that's too near another, or the glass, is marked and can't be saved" {
  set_time_limit(120s)
  tab = editing_dash()
  expect has_upright_hoop_at(tab, 310.0) and has_upright_hoop_at(tab, 610.0)
  tab.press_in("Lamp 2, rose", "left")
  expect place(tab) == "Lamp 2 is at (740, 400)" and tab.is_focused("Lamp 2, rose, at fault")
  expect faults_in(tab) == ["Lamp 2 is too near lamp 1. Keep it 300 away."]
  expect is_ringed_in_red(tab, 740.0, 400.0) and not is_ringed_in_red(tab, 450.0, 400.0)
  tab.press_in("Title", "enter")
  expect tab.is_disabled("Save") and tab.count(css("dialog")) == 0
  tab.press_in("Lamp 2, rose, at fault", "right")
  expect tab.is_enabled("Save") and not is_ringed_in_red(tab, 750.0, 400.0)
  press(tab, "down", times: 19)
  expect faults_in(tab) == ["Lamp 2 is too near the glass. Keep it 100 away."]
  expect tab.is_disabled("Save") and not has_upright_hoop_at(tab, 610.0)
  press(tab, "up")
  tab.click("Save")
  start_editing(tab, "Dash")
  tab.click("Lamp 2, rose")
  expect place(tab) == "Lamp 2 is at (750, 580)"
}

test "lamps are dragged to the grid, and two whose hoops are too close are both marked" {
  set_time_limit(120s)
  tab = editing_dash()
  drag(tab, (450.0, 400.0), (603.0, 397.0))
  drag(tab, (750.0, 400.0), (157.0, 403.0))
  drag(tab, (900.0, 200.0), (1000.0, 200.0))
  expect place(tab) == "Lamp 2 is at (160, 400)" and tab.is_enabled("Save")
  expect has_upright_hoop_at(tab, 460.0) and has_upright_hoop_at(tab, 300.0)
  tab.press("right")
  expect faults_in(tab) == ["Hoops 1 and 2 are too close. Keep them 160 apart."]
  expect tab.texts(css(".at-fault")) == ["1", "2"] and tab.is_disabled("Save")
}

test "on a phone, a finger moves, recolors and removes lamps" {
  set_time_limit(120s)
  tab = open_phone(390, 800)
  tab.tap("Design a show")
  wait(500ms)
  touch_tank(tab, 1060.0, 290.0)
  slide_in_tank(tab, 900.0, 150.0)
  tab.finger_up()
  expect place(tab) == "Lamp 2 is at (900, 150)"
  for way in ["left", "left", "up", "up", "down", "right"] { tab.tap("Move it {way}") }
  tab.tap("Mint")
  expect place(tab) == "Lamp 2 is at (890, 140)" and tab.is_visible("Lamp 2, mint")
  for _ in 0..3 { tab.tap("Remove") }
  expect place(tab) == "There are no lamps" and tab.is_disabled("Remove")
  tab.tap("Add a lamp")
  expect place(tab) == "Lamp 1 is at (450, 400)"
}

test "days and seconds are whole numbers within their limits" {
  set_time_limit(120s)
  tab = editing_dash()
  for (days, seconds) in [("6", "19"), ("1.5", "20.5"), ("", "")] {
    tab.type("Days", days)
    tab.type("Seconds", seconds)
    expect faults_in(tab).size == 2 and tab.is_disabled("Save")
  }

  tab.type("Days", "5")
  tab.type("Seconds", "120")
  tab.click("Save")
  play(tab, "Dash")
  tab.click("Rehearse")
  expect tab.is_visible("Day 1 of 5") and tab.texts(css("#clock")) == ["120 s"]
}

fn seconds_saved(tab: BrowserTab, seconds: Int) -> Bool {
  tab.stored(:local, "sardines.designs")?.contains("\"seconds\":{seconds}") == true
}

test "a new title keeps the best, and a changed course clears it for good, after asking" {
  set_time_limit(3m)
  tab = editing_dash(best: 150)
  save_as(tab, "Sprint")
  expect listed(tab) == ["Sprint", "2 hoops, 2 colors, 1 day. Your best is 150."]
  start_editing(tab, "Sprint")
  tab.type("Seconds", "25")
  tab.click("Save")
  expect tab.is_visible("Clear this show's best of 150?")
  tab.click("Cancel")
  expect seconds_saved(tab, 20) and listed(tab)[1].ends_with("Your best is 150.")
  tab.click("Save")
  tab.click("Save and clear it")
  expect seconds_saved(tab, 25) and listed(tab)[1].ends_with("No best yet.")
  start_editing(tab, "Sprint")
  tab.type("Seconds", "20")
  tab.click("Save")
  expect seconds_saved(tab, 20) and listed(tab)[1].ends_with("No best yet.")
}

test "a season keeps the course that it began with, and Play again has the new one" {
  set_time_limit(3m)
  tab = open_page()
  shelve(tab, [entry("Dash", dash())])
  play(tab, "Dash")
  teach(tab, 1)
  start_editing(tab, "Dash")
  tab.click("Add a lamp")
  tab.click("Mint")
  expect place(tab) == "Lamp 3 is at (1050, 400)"
  tab.click("Save")
  tab.reload()
  tab.click("Continue the Dash, day 1")
  expect tab.count(css(".pupil")) == 1 and tab.count(css(".switch")) == 2
  expect tab.texts(css(".segmented button")) == ["Amber", "Rose"]
  hold_short_parade(tab)
  expect tab.is_visible("This tally wasn't recorded, because the course has changed.")
  expect listed(tab) == ["Dash", "3 hoops, 3 colors, 1 day. No best yet."]
  tab.click("Play again")
  expect tab.count(css(".switch")) == 3
}

test "every way out of the designer asks first, but only if there are unsaved changes" {
  set_time_limit(3m)
  tab = editing_dash()
  tab.click("Leave the designer")
  expect not is_designing(tab) and tab.is_focused("Design a show")
  start_editing(tab, "Dash")
  tab.click("Move it up")
  for way in 0..5 {
    match way {
      0 => tab.click("Leave the designer")
      1 => tab.click(show_button("Gala"))
      2 => copy_show(tab, "Duet")
      3 => start_editing(tab, "Dash")
      else => play(tab, "Dash")
    }

    tab.click("Keep designing")
    expect place(tab) == "Lamp 1 is at (450, 390)"
  }

  play(tab, "Dash")
  tab.click("Leave without saving")
  expect tab.is_visible("Day 1 of 1") and tab.browser_messages().is_empty()
  tab.click("Design a show")
  expect place(tab) == "Lamp 1 is at (450, 400)"
  tab.type("Title", "Dart")
  tab.reload()
  expect tab.browser_messages() == ["Leave site?"]
}

test "a draft that was given up for a new season stays, if that season is then canceled" {
  set_time_limit(3m)
  tab = start_teaching()
  teach(tab, 1)
  for button in ["Design a show", "Move it up", show_button("Gala")] { tab.click(button) }
  expect tab.is_visible("Leave this design without saving?")
  tab.click("Leave without saving")
  expect tab.is_visible("Start the Gala with a new school?")
  wait(1s)
  tab.click("Cancel")
  expect is_designing(tab) and place(tab) == "Lamp 1 is at (560, 180)"
  tab.click("Leave the designer")
  expect tab.is_visible("Leave this design without saving?")
  tab.click("Leave without saving")
  expect teams(tab) == ["1 amber, strength 100"]
}

test "the season waits behind the designer, and doesn't hear its keys" {
  set_time_limit(3m)
  tab = start_teaching()
  teach(tab, 2)
  tab.press("1")
  tab.click("Design a show")
  saved = tab.stored(:local, "sardines.progress")
  for key in ["t", "2", "space", "down"] { tab.press_in("Lamp 1, amber", key) }
  wait(15s)
  save_as(tab, "t 3")
  tab.click("Delete t 3")
  tab.click("Delete")
  expect tab.stored(:local, "sardines.progress") == saved
  tab.click("Close")
  expect lit_lamps(tab) == ["1"] and tab.is_visible("Treat (3 left)")
  expect becomes_true(15s, () => tab.stored(:local, "sardines.progress") != saved)
}

test "the designer isn't available during a run" {
  set_time_limit(120s)
  tab = open_page()
  shelve(tab, [entry("Dash", dash())])
  play(tab, "Dash")
  is_rehearsal = each(true, false)
  if is_rehearsal { tab.click("Rehearse") } else { start_parade(tab) }
  expect tab.is_disabled("Design a show")
  open_list(tab)
  expect tab.is_disabled("Edit Dash")
  tab.click("Close")
  if is_rehearsal { tab.click("Finish") } else { end_parade(tab) }
  expect tab.is_enabled("Design a show")
}

test "designs that are added in two tabs are both kept, but not under one title" {
  set_time_limit(120s)
  (first, second) = (open_page(), open_page())
  for tab in [first, second] { tab.click("Design a show") }
  save_as(first, "One")
  save_as(second, "one")
  expect second.is_visible("There's already a show called One.")
  save_as(second, "Two")
  for tab in [first, second] {
    expect listed(tab).filter(text => text.size == 3) == ["One", "Two"]
  }
}

test "the help explains designing" {
  set_time_limit(120s)
  tab = open_page()
  tab.click("How to play")
  expect tab.has_text(
    css(".help"),
    "2 to 8 lamps, each 100 from the glass and 300 from the one before",
  )
  expect tab.has_text(css(".help"), "Your shows keeps up to 12 designs")
}

test "random clicks and keys never break the designer" {
  set_time_limit(10m)
  tab = editing_dash(best: 150)
  tab.click("Add a lamp")
  tab.run_random_steps(80)
}
