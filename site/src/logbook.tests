import random
import test_tabs { BrowserTab, becomes_true, css, wait }
import ./helpers {
  best_of, end_day, end_parade, hold_short_parade, offer, open_page, saved_in, show_button,
  start_parade, start_teaching, teach, teams, tooltip_of,
}

with test_tabs

test "a reload keeps the training, and doesn't give the day's places back" {
  set_time_limit(120s)
  tab = start_teaching()
  teach(tab, 2)
  tab.click("Net a shy fish")
  tab.reload()
  tab.click("Continue the Matinee, day 1")
  expect teams(tab) == ["2 amber, strength 100"] and tab.count(css(".vacant")) == 3
}

test "changing shows asks first if there's training to lose, and a rehearsal waits for the answer" {
  set_time_limit(120s)
  tab = start_teaching()
  tab.click(show_button("Duet"))
  end_day(tab)
  tab.click("Rehearse")
  tab.click(show_button("Gala"))
  wait(2s)
  tab.click("Cancel")
  expect tab.is_visible("Day 2 of 3") and tab.texts(css("#clock")) == ["50 s"]
  tab.click(show_button("Gala"))
  tab.click("Start afresh")
  expect tab.is_visible("Day 1 of 4") and not tab.is_visible("Finish")
  tab.reload()
  expect tab.is_visible("Start teaching")
}

test "a worse parade leaves the record standing, and a finished season can't be continued" {
  set_time_limit(120s)
  tab = open_page()
  tab.store(:local, "sardines.records", `{"best":[["matinee",165]]}`)
  tab.click("Start teaching")
  hold_short_parade(tab)
  tab.reload()
  expect tooltip_of(tab, "Matinee") == "3 hoops, 1 color, 2 days. Your best is 165."
  expect tooltip_of(tab, "Gala") == "6 hoops, 3 colors, 4 days."
  expect tab.count(css(".playbill .earned")) == 2 and tab.is_visible("Start teaching")
}

test "a saved season that breaks the rules is ignored" {
  set_time_limit(120s)
  tab = open_page()
  broken = `{"bookmark":{"show":"gala","season":{"sardines":[{"boldness":5}],"last_day":4}}}`
  tab.store(:local, "sardines.progress", broken)
  tab.reload()
  expect tab.is_visible("Start teaching")
}

test "a reload doesn't give a treat back, or forget who has been fed today" {
  set_time_limit(120s)
  tab = start_teaching()
  tab.click(show_button("Duet"))
  teach(tab, 1)
  end_day(tab)
  teach(tab, 2)
  tab.press("2")
  tab.press("t")
  tab.reload()
  tab.click("Continue the Duet, day 2")
  expect tab.is_visible("Treat (2 left)")
  expect teams(tab) == ["3 amber, strength 100", "1 will fade tonight", "No fish knows rose"]
}

test "a page that's closed during the parade keeps what its lessons have lost, and sets no record" {
  set_time_limit(120s)
  tab = start_teaching()
  teach(tab, 2)
  end_day(tab)
  tab.click("Start the parade")

  // By now the leaders have waited at their lamp, and lost some strength.
  expect becomes_true(20s, () => teams(tab) != ["2 amber, strength 100"])
  faded = teams(tab)
  tab.reload()
  expect tooltip_of(tab, "Matinee") == "3 hoops, 1 color, 2 days."
  tab.click("Continue the Matinee parade")
  expect teams(tab) == faded and tab.is_disabled("Start the parade")
}

test "a tab steps aside when another saves, and can take the season up from there" {
  set_time_limit(3m)
  first = start_teaching()
  second = start_teaching()
  second.click(show_button("Gala"))
  first.click("Roster")
  end_day(second)
  expect first.is_visible("The game has moved on in another tab.")
  expect first.count(css("dialog")) == 0 and second.is_visible("Day 2 of 4")
  first.click("Continue the Gala, day 2")
  end_day(first)
  expect first.is_visible("Day 3 of 4") and second.is_visible("Continue the Gala, day 3")
}

test "a tab that was frozen while another played on doesn't write over that" {
  set_time_limit(3m)
  tab = start_teaching()
  tab.click(show_button("Gala"))
  end_day(tab)
  saved = tab.stored(:local, "sardines.progress") else panic("a night is saved")
  tab.store(:local, "sardines.progress", saved.replace(`"day":2`, `"day":4`), is_heard: false)
  tab.click("Net a shy fish")
  expect tab.is_visible("Continue the Gala, day 4") and saved_in(tab)?.season.day == 4
}

fn offer_to_a_new_tab() -> Text {
  tab = open_page()
  label = offer(tab)[0]
  tab.close()
  label
}

test "a first parade sets a record, and keeps one that another tab set meanwhile" {
  set_time_limit(3m)
  tab = start_teaching()
  start_parade(tab)
  wait(1s)
  tab.store(:local, "sardines.records", `{"best":[["gala",120]]}`)
  end_parade(tab)
  expect best_of(tab, "Matinee") == 0
  expect best_of(tab, "Gala") == 120
}

test "a tab with no training doesn't erase what another has saved" {
  set_time_limit(3m)
  first = start_teaching()
  second = start_teaching()
  end_day(first)
  if second.is_visible("Net a shy fish") { second.click("Net a shy fish") }
  expect offer_to_a_new_tab() == "Continue the Matinee, day 2"
}

test "a tab that was left behind doesn't put the season back a day" {
  set_time_limit(3m)
  left_behind = start_teaching()
  left_behind.click(show_button("Gala"))
  end_day(left_behind)
  ahead = open_page()
  ahead.click("Continue the Gala, day 2")
  end_day(ahead)
  if left_behind.is_visible("Net a shy fish") { left_behind.click("Net a shy fish") }
  expect offer_to_a_new_tab() == "Continue the Gala, day 3"
}

test "playing again after a parade asks first, if another tab has trained since" {
  set_time_limit(3m)
  finished = start_teaching()
  hold_short_parade(finished)
  end_day(start_teaching())
  for button in ["Play again", "On to the Duet"] {
    finished.click(button)
    expect finished.is_visible("Your training for the Matinee will be lost.")
    finished.click("Cancel")
  }

  expect offer_to_a_new_tab() == "Continue the Matinee, day 2"
}

// The buttons that can bear on what's saved, of those that can be pressed now. Those that move a
// season on come first, and are drawn more often.
fn choices_in(tab: BrowserTab) -> List<Text> {
  questions = tab.texts(css(".confirm-buttons button"))
  if not questions.is_empty() { return questions.reversed() }
  labels = tab.texts(css(`.welcome button, .calendar [aria-disabled="false"], .verdict button`))
    + tab.texts(css(".run")).filter(label => label == "Finish")
  nets: List<Text> = if tab.is_visible("Net a shy fish") and tab.is_enabled("Net a shy fish") {
    ["Net a shy fish"]
  } else {
    []
  }

  labels + nets + [show_button("Matinee")]
}

fn school_of(saved: Bookmark) -> List<Int> { saved.season.sardines.map(fish => Int(fish.boldness)) }

test "in any two tabs, a saved season only goes forward, until it's paraded or given up" {
  set_time_limit(10m)
  var rng = random.new(each(1, 2, 3))
  tabs = [open_page(), open_page()]
  for tab in tabs { tab.set_frame_rate(1) }
  var parades = 0, front = 0
  for _ in 0..40 {
    // A few presses in a row go to one tab, or a season would seldom get as far as its parade.
    if rng.below(4) == 0 { front = 1 - front }
    tab = tabs[front]
    choices = choices_in(tab)
    choice = choices[min(rng.below(choices.size), rng.below(choices.size))]
    before = saved_in(tab)
    if choice == "End the day" { end_day(tab) } else { tab.click(choice) }
    wait(500ms)
    after = saved_in(tab)
    if choice == "End the parade" {
      // A parade uses up a saved season that's on its last day, so no season has two.
      expect before is some(saved) and saved.season.day == saved.show.days() and after is none
      parades += 1
    } else if choice != "Start afresh" and before is some(saved) {
      expect after is some(kept)
        and school_of(kept) == school_of(saved)
        and kept.season.day >= saved.season.day
    }
  }

  expect parades > 0
}
