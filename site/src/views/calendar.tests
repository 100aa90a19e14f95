import test_tabs { BrowserTab, becomes_true, css, role, wait }
import ../helpers {
  end_day, end_parade, entry, open_phone, play, readings, shelve, show_button, start_teaching,
  teach, teams,
}
import ../rules/course

with test_tabs

test "a new day brings five free places and three treats" {
  set_time_limit(120s)
  tab = start_teaching()
  expect teams(tab) == ["No fish knows amber"]
  teach(tab, 2)
  tab.click("Net a shy fish")
  tab.press("3")
  tab.press("t")
  end_day(tab)
  expect tab.is_visible("Day 2 of 2") and teams(tab) == ["2 amber, strength 100"]
  expect tab.count(css(".vacant")) == 5 and tab.is_visible("Treat (3 left)")
}

test "the day can't be ended in the middle of a rehearsal" {
  set_time_limit(120s)
  tab = start_teaching()
  tab.click("Rehearse")
  expect tab.is_disabled("End the day")
}

test "a parade with no leaders asks first, and then there's no second try" {
  set_time_limit(120s)
  tab = start_teaching()
  end_day(tab)
  tab.click("Start the parade")
  tab.click("Not yet")
  expect not tab.is_visible("Finish")
  tab.click("Start the parade")
  tab.click("Start anyway")
  wait(1s)
  end_parade(tab)
  expect tab.texts(css(".verdict p"))
    == ["0 of 200 passed every hoop in order.", "The next star takes 100."]
  expect tab.texts(css(".funnel b")) == ["0", "0", "0"]
  expect tab.is_visible(role(:img, "0 stars"))
  expect not tab.is_visible("Start the parade") and tab.is_disabled("Rehearse")
  tab.click("On to the Duet")
  expect tab.is_visible("Day 1 of 3") and tab.count(css(".switch")) == 4
}

test "the page warns of lessons that will fade, and a treat at their lamp saves them" {
  set_time_limit(3m)
  tab = start_teaching()
  tab.click(show_button("Gala"))
  teach(tab, 2)
  tab.click("Rose")
  teach(tab, 1)
  end_day(tab)
  expect teams(tab) == [
    "2 amber, strength 100", "2 will fade tonight",
    "1 rose, strength 100", "1 will fade tonight",
    "No fish knows mint",
  ]

  // The first sign that the rose fish has reached its lamp is that it begins to lose faith.
  tab.press("2")
  expect becomes_true(20s, () => not tab.is_visible("1 rose, strength 100"))
  tab.press("t")
  wait(3s)
  tab.press("2")
  end_day(tab)
  expect teams(tab)[0] == "2 amber, strength 65" and teams(tab)[2] == "1 rose, strength 100"

  tab.click("Roster")
  tab.type("Search by name or lamp", "amber")
  wait(1s)
  track = tab.bounding_boxes(css(".roster .track"))[0]
  bar = tab.bounding_boxes(css(".roster .track span"))[0]
  expect (bar.width / track.width).is_near(0.65, 0.01)
}

test "the tank is dark for a moment each night, and names the day that's coming" {
  set_time_limit(120s)
  tab = start_teaching()
  tab.click(show_button("Duet"))
  for day in ["Day 2", "Parade day"] {
    tab.click("End the day")
    wait(500ms)
    expect tab.texts(css(".night")) == [day]
    expect tab.bounding_box(css(".night")) == tab.bounding_box(css("#main-tank"))
    wait(1500ms)
    expect tab.count(css(".night")) == 0
  }
}

test "a double click ends only one day" {
  set_time_limit(120s)
  tab = start_teaching()
  tab.click(show_button("Gala"))
  tab.double_click("End the day")
  wait(2s)
  expect tab.is_visible("Day 2 of 4")
}

fn in_side_tank(tab: BrowserTab) -> List<Text> { tab.texts(css(".pupil:not(.away) .reading")) }
fn side_lamp(tab: BrowserTab) -> Text { tab.texts(css(`.classroom [aria-pressed="true"]`))[0] }

fn feed_until(tab: BrowserTab, is_done: fn() -> Bool) {
  for _ in 0..12 {
    if is_done() { break }
    tab.click("Feed")
    wait(1s)
  }

  expect is_done()
}

// Returns a new pupil as soon as it has bitten, which takes watching every tick.
fn half_teach(tab: BrowserTab) {
  tab.click("Net a bold fish")
  tab.set_frame_rate(30)
  wait(250ms)
  tab.click("Feed")
  expect becomes_true(3s, () => not readings(tab).has("Untrained"))
  tab.click("Return them to the school")
  tab.set_frame_rate(4)
  expect readings(tab).last()?.ends_with(" 100") == false
}

test "Top up nets a color's fish under their own lamp, and only feeding them saves the lesson" {
  set_time_limit(3m)
  tab = start_teaching()
  tab.click(show_button("Duet"))
  teach(tab, 3)
  end_day(tab)
  tab.click("Rose")
  tab.click("Top up amber")
  wait(1s)
  expect in_side_tank(tab) == List.filled(3, "Amber 100") and side_lamp(tab) == "Amber"
  expect teams(tab) == ["3 amber, strength 100", "3 will fade tonight", "No fish knows rose"]
  expect tab.is_visible("Treat (3 left)") and tab.count(css(".toast")) == 0
  is_fed = each(true, false)
  if is_fed {
    feed_until(tab, () => tab.count(css(".teams .warning")) == 0)
  }

  end_day(tab)
  strength = if is_fed { 100 } else { 65 }
  expect tab.is_visible("Day 3 of 3") and teams(tab)[0] == "3 amber, strength {strength}"
  tab.click("Top up amber")
  expect in_side_tank(tab) == List.filled(3, "Amber {strength}")
  feed_until(tab, () => tab.is_disabled("Top up amber"))
  expect teams(tab)[0] == "3 amber, strength 100"
}

test "Top up returns the other fish, and a color that no fish knows has no button" {
  set_time_limit(3m)
  tab = start_teaching()
  tab.click(show_button("Gala"))
  teach(tab, 2)
  tab.click("Rose")
  teach(tab, 2)
  end_day(tab)
  tab.click("Net a shy fish")
  for (button, hue) in [
    ("Top up rose", "Rose"), ("Top up amber", "Amber"), ("Top up amber", "Amber"),
  ] {
    tab.click(button)
    expect in_side_tank(tab) == List.filled(2, "{hue} 100") and side_lamp(tab) == hue
    expect tab.count(css(".vacant")) == 3
  }

  expect tab.is_visible("No fish knows mint") and not tab.is_visible("Top up mint")
}

test "Top up nets only the pupil that's short of 100, and is then unavailable" {
  set_time_limit(3m)
  tab = start_teaching()
  teach(tab, 1)
  half_teach(tab)
  second = readings(tab)[1]
  tab.press_in("Top up amber", "space")
  expect in_side_tank(tab) == [second]
  feed_until(tab, () => in_side_tank(tab) == ["Amber 100"])
  expect tab.is_disabled("Top up amber")
}

test "Top up is unavailable during a run, and then works from the keyboard and keeps the focus" {
  set_time_limit(3m)
  tab = start_teaching()
  teach(tab, 2)
  end_day(tab)
  tab.click("Rehearse")
  expect tab.is_disabled("Top up amber")
  tab.press_in("Finish", "enter")
  for _ in 0..2 { tab.press("tab") }
  tab.press("enter")
  expect in_side_tank(tab) == ["Amber 100", "Amber 100"] and tab.is_focused("Top up amber")
  tab.click("Start the parade")
  expect tab.is_disabled("Top up amber")
}

test "Top up works by touch, in a designed show of one day" {
  set_time_limit(3m)
  tab = open_phone(390, 800)
  shelve(tab, [entry("Dash", course.dash())])
  play(tab, "Dash")
  at_first = tab.bounding_box(css(".calendar")).height
  half_teach(tab)
  expect tab.bounding_box(css(".calendar")).height == at_first
  tab.tap("Top up amber")
  expect in_side_tank(tab).size == 1
}

test "Top up keeps to five pupils a day, and says how many it left out" {
  set_time_limit(3m)
  tab = start_teaching()
  tab.click(show_button("Gala"))
  teach(tab, 3)
  end_day(tab)
  teach(tab, 4)
  end_day(tab)
  notice = "You only have time for five pupils a day. That leaves 2 amber fish without a top-up."
  tab.click("Top up amber")
  expect in_side_tank(tab) == ["Amber 65", "Amber 65", "Amber 65", "Amber 100", "Amber 100"]
  expect tab.is_visible(notice)
  tab.click("Dismiss")
  feed_until(
    tab,
    () => readings(tab) == List.filled(5, "Amber 100") and tab.is_visible("2 will fade tonight"),
  )
  expect not tab.is_visible(notice)
  tab.click("Top up amber")
  expect in_side_tank(tab).is_empty() and tab.is_visible(notice)
}

test "each of the Gala's lines fits its figures, warning and button, without moving the side tank" {
  set_time_limit(3m)
  tab = start_teaching()
  (width, height) = each((390, 800), (1366, 650))
  tab.resize(width, height)
  tab.click(show_button("Gala"))
  at_first = tab.bounding_box(css(".calendar")).height
  for hue in ["Amber", "Rose", "Mint"] {
    tab.click(hue)
    teach(tab, 1)
  }

  end_day(tab)
  expect teams(tab) == [
    "1 amber, strength 100", "1 will fade tonight",
    "1 rose, strength 100", "1 will fade tonight",
    "1 mint, strength 100", "1 will fade tonight",
  ]
  expect tab.texts(css(".teams button")) == List.filled(3, "Top up")
  (panel, boxes) = (tab.bounding_box(css(".calendar")), tab.bounding_boxes(css(".teams li > *")))
  for box in boxes {
    expect boxes.count(other => other.overlaps(box)) == 1
    expect panel.x < box.x and box.x + box.width < panel.x + panel.width
    expect panel.y < box.y and box.y + box.height < panel.y + panel.height
  }

  expect not tab.overflows_horizontally(css("html, .teams li, .teams li > *"))
  expect panel.height == at_first
}

test "the help explains Top up" {
  set_time_limit(120s)
  tab = start_teaching()
  tab.click("How to play")
  expect tab.texts(css(".topics dt")).has("Top up")
}
