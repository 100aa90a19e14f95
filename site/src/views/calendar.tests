import test_tabs { becomes_true, css, role, wait }
import ../helpers { end_day, show_button, start_teaching, teach, teams }

with test_tabs

test "a new day brings five free places and three treats" {
  set_time_limit(120s)
  tab = start_teaching()
  expect teams(tab) == ["No fish knows amber"]
  teach(tab, 2)
  tab.click("Net a shy fish")
  tab.press("3")
  tab.press("t")
  end_day(tab)
  expect tab.is_visible("Day 2 of 2") and teams(tab) == ["2 amber, strength 100"]
  expect tab.count(css(".vacant")) == 5 and tab.is_visible("Treat (3 left)")
}

test "the day can't be ended in the middle of a rehearsal" {
  set_time_limit(120s)
  tab = start_teaching()
  tab.click("Rehearse")
  expect tab.is_disabled("End the day")
}

test "a parade with no leaders asks first, and then there's no second try" {
  set_time_limit(120s)
  tab = start_teaching()
  end_day(tab)
  tab.click("Start the parade")
  tab.click("Not yet")
  expect not tab.is_visible("Finish")
  tab.click("Start the parade")
  tab.click("Start anyway")
  wait(1s)
  tab.click("Finish")
  expect tab.texts(css(".verdict p"))
    == ["0 of 200 passed every hoop in order.", "The next star takes 100."]
  expect tab.texts(css(".funnel b")) == ["0", "0", "0"]
  expect tab.is_visible(role(:img, "0 stars"))
  expect not tab.is_visible("Start the parade") and tab.is_disabled("Rehearse")
  tab.click("On to the Duet")
  expect tab.is_visible("Day 1 of 3") and tab.count(css(".switch")) == 4
}

test "the page warns of lessons that will fade, and a treat at their lamp saves them" {
  set_time_limit(3m)
  tab = start_teaching()
  tab.click(show_button("Gala"))
  teach(tab, 2)
  tab.click("Rose")
  teach(tab, 1)
  end_day(tab)
  expect teams(tab) == [
    "2 amber, strength 100", "2 will fade tonight",
    "1 rose, strength 100", "1 will fade tonight",
    "No fish knows mint",
  ]

  // The first sign that the rose fish has reached its lamp is that it begins to lose faith.
  tab.press("2")
  expect becomes_true(20s, () => not tab.is_visible("1 rose, strength 100"))
  tab.press("t")
  wait(3s)
  tab.press("2")
  end_day(tab)
  expect teams(tab)[0] == "2 amber, strength 65" and teams(tab)[2] == "1 rose, strength 100"

  tab.click("Roster")
  tab.type("Search by name or lamp", "amber")
  wait(1s)
  track = tab.bounding_boxes(css(".roster .track"))[0]
  bar = tab.bounding_boxes(css(".roster .track span"))[0]
  expect (bar.width / track.width).is_near(0.65, 0.01)
}

test "a double click ends only one day" {
  set_time_limit(120s)
  tab = start_teaching()
  tab.click(show_button("Gala"))
  tab.double_click("End the day")
  wait(2s)
  expect tab.is_visible("Day 2 of 4")
}
