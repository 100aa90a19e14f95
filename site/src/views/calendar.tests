import test_tabs { css, role, wait }
import ../helpers { end_day, start_teaching, teach, teams }

with test_tabs

test "a new day brings five free places and three treats" {
  set_time_limit(120s)
  tab = start_teaching()
  expect teams(tab) == ["No fish knows amber"]
  teach(tab, 2)
  tab.click("Net a shy fish")
  tab.press("3")
  tab.press("t")
  end_day(tab)
  expect tab.is_visible("Day 2 of 2") and teams(tab) == ["2 amber, strength 100"]
  expect tab.count(css(".vacant")) == 5 and tab.is_visible("Treat (3 left)")
}

test "the day can't be ended in the middle of a rehearsal" {
  tab = start_teaching()
  tab.click("Rehearse")
  expect tab.is_disabled("End the day")
}

test "a parade with no leaders asks first, and then there's no second try" {
  set_time_limit(120s)
  tab = start_teaching()
  end_day(tab)
  tab.click("Start the parade")
  tab.click("Not yet")
  expect not tab.is_visible("Finish")
  tab.click("Start the parade")
  tab.click("Start anyway")
  wait(1s)
  tab.click("Finish")
  expect tab.texts(css(".verdict p"))
    == ["0 of 200 passed every hoop in order.", "The next star takes 100."]
  expect tab.is_visible(role(:img, "0 stars"))
  expect not tab.is_visible("Start the parade") and tab.is_disabled("Rehearse")
  tab.click("On to the Duet")
  expect tab.is_visible("Day 1 of 3") and tab.count(css(".switch")) == 4
}
