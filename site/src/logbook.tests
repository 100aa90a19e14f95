import test_tabs { css, wait }
import ./helpers { end_day, open_page, show_button, start_teaching, teach, teams }

with test_tabs

test "a reload keeps the training, and doesn't give the day's places back" {
  set_time_limit(120s)
  tab = start_teaching()
  teach(tab, 2)
  tab.click("Net a shy fish")
  tab.reload()
  tab.click("Continue the Matinee, day 1")
  expect teams(tab) == ["2 amber, strength 100"] and tab.count(css(".vacant")) == 3
}

test "changing shows asks first if there's training to lose, and a rehearsal waits for the answer" {
  set_time_limit(120s)
  tab = start_teaching()
  tab.click(show_button("Duet"))
  end_day(tab)
  tab.click("Rehearse")
  tab.click(show_button("Gala"))
  wait(2s)
  tab.click("Cancel")
  expect tab.is_visible("Day 2 of 3") and tab.texts(css("#clock")) == ["50 s"]
  tab.click(show_button("Gala"))
  tab.click("Start afresh")
  expect tab.is_visible("Day 1 of 4") and not tab.is_visible("Finish")
  tab.reload()
  expect tab.is_visible("Start teaching")
}

test "a worse parade leaves the record standing, and a finished season can't be continued" {
  set_time_limit(120s)
  tab = open_page()
  tab.store(:local, "sardines.records", `{"best":[["matinee",165]]}`)
  tab.click("Start teaching")
  end_day(tab)
  tab.click("Start the parade")
  tab.click("Start anyway")
  wait(1s)
  tab.click("Finish")
  tab.reload()
  expect tab.attribute(show_button("Matinee"), "data-tip")
    == "3 hoops, 1 color, 2 days. Your best is 165."
  expect tab.attribute(show_button("Gala"), "data-tip") == "6 hoops, 3 colors, 4 days."
  expect tab.count(css(".playbill .earned")) == 2 and tab.is_visible("Start teaching")
}

test "a saved season that breaks the rules is ignored" {
  set_time_limit(120s)
  tab = open_page()
  broken = `{"bookmark":{"show":"gala","season":{"sardines":[{"boldness":5}],"last_day":4}}}`
  tab.store(:local, "sardines.progress", broken)
  tab.reload()
  expect tab.is_visible("Start teaching")
}
