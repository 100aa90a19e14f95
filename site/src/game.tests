// A parade that's interrupted.
import test_tabs { BrowserTab, becomes_true, css, wait }
import ./helpers { lit_lamps, open_page, show_button, start_parade, start_teaching, teach }

with test_tabs

fn clock(tab: BrowserTab) -> Int {
  tab.texts(css("#clock"))[0].cut(' ').0.to_int() else panic("the clock shows seconds")
}

fn offer(tab: BrowserTab) -> List<Text> { tab.texts(css(".welcome button")) }

test "a parade that's reloaded goes on from where it stopped, however long it waits" {
  set_time_limit(5m)
  tab = start_teaching()
  teach(tab, 5)
  start_parade(tab)
  tab.press("t")
  expect becomes_true(10s, () => clock(tab) == 31)
  tab.press("space")
  expect becomes_true(4s, () => clock(tab) == 28)
  tab.reload()
  expect offer(tab) == ["Continue the Matinee parade"]
  wait(1m)
  tab.click("Continue the Matinee parade")
  expect clock(tab) is 28 | 29 and tab.is_visible("Treat (2 left)")
  expect tab.is_disabled("Start the parade") and lit_lamps(tab) == ["2"]
  tab.press("space")
  expect lit_lamps(tab) == ["3"]
}

test "a parade is kept from its first moment, and so is a treat" {
  set_time_limit(120s)
  tab = start_teaching()
  start_parade(tab)
  tab.reload()
  tab.click("Continue the Matinee parade")
  expect clock(tab) == 40 and lit_lamps(tab) == ["1"] and tab.texts(css("#total")) == ["0 of 200"]
  tab.press("t")
  tab.reload()
  tab.click("Continue the Matinee parade")
  expect tab.is_visible("Treat (2 left)")
}

test "a second tab takes a parade over, and once it has ended neither can continue it" {
  set_time_limit(3m)
  first = start_teaching()
  first.click(show_button("Duet"))
  start_parade(first)
  second = open_page()
  second.click("Continue the Duet parade")
  expect offer(first) == ["Continue the Duet parade"] and not first.is_visible("Finish")
  wait(1s)
  second.click("Finish")
  expect second.texts(css(".verdict p b")) == ["0 of 200"] and offer(first) == ["Start teaching"]
  for tab in [first, second] {
    tab.reload()
    expect offer(tab) == ["Start teaching"]
    expect tab.attribute(show_button("Duet"), "data-tip")?.ends_with("Your best is 0.") == true
  }
}
