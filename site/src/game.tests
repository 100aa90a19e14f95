// A parade that's interrupted.
import random
import test_tabs { BrowserTab, becomes_true, css, wait }
import ./helpers { lit_lamps, open_page, show_button, start_parade, start_teaching, teach }

with test_tabs

fn clock(tab: BrowserTab) -> Int {
  tab.texts(css("#clock"))[0].cut(' ').0.to_int() else panic("the clock shows seconds")
}

fn offer(tab: BrowserTab) -> List<Text> { tab.texts(css(".welcome button")) }

test "a parade that's reloaded goes on from where it stopped, however long it waits" {
  set_time_limit(5m)
  tab = start_teaching()
  teach(tab, 5)
  start_parade(tab)
  tab.press("t")
  expect becomes_true(10s, () => clock(tab) == 31)
  tab.press("space")
  expect becomes_true(4s, () => clock(tab) == 28)
  tab.reload()
  expect offer(tab) == ["Continue the Matinee parade"]
  wait(1m)
  tab.click("Continue the Matinee parade")
  expect clock(tab) is 28 | 29 and tab.is_visible("Treat (2 left)")
  expect tab.is_disabled("Start the parade") and lit_lamps(tab) == ["2"]
  tab.press("space")
  expect lit_lamps(tab) == ["3"]
}

test "a parade is kept from its first moment, and so is a treat" {
  set_time_limit(120s)
  tab = start_teaching()
  start_parade(tab)
  tab.reload()
  tab.click("Continue the Matinee parade")
  expect clock(tab) == 40 and lit_lamps(tab) == ["1"] and tab.texts(css("#total")) == ["0 of 200"]
  tab.press("t")
  tab.reload()
  tab.click("Continue the Matinee parade")
  expect tab.is_visible("Treat (2 left)")
}

test "a second tab takes a parade over, and once it has ended neither can continue it" {
  set_time_limit(3m)
  first = start_teaching()
  first.click(show_button("Duet"))
  start_parade(first)
  second = open_page()
  second.click("Continue the Duet parade")
  expect offer(first) == ["Continue the Duet parade"] and not first.is_visible("Finish")
  wait(1s)
  second.click("Finish")
  expect second.texts(css(".verdict p b")) == ["0 of 200"] and offer(first) == ["Start teaching"]
  for tab in [first, second] {
    tab.reload()
    expect offer(tab) == ["Start teaching"]
    expect tab.attribute(show_button("Duet"), "data-tip")?.ends_with("Your best is 0.") == true
  }
}

// What the keeper has done in a parade, which no interruption may undo.
fn handiwork(tab: BrowserTab) -> List<Text> {
  lit_lamps(tab) + tab.texts(css(".switchboard button", showing: "Treat"))
}

test "however it's interrupted, a parade has one try, in one tab, and loses a second at most" {
  set_time_limit(10m)
  var rng = random.new(each(1, 2))
  var tabs = [start_teaching(), open_page()], front = 0
  start_parade(tabs[front])
  var least_seen = 40
  for _ in 0..12 {
    // The keeper's last key comes before the wait or after it, and either may be left out.
    for _ in 0..rng.below(4) {
      if rng.below(2) == 0 {
        wait(250ms * rng.below(8))
      } else {
        tabs[front].press(["t", "space", "1", "2", "3"][rng.below(5)])
      }
    }

    (seconds, done) = (clock(tabs[front]), handiwork(tabs[front]))
    least_seen = min(least_seen, seconds)
    match rng.below(3) {
      0 => tabs[front].reload()
      1 => {
        tabs[front].close()
        tabs[front] = open_page()
      }
      else => front = 1 - front
    }

    tabs[front].click(css(".welcome button"))
    expect tabs[front].is_visible("Finish") and tabs[front].is_disabled("Start the parade")
    expect seconds <= clock(tabs[front]) <= least_seen + 1 and handiwork(tabs[front]) == done
    expect offer(tabs[1 - front]) == ["Continue the Matinee parade"]
  }

  expect least_seen < 38
  wait(1s)
  tabs[front].click("Finish")
  for tab in tabs {
    tab.reload()
    expect offer(tab) == ["Start teaching"]
  }
}
