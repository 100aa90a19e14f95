// A parade that's interrupted.
import random
import test_tabs { BrowserTab, TestColor, becomes_true, css, wait }
import ./helpers {
  amber, best_of, clock, color_in_tank, digits_by_hoops, edit_parade, end_day, end_parade,
  lit_lamps, offer, open_page, open_phone, saved_in, show_button, start_parade, start_teaching,
  teach,
}
import ./rules/swimmer { Swimmer }

with test_tabs

test "a parade that's reloaded goes on from where it stopped, however long it waits" {
  set_time_limit(5m)
  tab = start_teaching()
  teach(tab, 5)
  start_parade(tab)
  tab.press("t")
  expect becomes_true(10s, () => clock(tab) == 31)
  tab.press("space")
  expect becomes_true(4s, () => clock(tab) == 28)
  tab.reload()
  expect offer(tab) == ["Continue the Matinee parade"]
  wait(1m)
  tab.click("Continue the Matinee parade")
  expect clock(tab) is 28 | 29 and tab.is_visible("Treat (2 left)")
  expect tab.is_disabled("Start the parade") and lit_lamps(tab) == ["2"]
  tab.press("space")
  expect lit_lamps(tab) == ["3"]
}

test "a parade is kept from its first moment, and so is a treat" {
  set_time_limit(120s)
  tab = start_teaching()
  start_parade(tab)
  tab.reload()
  tab.click("Continue the Matinee parade")
  expect clock(tab) == 40 and lit_lamps(tab) == ["1"] and tab.texts(css("#total")) == ["0 of 200"]
  tab.press("t")
  tab.reload()
  tab.click("Continue the Matinee parade")
  expect tab.is_visible("Treat (2 left)")
}

test "a second tab takes a parade over, and once it has ended neither can continue it" {
  set_time_limit(3m)
  first = start_teaching()
  first.click(show_button("Duet"))
  start_parade(first)
  second = open_page()
  second.click("Continue the Duet parade")
  expect offer(first) == ["Continue the Duet parade"] and not first.is_visible("Finish")
  wait(1s)
  end_parade(second)
  expect second.texts(css(".verdict p b")) == ["0 of 200"] and offer(first) == ["Start teaching"]
  for tab in [first, second] {
    tab.reload()
    expect offer(tab) == ["Start teaching"]
    expect best_of(tab, "Duet") == 0
  }
}

test "the counts at the hoops are kept, and the fish that then pass the last make up the tally" {
  set_time_limit(3m)
  tab = start_teaching()
  start_parade(tab)
  edit_parade(tab, (edit moment) => moment.passed = List.filled(200, 2))
  tab.click("Continue the Matinee parade")
  wait(1s)
  tab.reload()
  tab.click("Continue the Matinee parade")
  expect digits_by_hoops(tab) == [3, 3, 0]

  // These fish are put just in front of the last hoop, so that 40 of them pass it twice.
  last = Show.matinee.hoops()[2]
  for count in [40, 150] {
    edit_parade(
      tab,
      (edit moment) => for id in 0..count {
        position = last.center - last.facing + last.facing.sideways() * (F64(id - 75) * 0.5)
        moment.swimmers[id] = Swimmer { position, heading: last.facing }
      },
    )

    tab.click("Continue the Matinee parade")
    wait(750ms)
  }

  end_parade(tab)
  expect tab.texts(css(".funnel b")) == ["200", "200", "150"] and best_of(tab, "Matinee") == 150
}

test "a parade that ends at the bell is recorded, and can't be continued" {
  set_time_limit(120s)
  tab = start_teaching()
  start_parade(tab)
  edit_parade(tab, (edit moment) => {
    moment.ticks_left = 20
    for id in 0..120 { moment.passed[id] = 3 }
  })

  tab.click("Continue the Matinee parade")
  wait(1s)
  expect tab.is_focused("The final tally")
  tab.reload()
  expect offer(tab) == ["Start teaching"] and best_of(tab, "Matinee") == 120
}

test "a tab that hasn't heard that its parade was taken over can't end it, or set a record" {
  set_time_limit(120s)
  tab = start_teaching()
  start_parade(tab)
  wait(1s)
  edit_parade(tab, (edit moment) => moment.ticks_left = 900, is_heard: false)
  end_parade(tab)
  expect offer(tab) == ["Continue the Matinee parade"] and best_of(tab, "Matinee") is none
}

test "a tab that hasn't heard the latest save goes on from that one" {
  set_time_limit(120s)
  tab = start_teaching()
  start_parade(tab)
  tab.reload()
  edit_parade(tab, (edit moment) => moment.ticks_left = 900, is_heard: false)
  tab.click("Continue the Matinee parade")
  expect clock(tab) == 30
}

test "a saved parade that breaks the rules is ignored, and its season gets no other" {
  set_time_limit(120s)
  tab = start_teaching()
  start_parade(tab)
  edit_parade(tab, (edit moment) => moment.ticks_left = 5000)
  tab.reload()
  tab.click("Start teaching")
  expect tab.is_visible("Day 1 of 2")
}

test "a new season asks first, during a parade or while one waits" {
  set_time_limit(120s)
  tab = start_teaching()
  start_parade(tab)
  if each(true, false) { tab.reload() }
  tab.click(show_button("Gala"))
  tab.click("Cancel")
  expect saved_in(tab)?.parade is not none
  wait(1s)
  tab.click(show_button("Gala"))
  tab.click("Start afresh")
  expect tab.is_visible("Day 1 of 4") and saved_in(tab) is none
}

test "nothing moves while a parade waits, and on a phone it goes on with the tank in view" {
  set_time_limit(120s)
  tab = start_teaching()
  start_parade(tab)
  tab.resize(390, 600)
  tab.reload()
  wait(250ms)
  (picture, saved) = (water(tab), saved_in(tab))
  wait(2s)
  expect water(tab) == picture and saved_in(tab) == saved and clock(tab) == 40
  tab.click("Continue the Matinee parade")
  wait(1s)
  expect water(tab) != picture and tab.is_focused("Next lamp")
  box = tab.bounding_box(css("#main-tank"))
  expect box.y >= 0.0 and box.y + box.height <= 600.0
}

test "the opening screen shows the parade that's waiting, with its lamps, clock and counts" {
  set_time_limit(120s)
  tab = start_teaching()
  start_parade(tab)
  edit_parade(tab, (edit moment) => {
    moment.ticks_left = 900
    moment.passed = List.filled_by(200, id => if id < 7 { 3 } else if id < 40 { 2 } else { 1 })
    for i, edit lamp in moment.lamps { lamp.is_lit = i == 1 }
  })

  if each(false, true) { tab.reload() }
  expect digits_by_hoops(tab) == [3, 2, 1]
  expect tab.texts(css(".scoreboard > div")) == ["Time 30 s", "Parade 7 of 200"]
  expect color_in_tank(tab, 1050.0, 290.0) == amber
  expect color_in_tank(tab, 550.0, 190.0).r < 40
  expect not tab.has_text(css(".welcome"), "ten colored fish")
  tab.store(:local, "sardines.progress", none)
  expect tab.has_text(css(".welcome"), "ten colored fish") and clock(tab) == 50
}

// Some points across the line-up.
fn water(tab: BrowserTab) -> List<TestColor> {
  List.filled_by(10, i => color_in_tank(tab, 100.0 + 10.0 * F64(i), 400.0))
}

test "a season that was saved before parades were still opens, and a rehearsal isn't continued" {
  set_time_limit(120s)
  tab = open_page()
  leader = `{"boldness":79,"lesson":{"hue":"amber","strength":100},"was_rewarded":false}`
  school = leader + `,{"boldness":60,"was_rewarded":false}`.repeat(199)
  tab.store(
    :local,
    "sardines.progress",
    `{"bookmark":{"show":"matinee","season":{"sardines":[`
      + school
      + `],"last_day":2,"day":2,"pupils":[],"treats":3},`
      + `"lamp_places":[{"x":560,"y":190},{"x":1060,"y":290},{"x":640,"y":560}]}}`,
  )
  tab.reload()
  tab.click("Continue the Matinee, day 2")
  tab.click("Rehearse")
  wait(1s)
  tab.reload()
  tab.click("Continue the Matinee, day 2")
  expect not tab.is_visible("Finish") and tab.count(css("#clock")) == 0
  tab.click("Start the parade")
  expect clock(tab) == 40
}

// What the keeper has done in a parade, which no interruption may undo.
fn handiwork(tab: BrowserTab) -> List<Text> {
  lit_lamps(tab) + tab.texts(css(".switchboard button", showing: "Treat"))
}

test "however it's interrupted, a parade has one try, in one tab, and loses a second at most" {
  set_time_limit(10m)
  var rng = random.new(each(1, 2))
  var tabs = [start_teaching(), open_page()], front = 0
  start_parade(tabs[front])
  var least_seen = 40
  for _ in 0..12 {
    // The keeper's last key comes before the wait or after it, and either may be left out.
    for _ in 0..rng.below(4) {
      if rng.below(2) == 0 {
        wait(250ms * rng.below(8))
      } else {
        tabs[front].press(["t", "space", "1", "2", "3"][rng.below(5)])
      }
    }

    (seconds, done) = (clock(tabs[front]), handiwork(tabs[front]))
    least_seen = min(least_seen, seconds)
    match rng.below(3) {
      0 => tabs[front].reload()
      1 => {
        tabs[front].close()
        tabs[front] = open_page()
      }
      else => front = 1 - front
    }

    tabs[front].click(css(".welcome button"))
    expect tabs[front].is_visible("Finish") and tabs[front].is_disabled("Start the parade")
    expect seconds <= clock(tabs[front]) <= least_seen + 1 and handiwork(tabs[front]) == done
    expect offer(tabs[1 - front]) == ["Continue the Matinee parade"]
  }

  expect least_seen < 38
  wait(1s)
  end_parade(tabs[front])
  for tab in tabs {
    tab.reload()
    expect offer(tab) == ["Start teaching"]
  }
}

test "Finish asks before it ends the parade, and the fish wait for the answer" {
  set_time_limit(3m)
  tab = open_phone(390, 844)
  tab.tap("Start teaching")
  teach(tab, 5)
  end_day(tab)
  tab.tap("Start the parade")
  wait(700ms)
  tab.tap("Finish")
  expect tab.is_visible("Finish the parade with 0 of 200 home?")
  wait(5s)
  expect clock(tab) == 40
  tab.tap("Keep going")
  wait(2s)
  expect clock(tab) == 38
  tab.tap("Finish")
  tab.reload()
  tab.tap("Continue the Matinee parade")
  wait(1s)
  tab.tap("Finish")
  tab.tap("End the parade")
  expect tab.texts(css(".verdict p b")) == ["0 of 200"] and best_of(tab, "Matinee") == 0
}

test "Finish counts only the fish that are home, and stops asking if another tab takes over" {
  set_time_limit(120s)
  tab = start_teaching()
  start_parade(tab)
  edit_parade(tab, (edit moment) => moment.passed =
    List.filled_by(200, id => if id < 7 { 3 } else { 2 }))
  tab.click("Continue the Matinee parade")
  tab.press_in("Finish", "enter")
  expect tab.is_visible("Finish the parade with 7 of 200 home?")
  second = open_page()
  second.click("Continue the Matinee parade")
  expect tab.count(css("dialog")) == 0 and tab.is_focused("Continue the Matinee parade")
  expect second.is_visible("Finish") and best_of(second, "Matinee") is none
}
