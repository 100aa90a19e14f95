// Questions that are left open while another tab saves.
import json
import test_tabs { BrowserTab, css, wait }
import ./helpers {
  editing_dash, end_day, entry, is_designing, listed, open_list, open_page, save_as, saved_in,
  shelve, show_button, start_editing, start_teaching, store_season, teach,
}
import ./logbook { Bookmark }
import ./rules/aquarium { new_season }
import ./rules/course { dash, longest }

with test_tabs

const yes = ".confirm-buttons .danger"

fn is_asking(tab: BrowserTab) -> Bool { tab.count(css(yes)) == 1 }

// A first yes, even by a double click, must destroy nothing under `key`, and bring up `question`. A
// no to that keeps the keyboard's place, and a yes to it goes ahead.
fn expect_second_question(tab: BrowserTab, key: Str, question: Str, is_sure: Bool) {
  saved = tab.stored(:local, key)
  tab.double_click(css(yes))
  expect tab.stored(:local, key) == saved
  expect tab.is_visible(question) and tab.is_focused("Cancel")
  wait(1s)
  tab.press_in(if is_sure { css(yes) } else { "Cancel" }, "enter")
  expect not is_asking(tab) and tab.count(css("body :focus")) == 1
  expect (tab.stored(:local, key) != saved) == is_sure
}

test "a save heeds what another tab has done, even if it hasn't heard of it" {
  set_time_limit(120s)
  tab = editing_dash()
  tab.click("Move it up")
  shelve(tab, [entry("Dash", dash(), best: 120)], is_heard: false)
  tab.click("Save")
  expect tab.is_visible("Clear this show's best of 120?")

  // Dash is deleted, and another design is added, while the page asks.
  other = json.encode(entry("Other", dash(), best: 99))
  tab.store(:local, "sardines.designs", "\{\"entries\":\{\"7\":{other}}}", is_heard: false)
  tab.click("Save and clear it")
  expect listed(tab) == [
    "Other",
    "2 hoops, 2 colors, 1 day. Your best is 99.",
    "Dash",
    "2 hoops, 2 colors, 1 day. No best yet.",
  ]
}

test "clearing a best, or deleting, asks again if another tab has changed what would be lost" {
  set_time_limit(3m)
  tab = editing_dash(best: 0)
  tab.click("Add a lamp")
  tab.click("Save")
  expect tab.is_visible("Clear this show's best of 0?")
  shelve(tab, [entry("Dash", dash(), best: 200)])
  tab.click("Save and clear it")
  expect tab.is_visible("Clear this show's best of 200?")
  tab.click("Cancel")
  expect listed(tab) == ["Dash", "2 hoops, 2 colors, 1 day. Your best is 200."]
  expect is_designing(tab) and tab.count(css(".switch")) == 3
  open_list(tab)
  tab.click("Delete Dash")
  second = open_page()
  start_editing(second, "Dash")
  save_as(second, "Sprint")
  tab.click("Delete")
  expect tab.is_visible("Delete Sprint?") and listed(second)[0] == "Sprint"
}

type DesignChange = renamed | new_best | same_best_on_new_course | best_cleared | deleted | another

test "a yes to Delete, or to clearing a best, only destroys the design as it was when asked" {
  set_time_limit(10m)
  (is_deleting, change) = (each(true, false), each(DesignChange.all))
  tab = open_page()
  for (is_heard, is_sure) in [(true, false), (false, true)] {
    shelve(tab, [entry("Dash", dash(), best: 10)])
    tab.reload()
    open_list(tab)
    if not is_deleting {
      tab.click("Edit Dash")
      tab.click("Add a lamp")
    }

    tab.press_in(if is_deleting { "Delete Dash" } else { "Save" }, "enter")
    entries: List<Entry> = match change {
      :renamed => [entry("Sprint", dash(), best: 10)]
      :new_best => [entry("Dash", dash(), best: 200)]
      :same_best_on_new_course => [entry("Dash", longest(), best: 10)]
      :best_cleared => [entry("Dash", longest())]
      :deleted => []
      :another => [entry("Dash", dash(), best: 10), entry("Other", dash(), best: 99)]
    }

    shelve(tab, entries, is_heard: is_heard)
    if change is :deleted | :another or (change == :best_cleared and not is_deleting) {
      tab.click(css(yes))
      expect not is_asking(tab)
      expect tab.count(css(".designs h3", text: "Dash")) == if is_deleting { 0 } else { 1 }
      expect tab.is_visible("Other") == (change == :another)
      continue
    }

    now = entries[0]
    question = if is_deleting {
      "Delete {now.title}?"
    } else {
      "Clear this show's best of {now.best else panic("it has one")}?"
    }

    expect_second_question(tab, "sardines.designs", question, is_sure)
    if not is_sure {
      expect tab.is_focused(if is_deleting { "Delete {now.title}" } else { "Save" })
    }
  }
}

test "Start afresh asks again, if another tab has begun a season that the question didn't name" {
  set_time_limit(3m)
  first = start_teaching()
  teach(first, 1)
  first.click(show_button("Duet"))
  second = open_page()
  second.click(show_button("Gala"))
  second.click("Start afresh")
  teach(second, 2)
  end_day(second)
  first.click("Start afresh")
  expect first.is_visible("Your training for the Gala will be lost.")
  if each(true, false) {
    first.click("Cancel")
    expect first.is_focused(show_button("Duet"))
    first.reload()
    expect first.is_visible("Continue the Gala, day 2")
  } else {
    wait(1s)
    first.click("Start afresh")
    expect first.is_visible("Day 1 of 3") and second.is_visible("Start teaching")
  }
}

type SeasonChange = another_show | another_school | played_on | ended

// How this tab stands when the other one saves.
type Hearing = heard | frozen | out_of_room

fn in_the_gala(hearing: Hearing) -> BrowserTab {
  tab = start_teaching()
  tab.click(show_button("Gala"))
  end_day(tab)
  if hearing == :out_of_room {
    tab.set_storage_full(true)
    tab.click("Net a shy fish")
    tab.set_storage_full(false)
  }

  tab
}

test "a yes to Start afresh only destroys the season as it was when asked" {
  set_time_limit(10m)
  (change, hearing) = (each(SeasonChange.all), each(Hearing.all))
  tab = in_the_gala(hearing)
  tab.press_in(show_button("Duet"), "enter")
  var later = saved_in(tab) else panic("a night is saved")
  if change == :another_show { later.show = :matinee }
  if change != :played_on { later.season = new_season(later.show, 7) }
  later.season.sleep()
  store_season(tab, if change == :ended { none } else { later }, is_heard: hearing != :frozen)
  if change == :ended {
    tab.click(css(yes))
  } else {
    question = "Your training for the {later.show.title()} will be lost."
    expect_second_question(tab, "sardines.progress", question, true)
  }

  expect not is_asking(tab) and tab.is_visible("Day 1 of 3")
}

test "a question names what's stored, even if this tab hasn't heard of it" {
  set_time_limit(3m)
  hearing = each(Hearing.frozen, Hearing.out_of_room)
  tab = start_teaching()
  shelve(tab, [entry("Dash", dash())])
  if hearing == :out_of_room {
    tab.set_storage_full(true)
    end_day(tab)
    tab.set_storage_full(false)
  }

  store_season(
    tab,
    Bookmark { show: :gala, season: new_season(:gala, 7) },
    is_heard: hearing != :frozen,
  )
  tab.click(show_button("Duet"))
  expect tab.is_visible("Your training for the Gala will be lost.")
  tab.click("Cancel")
  open_list(tab)
  shelve(tab, [entry("Sprint", dash())], is_heard: false)
  tab.click("Delete Dash")
  expect tab.is_visible("Delete Sprint?")
}

test "the keyboard keeps a place when the button that asked has gone by the time of the answer" {
  set_time_limit(5m)
  (button, is_sure) = (each("Play Dash", "Delete Dash"), each(true, false))
  tab = in_the_gala(:heard)
  shelve(tab, [entry("Dash", dash())])
  open_list(tab)
  tab.press_in(button, "enter")
  shelve(tab, [entry("Sprint", dash())])
  store_season(tab, Bookmark { show: :duet, season: new_season(:duet, 7) })
  expect tab.is_focused("Cancel") and tab.count(css(".designs")) == 0
  tab.press_in(css(yes), "enter")
  expect tab.is_focused("Cancel")
    and tab.is_visible("Another tab has changed that since you were asked.")
  tab.press_in(if is_sure { css(yes) } else { "Cancel" }, "enter")
  expect not is_asking(tab) and tab.is_focused(css("#panel-start"))
}
