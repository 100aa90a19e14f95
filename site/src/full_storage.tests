// What happens when the browser has no room for a save.
import test_tabs { css, wait }
import ./helpers {
  amber, best_of, clock, discard, end_day, end_parade, entry, hold_short_parade, is_designing,
  listed, offer, open_page, play, save_as, shelve, show_button, start_editing, start_parade,
  start_teaching, teach, teams, tooltip_of,
}
import ./rules/course { dash, longest }

with test_tabs

const no_room = "Your changes couldn't be saved on this device."

test "a season goes on when it can't be saved, and still isn't given up without asking" {
  set_time_limit(3m)
  tab = start_teaching()
  tab.click(show_button("Gala"))
  tab.set_storage_full(true)
  teach(tab, 2)
  end_day(tab)
  expect tab.is_visible("Day 2 of 4") and teams(tab)[0] == "2 amber, strength 100"
  tab.click(show_button("Duet"))
  expect tab.is_visible("Your training for the Gala will be lost.")
}

test "training that couldn't be saved goes in the next save, and is lost by a reload before that" {
  set_time_limit(3m)
  tab = start_teaching()
  end_day(tab)
  tab.set_storage_full(true)
  teach(tab, 2)
  tab.set_storage_full(false)
  tab.click("Net a shy fish")
  tab.reload()
  tab.click("Continue the Matinee, day 2")
  expect teams(tab) == ["2 amber, strength 100"] and tab.count(css(".vacant")) == 3
  tab.set_storage_full(true)
  teach(tab, 1)
  expect teams(tab) == ["3 amber, strength 100"]
  tab.reload()
  tab.click("Continue the Matinee, day 2")
  expect teams(tab) == ["2 amber, strength 100"]
}

test "a built-in show's best that can't be saved lasts until a reload" {
  set_time_limit(120s)
  tab = open_page()
  tab.set_storage_full(true)
  tab.click("Start teaching")
  hold_short_parade(tab)
  expect tab.is_visible(no_room) and tab.is_visible("The final tally")
  expect tab.count(css(".verdict .warning")) == 0 and best_of(tab, "Matinee") == 0
  tab.reload()
  expect tooltip_of(tab, "Matinee") == "3 hoops, 1 color, 2 days."
}

test "a parade that can't be saved goes on, and a reload doesn't start it again" {
  set_time_limit(120s)
  tab = start_teaching()
  end_day(tab)
  tab.set_storage_full(true)
  start_parade(tab)
  wait(2s)
  expect clock(tab) is 38 | 39
  tab.click(show_button("Gala"))
  tab.click("Cancel")
  tab.reload()
  expect offer(tab) == ["Start teaching"]
}

test "a parade whose end can't be saved can't be continued either" {
  set_time_limit(120s)
  tab = start_teaching()
  start_parade(tab)
  wait(1s)
  tab.set_storage_full(true)
  end_parade(tab)
  expect tab.is_visible("The final tally")
  tab.reload()
  expect offer(tab) == ["Start teaching"]
}

test "a design that the browser has no room for stays in the designer, for another try" {
  set_time_limit(120s)
  tab = open_page()
  tab.click("Design a show")
  tab.set_storage_full(true)
  save_as(tab, "Encore")
  expect is_designing(tab)
  tab.set_storage_full(false)
  tab.click("Save")
  tab.reload()
  expect listed(tab) == ["Encore", "3 hoops, 1 color, 2 days. No best yet."]
}

test "an edit that fails to save and is left changes nothing, and its show's season is recorded" {
  set_time_limit(3m)
  tab = open_page()
  shelve(tab, [entry("Old", longest()), entry("Dash", dash(), best: 150)])
  play(tab, "Dash")
  teach(tab, 1)
  tab.set_storage_full(true)
  start_editing(tab, "Dash")
  for button in ["Add a lamp", "Save", "Save and clear it"] { tab.click(button) }
  expect tab.is_visible(no_room)
  discard(tab)
  expect listed(tab)[2..] == ["Dash", "2 hoops, 2 colors, 1 day. Your best is 150."]
  tab.set_storage_full(false)
  hold_short_parade(tab)
  expect tab.is_visible("The final tally") and tab.count(css(".verdict .warning")) == 0
  for button in ["Your shows", "Delete Old", "Delete"] { tab.click(button) }
  tab.reload()
  expect listed(tab) == ["Dash", "2 hoops, 2 colors, 1 day. Your best is 150."]
}

test "a new design that fails to save and is left isn't listed, and its title stays free" {
  set_time_limit(120s)
  tab = open_page()
  tab.click("Design a show")
  tab.set_storage_full(true)
  save_as(tab, "Encore")
  expect tab.is_visible(no_room) and tab.is_visible("A new show")
  discard(tab)
  expect listed(tab).is_empty()
  tab.set_storage_full(false)
  tab.click("Design a show")
  save_as(tab, "Encore")
  expect listed(tab) == ["Encore", "3 hoops, 1 color, 2 days. No best yet."]
}

type Change = add | rename | reshape | delete | record

test "whatever change fails for want of room, Your shows has what's saved, then and afterwards" {
  set_time_limit(10m)
  change = each(Change.all)
  tab = open_page()
  shelve(tab, [entry("Old", longest()), entry("Dash", dash())])
  (before, saved) = (listed(tab), tab.stored(:local, "sardines.designs"))
  tab.set_storage_full(true)
  match change {
    :add => tab.click("Design a show")
    :rename | :reshape => start_editing(tab, "Dash")
    :delete => for button in ["Your shows", "Delete Dash", "Delete"] { tab.click(button) }
    :record => {
      play(tab, "Dash")
      hold_short_parade(tab)
      expect tab.is_visible("This tally wasn't recorded, because the browser has no room for it.")
    }
  }

  if is_designing(tab) {
    if change == :reshape { tab.click("Add a lamp") }
    save_as(tab, if change == :reshape { "Dash" } else { "Sprint" })
    discard(tab)
  }

  expect tab.is_visible(no_room) and tab.stored(:local, "sardines.designs") == saved
  expect listed(tab) == before

  // The next save, by this tab or another, makes its own change and no other.
  tab.set_storage_full(false)
  saver = if each(true, false) { tab } else { open_page() }
  start_editing(saver, "Old")
  save_as(saver, "New")
  expect listed(tab) == ["New"] + before[1..]
  tab.reload()
  expect listed(tab) == ["New"] + before[1..]
}
