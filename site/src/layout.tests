// The largest designs, and how they fit the page.
import test_tabs { BrowserTab, css, wait }
import ./helpers {
  copy_show, entry, listed, lit_lamps, open_list, open_page, play, save_as, shelve, start_editing,
  start_parade,
}
import ./rules/course { dash, longest }
import ./rules/show { Title }

with test_tabs

const widest_title: Title = "WWWWWWWWWWWWWWWWWWWW"

test "a thirteenth design is refused, but any of the twelve can be edited, up to eight lamps" {
  set_time_limit(3m)
  tab = open_page()
  shelve(
    tab,
    List.filled_by(11, i => entry(Title("Show {i}"), if i == 4 { longest() } else { dash() })),
  )
  tab.click("Design a show")
  copy_show(tab, "Show 4")
  expect tab.is_disabled("Add a lamp") and tab.is_visible("8 is the most.")
  save_as(tab, widest_title)
  expect tab.texts(css(".designs li:focus h3")) == [Text(widest_title)]
  expect tab.bounding_box("Play {widest_title}").y < 800.0
  expect listed(tab)[22..] == [Text(widest_title), "8 hoops, 3 colors, 1 day. No best yet."]
  tab.click("Design a show")
  save_as(tab, "Thirteen")
  expect tab.is_visible("This browser keeps up to 12 designs. Delete one from Your shows first.")
  start_editing(tab, "Show 10")
  tab.click("Leave without saving")
  save_as(tab, "Ten")
  expect listed(tab).size == 24 and listed(tab)[20] == "Ten"
}

fn expect_no_sideways_scroll(tab: BrowserTab) {
  expect not tab.overflows_horizontally(css("html, header, dialog, .panel, .welcome button"))
}

test "twelve designs, the widest title and eight lamps fit a phone and a short window" {
  set_time_limit(5m)
  (width, height) = each((390, 800), (1366, 650))
  tab = open_page()
  tab.resize(width, height)
  shelve(
    tab,
    [entry(widest_title, longest(), best: 190)]
      + List.filled_by(11, i => entry(Title("Show {i}"), dash())),
  )
  open_list(tab)
  expect_no_sideways_scroll(tab)
  tab.click("Delete {widest_title}")
  expect_no_sideways_scroll(tab)
  tab.click("Cancel")
  start_editing(tab, widest_title)
  expect_no_sideways_scroll(tab)
  tab.click("Copy a show")
  expect_no_sideways_scroll(tab)
  tab.press("escape")
  play(tab, widest_title)
  tab.click("Rehearse")
  wait(1s)
  expect_no_sideways_scroll(tab)
  boxes = tab.bounding_boxes(css("#main-tank, #clock, .switch, #next-lamp, #run"))
  expect boxes.size == 12
  for box in boxes {
    expect box.x >= 0.0 and box.x + box.width <= F64(width)
    expect box.y >= 0.0 and box.y + box.height <= F64(height)
  }

  tab.press("8")
  expect lit_lamps(tab) == ["1", "8"]
  tab.click("Finish")
  start_parade(tab)
  tab.reload()
  expect tab.is_visible("Continue the {widest_title} parade")
  expect_no_sideways_scroll(tab)
}
