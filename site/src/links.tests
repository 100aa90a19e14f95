// Links to designs.
import test_tabs { css, open_tab, wait }
import ./helpers {
  discard, end_day, entry, is_designing, listed, open_list, open_page, place, play, save_as, shelve,
  show_button, start_parade, start_teaching,
}
import ./rules/course { dash }
import ./rules/show { Title }

with test_tabs

// The path and query of a design's link.
fn link_to(title: Title) -> Text {
  tab = open_tab("/", browser: "sender")
  shelve(tab, [entry(title, dash(), best: 177)])
  open_list(tab)
  address = tab.value("Link to {title}")
  tab.click("Copy the link to {title}")
  expect tab.copied() == address and address.starts_with("http") and not address.contains("177")
  tab.close()
  "/?{address.cut_text("/?").1 else panic("a link has a query")}"
}

test "a link puts its design in another browser's designer, unsaved, and leaves the season alone" {
  set_time_limit(3m)
  title: Title = "<b>Café</b> & 50% #1"
  address = link_to(title)
  tab = start_teaching()
  tab.click(show_button("Gala"))
  end_day(tab)
  saved = tab.stored(:local, "sardines.progress")
  tab.visit(address)
  expect tab.value("Title") == title and tab.value("Days") == "1" and tab.value("Seconds") == "20"
  expect place(tab) == "Lamp 1 is at (450, 400)" and tab.count(css("body :focus")) == 1
  tab.click("Lamp 2, rose")
  expect place(tab) == "Lamp 2 is at (750, 400)" and tab.count(css(".switch")) == 2
  discard(tab)
  expect listed(tab).is_empty() and tab.is_visible("Continue the Gala, day 2")
  tab.reload()
  expect not is_designing(tab) and tab.stored(:local, "sardines.progress") == saved
  tab.visit(address)
  tab.click("Save")
  expect listed(tab) == [Text(title), "2 hoops, 2 colors, 1 day. No best yet."]
}

test "a link that can't be read, or isn't sound, gets a message and the opening screen" {
  set_time_limit(120s)
  address = link_to("Dash")
  tab = open_page()
  for bad in [address.replace("750", "740"), address.first_bytes(70), "/?show=", "/?show=%E9%"] {
    tab.visit(bad)
    expect tab.is_visible("That link can't be read, or its course isn't sound.")
    expect not is_designing(tab) and tab.is_visible("Start teaching")
  }
}

test "a link that's opened in a parade gives it no second try, and replaces no design" {
  set_time_limit(3m)
  address = link_to("Dash")
  tab = open_page()
  shelve(tab, [entry("Dash", dash(), best: 150)])
  play(tab, "Dash")
  start_parade(tab)
  wait(3s)
  tab.press("t")
  tab.visit(address)
  tab.click("Save")
  expect tab.is_visible("There's already a show called Dash.")
  save_as(tab, "Dart")
  expect listed(tab)[1].ends_with("Your best is 150.")
  tab.click("Continue the Dash parade")
  expect tab.texts(css("#clock"))[0] is "17 s" | "18 s"
  expect tab.is_visible("Treat (2 left)") and tab.is_disabled("Start the parade")
}
