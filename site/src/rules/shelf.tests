import ./course { dash, longest }

fn Shelf.add(edit self, title: Str) { @save(title, title, dash(), none) }
fn titles(shelf: Shelf) -> List<Text> { shelf.designs().map(design => Text(design.title)) }
fn slower() -> Course { Course { ..dash(), seconds: 25 } }

fn dash_with_150() -> Shelf {
  var shelf = Shelf()
  shelf.add("Dash")
  shelf.record(shelf.designs()[0], 150)
  shelf
}

test "a title has 1 to 20 characters once trimmed, and is no other show's in any case" {
  var shelf = Shelf()
  for title in ["\u{a0}Encore ", "Café", "x".repeat(20), "e\u{301}".repeat(20)] { shelf.add(title) }
  expect titles(shelf)[0] == "Encore"
  expect shelf.add(" gala ") fails Refusal.title_taken("Gala")
  expect shelf.add("ENCORE") fails Refusal.title_taken("Encore")
  expect shelf.add("CAFE\u{301}") fails Refusal.title_taken("Café")
  expect shelf.add(" \t") fails Refusal.blank_title
  expect shelf.add("x".repeat(21)) fails Refusal.long_title
  shelf.save("Café", "CAFÉ", dash(), none)
  expect titles(shelf).size == 4 and titles(shelf)[1] == "CAFÉ"
}

test "a thirteenth design is refused, until one of the twelve is deleted" {
  var shelf = Shelf()
  for n in 1..=12 { shelf.add("{n}") }
  expect shelf.add("13") fails Refusal.full
  shelf.save("5", "Five", longest(), none)
  shelf.delete("2", shelf.entries["2"])
  shelf.add("13")
  expect titles(shelf).join(" ") == "1 3 4 Five 6 7 8 9 10 11 12 13"
}

test "a new title keeps the best, and a new course clears it for good, but only with leave" {
  var shelf = dash_with_150()
  shelf.save("Dash", "Sprint", dash(), none)
  expect shelf.save("Dash", "Sprint", slower(), none) fails Refusal.would_clear(Entry {
    best: some(150),
    ..,
  })

  expect shelf.entries["Dash"].best == 150
  shelf.save("Dash", "Sprint", slower(), shelf.entries["Dash"])
  shelf.save("Dash", "Sprint", dash(), none)
  expect shelf.entries["Dash"].best is none
}

test "a best is only at stake in a save that changes its course, and would otherwise go ahead" {
  shelf = dash_with_150()
  expect shelf.would_clear("Dash", "Sprint", slower()) == shelf.entries["Dash"]
  expect shelf.would_clear("Dash", "Sprint", dash()) is none
  expect shelf.would_clear("Dash", "Gala", slower()) is none
  expect shelf.would_clear("another", "Sprint", slower()) is none
}

test "leave to delete a design, or to clear its best, lapses when the design changes" {
  var shelf = dash_with_150()
  named = shelf.entries["Dash"]
  shelf.record(shelf.designs()[0], 200)
  expect shelf.save("Dash", "Dash", slower(), named) fails Refusal.would_clear(Entry {
    best: some(200),
    ..,
  })

  expect shelf.delete("Dash", named) fails Mismatch.changed
  expect shelf.entries["Dash"].best == 200
  expect shelf.delete("gone already", named) succeeds
}

test "a tally is recorded only while its show has just the course that was played" {
  var shelf = dash_with_150()
  played = shelf.designs()[0]
  shelf.record(played, 120)
  expect shelf.entries["Dash"].best == 150
  shelf.save("Dash", "Dash", slower(), shelf.entries["Dash"])
  expect shelf.record(played, 170) fails Mismatch.changed
  expect shelf.entries["Dash"].best is none
  shelf.save("Dash", "Sprint", dash(), none)
  shelf.record(played, 0)
  expect shelf.entries["Dash"].best == 0
  shelf.delete("Dash", shelf.entries["Dash"])
  shelf.save("another", "Dash", dash(), none)
  expect shelf.record(played, 170) fails Mismatch.deleted
  expect shelf.entries["another"].best is none
  expect shelf.current(:designed(played)) is none and shelf.current(:gala) == Show.gala
}

test "a saved design that breaks a rule is ignored, and the others still open" {
  var shelf = dash_with_150()
  shelf.save("2", "Broken", Course { ..longest(), days: 4 }, none)
  shelf.add("Last")
  saved = json.encode(shelf)
  expect read(saved) == shelf and read("[") is none
  shelf.delete("2", shelf.entries["2"])
  for (good, bad) in [
    (`"days":4`, `"days":6`),
    (`"days":4`, `"days":1.5`),
    (`"x":530`, `"x":160`),
    (`"x":530`, `"x":531`),
    (`"x":530`, `"x":9000000000000000000`),
    (`"mint"`, `"teal"`),
    ("Broken", ""),
    ("Broken", "DASH"),
    ("Broken", "duet"),
  ] {
    expect read(saved.replace(good, bad)) == shelf
  }
}

test "no mix of spaces and zero-width characters is a title, until something visible is added" (
  picks: List<u8>,
) {
  unseen = [
    " ", "\u{a0}", "\u{3000}", "\u{ad}", "\u{200b}", "\u{200c}", "\u{200d}", "\u{200e}", "\u{2060}",
    "\u{3164}", "\u{fe0f}", "\u{feff}", "\u{e0020}",
  ]
  title = picks.map(pick => unseen[pick % unseen.size]).join("")
  var shelf = Shelf()
  expect shelf.add(title) fails Refusal.blank_title
  shelf.add("{unicode.first_graphemes(title, 19)}x")
}

test "a design that was saved with an invisible title stays, and can still set a record" {
  var shelf = read(json.encode(dash_with_150()).replace(`"title":"Dash"`, "\"title\":\"\u{200b}\""))
    else panic("it's JSON")
  expect titles(shelf) == ["\u{200b}"]
  expect shelf.record(shelf.designs()[0], 160) succeeds
}
