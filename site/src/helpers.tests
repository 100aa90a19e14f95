// Steps that several of the page's tests take.
import json { Json }
import test_tabs { BrowserTab, TestColor, css, open_blank_tab, open_tab, role, wait }
import ./logbook { Bookmark }
import ./rules/course { SoundCourse, dash }
import ./rules/shelf { Entry }
import ./rules/show { Title }
import ./rules/snapshot { Snapshot }

// The color of an amber lamp that's lit.
pub const amber = TestColor { r: 255, g: 190, b: 69, a: 255 }

// The game runs at the same speed at any frame rate, so a low one only saves drawing.
pub fn open_page() -> BrowserTab {
  tab = open_tab("/")
  tab.resize(1280, 800)
  tab.set_frame_rate(4)
  tab
}

// Loads the page at this size, on a touch screen.
pub fn open_phone(width: Int, height: Int) -> BrowserTab {
  tab = open_blank_tab()
  tab.add_touch_screen()
  tab.resize(width, height)
  tab.visit("/")
  tab.set_frame_rate(4)
  tab
}

pub fn start_teaching() -> BrowserTab {
  tab = open_page()
  tab.click("Start teaching")
  tab
}

// What the opening screen offers to begin or continue.
pub fn offer(tab: BrowserTab) -> List<Text> { tab.texts(css(".welcome button")) }

pub fn clock(tab: BrowserTab) -> Int {
  tab.texts(css("#clock"))[0].cut(' ').0.to_int() else panic("the clock shows seconds")
}

pub fn readings(tab: BrowserTab) -> List<Text> { tab.texts(css(".pupil .reading")) }

// Nets some bold fish, and feeds them until they know the chosen lamp in full.
pub fn teach(tab: BrowserTab, count: Int) {
  for _ in 0..count { tab.click("Net a bold fish") }
  for _ in 0..12 {
    if readings(tab).all(reading => reading.ends_with(" 100")) { break }
    tab.click("Feed")
    wait(1s)
  }

  tab.click("Return them to the school")
}

fn tank_scale(tab: BrowserTab) -> F64 { tab.bounding_box(css("#main-tank")).width / 1200.0 }

// These take a point in the big tank's own units, which are 1,200 across.
pub fn point_in_tank(tab: BrowserTab, x: F64, y: F64) {
  scale = tank_scale(tab)
  tab.point_at(css("#main-tank"), x * scale, y * scale)
}

pub fn click_in_tank(tab: BrowserTab, x: F64, y: F64) {
  point_in_tank(tab, x, y)
  tab.pointer_down()
  tab.pointer_up()
}

pub fn touch_tank(tab: BrowserTab, x: F64, y: F64, finger: Int = 1) {
  scale = tank_scale(tab)
  tab.finger_down(css("#main-tank"), x * scale, y * scale, finger: finger)
}

pub fn slide_in_tank(tab: BrowserTab, x: F64, y: F64) {
  scale = tank_scale(tab)
  tab.finger_move(css("#main-tank"), x * scale, y * scale)
}

pub fn tap_in_tank(tab: BrowserTab, x: F64, y: F64) {
  touch_tank(tab, x, y)
  tab.finger_up()
}

pub fn color_in_tank(tab: BrowserTab, x: F64, y: F64) -> TestColor {
  scale = tank_scale(tab)
  tab.color_at(css("#main-tank"), x * scale, y * scale)
}

pub fn lit_lamps(tab: BrowserTab) -> List<Text> { tab.texts(css(`.switch[aria-pressed="true"]`)) }

pub fn end_day(tab: BrowserTab) {
  tab.click("End the day")
  wait(1750ms)
}

// Sleeps through to the last day, and starts the parade whether or not any fish can lead it.
pub fn start_parade(tab: BrowserTab) {
  while tab.is_visible("End the day") { end_day(tab) }
  tab.click("Start the parade")
  if tab.is_visible("Start anyway") { tab.click("Start anyway") }
}

pub fn end_parade(tab: BrowserTab) {
  tab.click("Finish")
  tab.click("End the parade")
}

// Starts the parade, and ends it after a second, which is too soon for any fish to be home.
pub fn hold_short_parade(tab: BrowserTab) {
  start_parade(tab)
  wait(1s)
  end_parade(tab)
}

pub fn teams(tab: BrowserTab) -> List<Text> { tab.texts(css(".teams li > :not(.bulb, button)")) }

// Changes lamps whenever the page says to, until the run is over or the last hoop has been cleared.
pub fn follow_advice(tab: BrowserTab) {
  while tab.is_visible("Finish") and not tab.has_text(css("#advice"), "That's the last hoop") {
    if tab.has_text(css("#advice"), "now!") { tab.press("space") }
    wait(250ms)
  }
}

pub fn show_button(title: Str) -> Text { css(".playbill button", text: title) }

pub fn tooltip_of(tab: BrowserTab, title: Str) -> Text {
  tab.attribute(show_button(title), "data-tip") else panic("a show's button has a tooltip")
}

// A built-in show's best, which ends its tooltip.
pub fn best_of(tab: BrowserTab, title: Str) -> Int? {
  tooltip = tooltip_of(tab, title)
  ending = try tooltip.cut_text(" Your best is ").1
  ending.strip_suffix(".")?.to_int() else panic("the best is a number")
}

// A count is on a dark pill, 97 from a matinee hoop's middle. The digits' shapes depend on the
// machine's fonts, but the pill's width doesn't: it reaches 15, 20 or 25 to each side, for one to
// three.
pub fn digits_by_hoops(tab: BrowserTab) -> List<Int> {
  wait(250ms)
  [(391.2, 167.5), (941.7, 167.4), (705.3, 402.7)].map(((x, y)) => {
    last = [12.5, 17.5, 22.5].find_last_where(reach => color_in_tank(tab, x + reach, y).b < 68)
    last.map(index => index + 1) else 0
  })
}

data Save { bookmark: Bookmark? = none }
Save is Json

pub fn saved_in(tab: BrowserTab) -> Bookmark? {
  json.decode<Save>(try tab.stored(:local, "sardines.progress")).bookmark
}

// Saves this season, or none, as another tab would.
pub fn store_season(tab: BrowserTab, bookmark: Bookmark?, is_heard: Bool = true) {
  tab.store(:local, "sardines.progress", json.encode(Save { bookmark }), is_heard: is_heard)
}

// Changes the saved parade, as another tab or a hand might.
pub fn edit_parade(tab: BrowserTab, change: fn(edit Snapshot), is_heard: Bool = true) {
  var saved = saved_in(tab) else panic("a parade is saved")
  if edit saved.parade is some(moment) { change(edit moment) }
  store_season(tab, saved, is_heard: is_heard)
}

pub fn entry(title: Title, course: SoundCourse, best: Int? = none) -> Entry {
  Entry { title, course, best }
}

// Saves these designs as another tab would. Each one's id is its place in the list.
pub fn shelve(tab: BrowserTab, entries: [Entry], is_heard: Bool = true) {
  members = List.filled_by(entries.size, i => "\"{i}\":{json.encode(entries[i])}").join(",")
  tab.store(:local, "sardines.designs", "\{\"entries\":\{{members}}}", is_heard: is_heard)
}

// Opens Your shows, if it isn't open already.
pub fn open_list(tab: BrowserTab) {
  if tab.count(css(".designs")) == 0 { tab.click("Your shows") }
}

// Each design's title and summary.
pub fn listed(tab: BrowserTab) -> List<Text> {
  open_list(tab)
  texts = tab.texts(css(".designs h3, .designs li p"))
  tab.click("Close")
  texts
}

pub fn play(tab: BrowserTab, title: Str) {
  open_list(tab)
  tab.click("Play {title}")
}

// The designer's line on where the selected lamp is.
pub fn place(tab: BrowserTab) -> Text { tab.texts(css("#place"))[0] }

pub fn is_designing(tab: BrowserTab) -> Bool { tab.is_visible("Leave the designer") }

pub fn start_editing(tab: BrowserTab, title: Str) {
  open_list(tab)
  tab.click("Edit {title}")
}

pub fn editing_dash(best: Int? = none) -> BrowserTab {
  tab = open_page()
  shelve(tab, [entry("Dash", dash(), best: best)])
  start_editing(tab, "Dash")
  tab
}

pub fn save_as(tab: BrowserTab, title: Str) {
  tab.type("Title", title)
  tab.click("Save")
}

pub fn discard(tab: BrowserTab) {
  tab.click("Leave the designer")
  tab.click("Leave without saving")
}

pub fn copy_show(tab: BrowserTab, title: Str) {
  tab.click("Copy a show")
  tab.click(role(:menuitem, title))
}
