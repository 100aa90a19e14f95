import test_tabs { wait }
import ./helpers { readings, start_teaching, teach }

// Its clock moves on a second at each look, so that no note is dropped for coming too soon.
data Ear { seconds: F64 = 0.0 }

Ear is Speaker {
  fn time(edit self, _context: AudioContext) -> F64 {
    @seconds += 1.0
    @seconds
  }

  fn play(self, _context: AudioContext, _frequency: F64) {}
}

with test_tabs, Speaker = Ear {}

test "no note is played after the switch goes off, and each bite has one once it's back on" {
  set_time_limit(120s)
  tab = start_teaching()
  tab.click("Sound")
  expect Speaker.play.calls.size == 1
  tab.click("Sound")
  teach(tab, 1)
  expect readings(tab) == ["Amber 100"] and Speaker.play.calls.size == 1

  // That adds the switch's own note, and one for each of five bites.
  tab.click("Sound")
  teach(tab, 1)
  expect Speaker.play.calls.size == 7
}
