import test_tabs { css, wait }
import ../helpers { edit_parade, end_parade, start_parade, start_teaching }

with test_tabs

test "the final tally's heading and its next star change at 100, 160, 190 and 200" {
  set_time_limit(5m)
  (total, heading, next_star) = each(
    (99, "The school had other plans", some(100)),
    (100, "A ragged procession", some(160)),
    (159, "A ragged procession", some(160)),
    (160, "A fine parade", some(190)),
    (189, "A fine parade", some(190)),
    (190, "One silver ribbon", none),
    (199, "One silver ribbon", none),
    (200, "Every last sardine", none),
  )
  tab = start_teaching()
  start_parade(tab)
  edit_parade(tab, (edit moment) => for id in 0..total { moment.passed[id] = 3 })
  tab.click("Continue the Matinee parade")
  wait(1s)

  // With the whole school home, the parade ends by itself.
  if total < 200 { end_parade(tab) }
  var lines: List<Text> = ["{total} of 200 passed every hoop in order."]
  if next_star is some(needed) { lines.push("The next star takes {needed}.") }
  expect tab.texts(css(".verdict h2")) == [heading] and tab.texts(css(".verdict p")) == lines
}
