// A screen that's too slow to keep up. At 5 frames a second, each counts for only 0.1 seconds.
import test_tabs { BrowserTab, css, wait }
import ./player { dials, numbers_in, start_line }

with test_tabs

// Whether the clock is within a tick of this.
fn is_clock_near(tab: BrowserTab, seconds: F64) -> Bool {
  numbers_in(dials(tab)[0])[0].is_near(seconds, 0.021)
}

test "at 5 frames a second, a drive goes at half speed" {
  tab = start_line()
  tab.set_frame_rate(5)
  tab.key_down("up")
  wait(4s)
  expect is_clock_near(tab, 2.0)
}

test "at 5 frames a second, a replay goes at half its speed, and the next opens at full speed" {
  tab = start_line()
  tab.set_frame_rate(5)
  tab.click("Watch your lawyer")
  wait(4s)
  expect is_clock_near(tab, 2.0)
  tab.click("Quarter speed")
  wait(8s)
  expect is_clock_near(tab, 3.0)

  tab.click("Back")
  tab.click("Watch your lawyer")
  wait(4s)
  expect is_clock_near(tab, 2.0) and tab.texts(css("[aria-pressed=true]")) == ["1×"]
}
