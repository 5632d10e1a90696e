import test_tabs { css, wait }
import ./player { drive, start_line }

with test_tabs

test "the game pauses after 20 seconds with nobody at the wheel" {
  set_time_limit(2m)
  tab = start_line()
  drive(tab, "G5")
  tab.set_frame_rate(10)
  wait(19s)
  expect not tab.is_visible("Resume")
  wait(2s)
  tab.click("Resume")
  wait(1s)
  expect not tab.is_visible("Resume")
}

test "holding only Slide keeps the game from pausing, and the 20 seconds begin when it's let go" {
  set_time_limit(2m)
  tab = start_line()
  drive(tab, "G5 S1250")
  expect not tab.is_visible("Resume") and tab.texts(css(".clock")) == ["25.10 s"]
  wait(21s)
  expect tab.is_visible("Resume") and tab.texts(css(".clock")) == ["45.10 s"]
}
