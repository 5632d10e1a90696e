import test_tabs { css, wait }
import ./player { drive, jump, start_line, watch_lawyer }

with test_tabs

// These are the two ends of the span that README.md gives, in ticks.
test "the README's first drive gives its time and its fines, wherever in the span it begins" {
  set_time_limit(2m)
  tab = watch_lawyer()
  wait(1s)
  tab.press("space")
  jump(tab, each(730, 790))
  tab.press("t")
  drive(tab, "G700")
  expect tab.texts(css(".exhibit h3")) == ["Speed limit 20"]
  expect tab.texts(css(".sums dd")) == ["$314", "26.96 s", "31.40 s", "58.36 s"]
}

test "random clicks and keys never break the page" {
  set_time_limit(5m)
  tab = start_line()
  tab.set_frame_rate(10)
  tab.run_random_steps(60)
}
