import test_tabs
import ./player { start_line }

with test_tabs

test "random clicks and keys never break the page" {
  set_time_limit(5m)
  tab = start_line()
  tab.set_frame_rate(10)
  tab.run_random_steps(60)
}
