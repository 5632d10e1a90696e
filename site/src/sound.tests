import test_tabs
import ./player { start_line }

with test_tabs

test "the sound stays off after a reload" {
  tab = start_line(has_sound: true)
  tab.click("Turn the sound off")
  tab.reload()
  tab.click("Drive")
  tab.click("Turn the sound on")
  expect tab.is_visible("Turn the sound off")
}
