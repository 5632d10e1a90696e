// Tapping with one finger while others are on the screen.
import test_tabs { BrowserTab, css, wait }
import ../player { dials, phone, tap_with_another }

with test_tabs

test "the top buttons act once for each tap while a finger holds the gas" {
  set_time_limit(3m)
  (width, height) = each((390, 844), (844, 390))
  tab = phone(width, height)
  tab.tap("Watch your lawyer")
  wait(1s)
  tab.tap("Take the wheel")
  tab.finger_down("Gas", 10.0, 10.0)
  wait(1s)
  tap_with_another(tab, "Start over")
  wait(1s)
  expect dials(tab)[0] == "1.00 s" and tab.is_visible("Hold the gas to go on")

  tab.finger_up()
  tab.finger_down("Gas", 10.0, 10.0)
  tap_with_another(tab, "Turn the sound off")
  wait(200ms)
  expect dials(tab)[0] == "1.20 s" and tab.is_visible("Turn the sound on")
  tap_with_another(tab, "Pause")
  tab.finger_up()
  wait(200ms)
  expect dials(tab)[0] == "1.20 s" and tab.is_visible("Resume")

  // The gas is let go in the middle of this tap.
  tab.tap("Resume")
  tab.finger_down("Gas", 10.0, 10.0)
  tab.finger_down("Start over", 10.0, 10.0, finger: 2)
  tab.finger_up()
  tab.finger_up(finger: 2)
  expect dials(tab)[0] == "1.00 s" and tab.is_visible("Hold the gas to go on")

  tab.finger_down("Gas", 10.0, 10.0)
  tap_with_another(tab, "All routes")
  tab.finger_up()
  expect tab.texts(css("h1")) == ["Do Not Read This Sign"]
}
