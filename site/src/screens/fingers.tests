// Tapping with one finger while others are on the screen.
import test_tabs { css, wait }
import ../player { careless_drive, dials, finish, phone, tap_with_another }

with test_tabs

test "the top buttons act once for each tap while a finger holds the gas" {
  set_time_limit(3m)
  (width, height) = each((390, 844), (844, 390))
  tab = phone(width, height)
  tab.tap("Watch your lawyer")
  wait(1s)
  tab.tap("Take the wheel")
  tab.finger_down("Gas", 10.0, 10.0)
  wait(1s)
  tap_with_another(tab, "Start over")
  wait(1s)
  expect dials(tab)[0] == "1.00 s" and tab.is_visible("Hold the gas to go on")

  tab.finger_up()
  tab.finger_down("Gas", 10.0, 10.0)
  tap_with_another(tab, "Turn the sound off")
  wait(200ms)
  expect dials(tab)[0] == "1.20 s" and tab.is_visible("Turn the sound on")
  tap_with_another(tab, "Pause")
  tab.finger_up()
  wait(200ms)
  expect dials(tab)[0] == "1.20 s" and tab.is_visible("Resume")

  // The gas is let go in the middle of this tap.
  tab.tap("Resume")
  tab.finger_down("Gas", 10.0, 10.0)
  tab.finger_down("Start over", 10.0, 10.0, finger: 2)
  tab.finger_up()
  tab.finger_up(finger: 2)
  expect dials(tab)[0] == "1.00 s" and tab.is_visible("Hold the gas to go on")

  tab.finger_down("Gas", 10.0, 10.0)
  tap_with_another(tab, "All routes")
  tab.finger_up()
  expect tab.texts(css("h1")) == ["Do Not Read This Sign"]
}

// What another finger does during a tap.
type Other = nothing | holds_a_pedal | rests | drags | lands | lifts

// Each button, and something that shows only once it has acted just once.
const tour: List<(Text, Text)> = [
  ("Turn the sound off", "Turn the sound on"),
  ("Watch your lawyer", "Pause"),
  ("Pause", "Play"),
  ("Take the wheel", "Hold the gas to go on"),
  ("Start over", "Hold the gas to start"),
  ("All routes", "Do Not Read This Sign"),
  ("Drive", "Hold the gas to start"),
]

test "on any screen, a tap acts just once, whatever another finger is doing" {
  set_time_limit(3m)
  tab = phone(390, 844)
  other = each(Other.all)
  if other == :holds_a_pedal { tab.finger_down("Slide", 10.0, 10.0) }
  if other is :rests | :drags { tab.finger_down(css("main"), 4.0, 400.0) }
  if other == :drags { tab.finger_move(css("main"), 4.0, 500.0) }
  for (button, outcome) in tour {
    if other == :lifts { tab.finger_down(css("main"), 4.0, 400.0) }
    tab.finger_down(button, 10.0, 10.0, finger: 2)
    if other == :lands { tab.finger_down(css("main"), 4.0, 400.0) }
    if other == :lifts { tab.finger_up() }
    tab.finger_up(finger: 2)
    if other == :lands { tab.finger_up() }
    wait(600ms)
    expect tab.is_visible(outcome)
  }
}

test "the pause can be left with a tap while the gas is still held" {
  set_time_limit(2m)
  tab = phone(390, 844)
  tab.finger_down("Gas", 10.0, 10.0)
  tap_with_another(tab, "Pause")
  expect tab.is_visible("Resume")
  tap_with_another(tab, "Resume")
  wait(1s)
  expect dials(tab)[0] == "1.00 s"
}

test "a finger that slides off a button, or onto one, or is interrupted, presses nothing" {
  set_time_limit(2m)
  tab = phone(390, 844)
  tab.finger_down("Gas", 10.0, 10.0)
  tab.finger_down("Pause", 10.0, 10.0, finger: 2)
  tab.finger_move("Start over", 10.0, 10.0, finger: 2)
  tab.finger_up(finger: 2)
  tab.finger_down("Pause", 10.0, 10.0, finger: 2)
  tab.cancel_touch()
  wait(1s)
  expect dials(tab)[0] == "1.00 s"
}

test "a finger scrolls the menu, and picks no route by doing so" {
  set_time_limit(2m)
  tab = phone(568, 320)
  tab.tap("All routes")
  before = tab.bounding_box(css(".routes")).y
  tab.finger_down(css(".menu"), 100.0, 300.0)
  tab.finger_move(css(".menu"), 100.0, 200.0)
  tab.finger_up()
  expect tab.bounding_box(css(".routes")).y < before - 50.0
}

test "a finger scrolls the ticket, and presses nothing by doing so" {
  set_time_limit(3m)
  tab = phone(390, 844)
  tab.tap("Turn the sound off")
  finish(tab, careless_drive)
  (paper, button) = (css(".ticket article"), css(".exhibit:first-of-type button"))
  before = tab.bounding_box(button).y
  tab.finger_down(button, 10.0, 10.0)
  tab.finger_move(paper, 60.0, 300.0)
  tab.finger_up()
  expect tab.bounding_box(button).y < before - 50.0 and tab.count(css(".transport")) == 0
}

test "a finger scrolls the highway code" {
  set_time_limit(2m)
  tab = phone(390, 844)
  tab.tap("All routes")
  tab.tap("Highway code")
  before = tab.bounding_box(css(".highway-code ol")).y
  tab.finger_down(css(".highway-code"), 100.0, 300.0)
  tab.finger_move(css(".highway-code"), 100.0, 200.0)
  tab.finger_up()
  expect tab.bounding_box(css(".highway-code ol")).y < before - 50.0
}
