import test_tabs { BrowserTab, css, wait }
import ../player { dials, jump, phone, start_line, watch_lawyer }

with test_tabs

test "a jump leaves a replay playing or paused, and the finish holds it" {
  tab = watch_lawyer()
  jump(tab, 500)
  wait(1s)
  expect dials(tab)[0] == "11.00 s"
  jump(tab, 1200)
  jump(tab, 100)
  wait(1s)
  expect dials(tab)[0] == "2.00 s" and tab.attribute("Timeline", "aria-valuetext") == "2.00 s"
}

test "with the timeline in focus, an arrow still steps just one tick" {
  set_time_limit(2m)
  tab = watch_lawyer()
  tab.point_at("Timeline", tab.bounding_box("Timeline").width / 2.0, 18.0)
  tab.pointer_down()
  tab.pointer_up()
  expect tab.is_focused("Timeline") and dials(tab)[0] == "12.00 s"
  tab.press("right")
  expect dials(tab)[0] == "12.02 s" and tab.is_visible("Play")
}

// How far along the timeline each of its marks is, in pixels.
fn marks_of(tab: BrowserTab) -> List<F64> {
  line = tab.bounding_box("Timeline")
  tab.bounding_boxes(css(".marks span")).map(mark => mark.x + mark.width / 2.0 - line.x)
}

// The lawyer reads a sign in each of these ticks. A pixel is a little over one tick.
const lawyers_readings = [401, 1036]

test "the mouse drags the timeline to a mark, and the replay waits until it lets go" {
  set_time_limit(2m)
  tab = watch_lawyer()
  marks = marks_of(tab)
  tab.point_at("Timeline", 300.0, 18.0)
  tab.pointer_down()
  for index, tick in lawyers_readings {
    tab.point_at("Timeline", marks[index], 18.0)
    wait(200ms)
    expect ((tab.value("Timeline").to_int() else 0) - tick).abs() <= 1
  }

  held_at = tab.value("Timeline").to_int() else 0
  tab.point_at("Timeline", marks[1], -60.0)
  tab.pointer_up()
  wait(200ms)
  expect tab.value("Timeline") == "{held_at + 10}"
}

test "a finger drags the timeline, and works every button" {
  set_time_limit(2m)
  tab = phone(320, 568)
  tab.tap("Watch your lawyer")
  middle = tab.bounding_box("Timeline").width / 2.0
  tab.finger_down("Timeline", 10.0, 18.0)
  tab.finger_move("Timeline", 60.0, 18.0)
  tab.finger_move("Timeline", middle, 18.0)
  wait(200ms)
  expect dials(tab)[0] == "12.00 s"
  tab.finger_up()
  for (button, time) in [
    ("Quarter speed", "12.10 s"),
    ("Step back", "12.08 s"),
    ("Step forward", "12.10 s"),
    ("Play", "12.20 s"),
    ("Full speed", "12.60 s"),
    ("Pause", "12.60 s"),
  ] {
    tab.tap(button)
    wait(400ms)
    expect dials(tab)[0] == time
  }

  tab.tap("Back")
  expect tab.is_visible("Hold the gas to start")
}

test "the keys still work when the finish disables the button that has the focus" {
  set_time_limit(2m)
  tab = start_line()
  tab.resize(568, 320)
  tab.click("Watch your lawyer")
  jump(tab, 1190)
  tab.focus("Take the wheel")
  wait(1s)
  expect tab.is_disabled("Take the wheel") and tab.bounding_box("Take the wheel").width >= 36.0
  tab.press("left")
  tab.press("t")
  expect tab.is_visible("Hold the gas to go on") and dials(tab)[0] == "23.98 s"
}
