import test_tabs { css, wait }
import ../player { held, phone, start_line, watch_lawyer }

with test_tabs

test "two fingers hold two pedals, and an interrupted touch lets go" {
  set_time_limit(2m)
  tab = phone(390, 844)
  tab.finger_down("Gas", 10.0, 10.0)
  tab.finger_down("Left", 10.0, 10.0, finger: 2)
  expect held(tab) == ["Left", "Gas"]
  tab.finger_up(finger: 2)
  wait(2s)
  expect held(tab) == ["Gas"] and tab.texts(css(".kmh")) == ["80"]
  tab.cancel_touch()
  expect held(tab).is_empty()
}

test "a pedal is let go even if the mouse has slipped off it" {
  tab = start_line()
  tab.hover("Gas")
  tab.pointer_down()
  tab.hover(css(".dashboard"))
  expect held(tab) == ["Gas"]
  tab.pointer_up()
  expect held(tab).is_empty()
}

test "while the lawyer drives, the pedals show the lawyer's keys" {
  tab = watch_lawyer()
  tab.key_down("down")
  wait(4s)
  expect held(tab) == ["Slide", "Gas"]
}
