import test_tabs { css, wait }
import ../player { dials, drive, held, start_line }

with test_tabs

test "a long press of Esc resumes the game, and doesn't pause it again" {
  tab = start_line()
  drive(tab, "G10")
  tab.press("escape")
  tab.key_down("escape")
  tab.key_repeat("escape")
  wait(1s)
  expect tab.texts(css(".clock")) == ["1.20 s"]
}

test "a key that's held does no more than its first press did, paused or not" {
  set_time_limit(2m)
  tab = start_line()
  drive(tab, "G10")
  tab.click("Pause")
  if each(false, true) { tab.click("Resume") }

  key = each("enter", "escape", "r", "space", "up", "left")
  tab.key_down(key)
  after_press = tab.screen()
  for _ in 0..3 {
    tab.key_repeat(key)
    expect tab.screen() == after_press
  }
}

test "a driving key with Ctrl, Alt or Meta lights no pedal, and doesn't start the clock" {
  tab = start_line()
  tab.key_down(each("ctrl", "alt", "meta"))
  tab.key_down(each("up", "left"))
  wait(1s)
  expect held(tab).is_empty() and dials(tab)[0] == "0.00 s"
  expect tab.is_visible("Hold the gas to start")
}

test "R, T and Esc do nothing with Ctrl, Alt or Meta, in a drive or a replay" {
  tab = start_line()
  if each("drive", "replay") == "drive" {
    drive(tab, "G10")
  } else {
    tab.click("Watch your lawyer")
  }

  wait(200ms)
  before = tab.screen()
  modifier = each("ctrl", "alt", "meta")
  for key in ["r", "t", "escape"] {
    tab.press("{modifier}+{key}")
    expect tab.screen() == before
  }
}

test "Space slides, and doesn't press the button that has the focus" {
  tab = start_line()
  if each("waiting", "driving") == "driving" { drive(tab, "G10") }
  tab.focus("Turn the sound on")
  tab.key_down("space")
  expect held(tab) == ["Slide"]
  tab.key_up("space")
  expect tab.is_visible("Turn the sound on")
}

test "the keys are let go after the browser may have hidden their release" {
  tab = start_line()
  tab.key_down("up")
  tab.key_down("space")
  wait(20ms)
  tab.right_click("Left")
  expect held(tab) == ["Slide", "Gas"]
  if each("menu", "Command") == "menu" {
    tab.right_click(css(".dashboard"))
  } else {
    tab.press("meta")
  }

  expect held(tab).is_empty()
}
