import test_tabs { BrowserTab, css, wait }
import ./player { dials, start_line }

with test_tabs

fn watch_lawyer() -> BrowserTab {
  tab = start_line()
  tab.set_frame_rate(50)
  tab.click("Watch your lawyer")
  tab
}

fn clock(tab: BrowserTab) -> Text { dials(tab)[0] }

test "a replay opens playing, and its buttons and keys pause it and step it" {
  tab = watch_lawyer()
  uses_keys = each(false, true)
  for (button, key, time) in [
    ("Pause", "space", "1.00 s"),
    ("Step forward", "right", "1.02 s"),
    ("Play", "space", "1.02 s"),
    ("Step back", "left", "2.00 s"),
    ("Step back", "left", "1.98 s"),
  ] {
    wait(1s)
    if uses_keys { tab.press(key) } else { tab.click(button) }
    expect clock(tab) == time
  }

  expect tab.count(css("dialog")) == 0
}

test "Space pauses whichever button has the focus, and only an arrow repeats" {
  tab = watch_lawyer()
  tab.click("Step forward")
  tab.key_down("space")
  tab.key_repeat("space")
  tab.key_up("space")
  wait(1s)
  expect clock(tab) == "1.02 s"
  tab.key_down("right")
  tab.key_repeat("right")
  wait(1s)
  expect clock(tab) == "1.06 s"
}

test "at quarter speed, four seconds of watching move the clock by one" {
  tab = watch_lawyer()
  tab.click("Quarter speed")
  wait(4s)
  expect clock(tab) == "1.00 s" and tab.texts(css("[aria-pressed=true]")) == ["¼×"]
  tab.click("Full speed")
  wait(1s)
  expect clock(tab) == "2.00 s"
}

test "a step stops at either end, and Play at the finish begins again" {
  set_time_limit(2m)
  tab = watch_lawyer()
  tab.press("left")
  expect clock(tab) == "0.00 s"
  tab.set_frame_rate(10)
  tab.press("space")
  wait(25s)
  tab.press("right")
  expect clock(tab) == "24.00 s"
  tab.set_frame_rate(50)
  tab.press("space")
  wait(1s)
  expect clock(tab) == "1.00 s"
}

test "leaving the window pauses a replay" {
  tab = watch_lawyer()
  wait(1s)
  tab.hide()
  tab.show()
  wait(1s)
  expect clock(tab) == "1.00 s" and tab.is_visible("Play") and not tab.is_visible("Resume")
}

test "no key or pedal drives the car behind a replay, and each way out leads to the start line" {
  tab = watch_lawyer()
  tab.key_down("up")
  tab.click("Gas")
  wait(1s)
  way_out = each("escape", "r", "Back", "My turn", "Start over")
  if way_out is "escape" | "r" { tab.press(way_out) } else { tab.click(way_out) }
  wait(1s)
  expect tab.is_visible("Hold the gas to start") and dials(tab) == ["0.00 s", "$0"]
  expect tab.count(css(".transport, .brief, .held, .beam")) == 0
}
