import test_tabs { css, wait }
import ../player { drive, start_line }

with test_tabs

test "the clock waits for the gas" {
  tab = start_line(route: "Blue Laws")
  expect tab.texts(css(".briefing small")) == ["Route 4 of 6 · ★★★ in 38.00 s"]
  drive(tab, "SL50")
  expect tab.texts(css(".clock")) == ["0.00 s"]
  expect tab.attribute(css(".here"), "transform") == "translate(8.00 152.00)"

  // A second at 13 m/s² is 0.0052 m × (1 + 2 + … + 50).
  drive(tab, "G50")
  expect tab.texts(css(".clock")) == ["1.00 s"] and tab.count(css(".briefing")) == 0
  wait(20ms)
  expect tab.attribute(css(".here"), "transform") == "translate(14.63 152.00)"
}

test "a pause stops the clock, and only leaving the window lets go of the keys" {
  tab = start_line()
  drive(tab, "G50")
  tab.key_down("up")
  (way, kmh) = each(("key", "80"), ("button", "80"), ("another tab", "38"))
  match way {
    "key" => tab.press("escape")
    "button" => tab.click("Pause")
    else => {
      tab.hide()
      tab.show()
    }
  }

  wait(5s)
  expect tab.texts(css(".clock")) == ["1.00 s"] and tab.texts(css(".kmh")) == ["47"]
  tab.click("Resume")
  wait(1s)
  expect tab.texts(css(".kmh")) == [kmh]
}

test "a long press of Esc resumes the game, and doesn't pause it again" {
  tab = start_line()
  drive(tab, "G10")
  tab.press("escape")
  tab.key_down("escape")
  tab.key_repeat("escape")
  wait(1s)
  expect tab.texts(css(".clock")) == ["1.20 s"]
}

test "a key that's held does no more than its first press did, paused or not" {
  set_time_limit(2m)
  tab = start_line()
  drive(tab, "G10")
  tab.click("Pause")
  if each(false, true) { tab.click("Resume") }

  key = each("enter", "escape", "r", "space", "up", "left")
  tab.key_down(key)
  after_press = tab.screen()
  for _ in 0..3 {
    tab.key_repeat(key)
    expect tab.screen() == after_press
  }
}

test "closing the highway code leaves the game paused" {
  tab = start_line()
  drive(tab, "G10")
  tab.press("escape")
  tab.click("Highway code")
  tab.press("escape")
  expect tab.is_visible("Resume") and tab.count(css("tbody")) == 0
}

test "starting over forgets everything that was read, paused or not" {
  tab = start_line()
  drive(tab, "G300")
  expect tab.texts(css(".fines")) == ["$60"]
  if each(false, true) { tab.press("escape") }
  tab.press("r")
  wait(1s)
  expect tab.texts(css(".dashboard dd")) == ["0.00 s", "$0"]
  expect tab.count(css(".pile li, .signpost .tag")) == 0
}

test "the gas stays on until both of its keys are let go" {
  tab = start_line()
  tab.key_down("w")
  drive(tab, "G10")
  wait(2s)
  expect tab.texts(css(".kmh")) == ["80"]
}

test "the lawyer waits at the finish, until it's the player's turn" {
  set_time_limit(2m)
  tab = start_line()
  tab.set_frame_rate(10)
  tab.click("Watch your lawyer")
  wait(23s)
  expect tab.is_visible("Your lawyer is driving.") and tab.texts(css(".kmh")) == ["80"]
  wait(2s)
  expect tab.is_visible("Play") and tab.texts(css(".clock")) == ["24.00 s"]
  expect tab.count(css(".ticket")) == 0
  tab.click("My turn")
  expect tab.is_visible("Hold the gas to start") and tab.texts(css(".clock")) == ["0.00 s"]

  // The lawyer's time isn't the player's.
  tab.click("All routes")
  expect tab.texts(css(".best"))[0] == "No record"
}

test "the sound stays off after a reload" {
  tab = start_line(has_sound: true)
  tab.click("Turn the sound off")
  tab.reload()
  tab.click("Drive")
  tab.click("Turn the sound on")
  expect tab.is_visible("Turn the sound off")
}

test "the game pauses after 20 seconds with nobody at the wheel" {
  set_time_limit(2m)
  tab = start_line()
  drive(tab, "G5")
  tab.set_frame_rate(10)
  wait(19s)
  expect not tab.is_visible("Resume")
  wait(2s)
  tab.click("Resume")
  wait(1s)
  expect not tab.is_visible("Resume")
}

test "holding only Slide keeps the game from pausing, and the 20 seconds begin when it's let go" {
  set_time_limit(2m)
  tab = start_line()
  drive(tab, "G5 S1250")
  expect not tab.is_visible("Resume") and tab.texts(css(".clock")) == ["25.10 s"]
  wait(21s)
  expect tab.is_visible("Resume") and tab.texts(css(".clock")) == ["45.10 s"]
}
