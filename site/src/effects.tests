import test_tabs { css }
import ./player { drive, start_line }

with test_tabs

test "a fine is announced once, as it happens, with the sound on" {
  set_time_limit(3m)
  tab = start_line(has_sound: true)
  drive(tab, "G259")
  expect tab.count(css(".toast, .police-lights")) == 0
  drive(tab, "G10")
  expect tab.texts(css(".toast")) == ["Fined $60: Drove at 80 km/h (Speed limit 30)"]
  expect tab.count(css(".police-lights")) == 1
}

test "sliding past a sign leaves tire marks and an excuse, until the next try" {
  tab = start_line()
  drive(tab, "G160 GSL10 GS100")
  expect tab.texts(css(".excuse")) == ["What sign?"] and tab.count(css(".pile li")) == 0
  expect tab.attribute(css(".stage > .skids"), "d") != ""
  tab.press("r")
  expect tab.count(css(".excuse")) == 0 and tab.attribute(css(".stage > .skids"), "d") == ""
}

test "a fine's notice goes when the drive is started over" {
  tab = start_line()
  drive(tab, "G275")
  expect tab.texts(css(".toast")) == ["Fined $60: Drove at 80 km/h (Speed limit 30)"]
  tab.click("Start over")
  expect tab.texts(css(".fines")) == ["$0"] and tab.count(css(".toast")) == 0
}
