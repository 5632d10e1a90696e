import test_tabs { css, wait }
import ./player { drive, start_line }

with test_tabs

test "a fine is announced once, as it happens, with the sound on" {
  set_time_limit(3m)
  tab = start_line(has_sound: true)
  drive(tab, "G259")
  expect tab.count(css(".toast, .police-lights")) == 0
  drive(tab, "G10")
  expect tab.texts(css(".toast")) == ["Fined $60: Drove at 80 km/h (Speed limit 30)"]
  expect tab.count(css(".police-lights")) == 1
}

test "a fine's notice goes when the drive is started over" {
  tab = start_line()
  drive(tab, "G275")
  expect tab.texts(css(".toast")) == ["Fined $60: Drove at 80 km/h (Speed limit 30)"]
  tab.click("Start over")
  expect tab.texts(css(".fines")) == ["$0"] and tab.count(css(".toast")) == 0
}

test "however a drive is restarted or left, all of its notices go at once" {
  set_time_limit(10m)
  tab = start_line(route: "Hearsay Canal")

  // A small window is quicker to draw, and a wide one shows several notices.
  tab.resize(320, 568)
  drive(tab, "G380 GSR20 GS70")
  tab.resize(1280, 800)
  expect tab.count(css(".toast")) > 1
  for step in each("R", "Start over", "All routes", "Pause,R", "Pause,Leave this route")
      .split(',') {
    if step == "R" { tab.press("r") } else { tab.click(step) }
  }

  expect tab.count(css(".toast")) == 0
}

test "a notice goes by itself after 1.4 seconds, and the next drive has its own" {
  tab = start_line()
  drive(tab, "G275")
  tab.press("r")
  drive(tab, "G329")
  expect tab.count(css(".toast")) == 1
  wait(40ms)
  expect tab.count(css(".toast")) == 0
}

test "a notice goes when the ticket opens" {
  set_time_limit(2m)
  tab = start_line(route: "The Fine Print")
  drive(tab, "G61 GSL12 GSR12 G465 GR44 G124 GR43 G448 GL44 G52 GL43 G468")
  expect tab.count(css(".toast")) == 1 and tab.count(css(".ticket")) == 0
  drive(tab, "G1")
  expect tab.count(css(".toast")) == 0 and tab.count(css(".ticket")) == 1
}

test "reading a blue sign is fined once the ban on it has been read" {
  tab = start_line(route: "Blue Laws")
  tab.key_down("up")
  wait(4s)
  expect tab.texts(css(".bans")) == ["In force: No reading blue signs"]
  expect tab.texts(css(".toast")) == ["Fined $35: Read “Parking” (No reading blue signs)"]
}
