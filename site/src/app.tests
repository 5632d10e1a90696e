import test_tabs { css, open_tab, wait }
import ./drive/lawyer { recording_of }
import ./player { careless_drive, drive, start_line }

with test_tabs

test "the highway code lists every sign with its fine" {
  tab = open_tab("/")
  tab.click("Highway code")
  expect tab.count(css("tbody tr")) == 16
  fines = tab.texts(css("tbody tr > :last-child")).filter(fine => fine != "None")
  expect fines[2..]
    == ["$10 + $1 per km/h over, every 1.5 s", "$120", "$120", "$45 every 0.5 s", "$35", "$99"]
  tab.press("escape")
  expect tab.count(css("tbody tr")) == 0
}

test "the headlights come on with the gas, and read the sign ahead" {
  tab = start_line()
  expect tab.count(css(".beam")) == 0
  tab.key_down("up")
  wait(2s)
  expect tab.count(css(".beam")) == 1 and tab.count(css(".signpost .tag")) == 0
  wait(2s)
  expect tab.texts(css(".signpost:has(.tag) .face")) == ["30"]
}

test "the dashboard shows what's been read, what's in force and what's owed" {
  tab = start_line()
  expect tab.texts(css(".bans")) == ["You've read nothing, so everything is legal."]
  tab.key_down("up")
  wait(6s)
  expect tab.texts(css(".bans")) == ["In force: Speed limit 30"]
  expect tab.texts(css(".over .kmh")) == ["80"] and tab.texts(css(".fines")) == ["$60"]
  expect tab.attribute(css(".forbidden"), "stroke-dasharray") == "0 30 80"
  expect tab.attribute(css(".needle"), "transform") == "rotate(120)"

  wait(3s)
  expect tab.texts(css(".pile li")) == ["30", "km/h"] and tab.texts(css(".pile .spent")) == ["30"]
  expect tab.texts(css(".bans")) == ["Nothing binds you."] and tab.texts(css(".fines")) == ["$120"]
  expect tab.count(css(".over, .forbidden")) == 0
}

// The car takes 85 ticks and 19 m to reach 80 km/h, and then goes 0.444 m a tick. So its lamp comes
// within 38 m of the first sign, which is at (104, 31), in tick 171, and has read it by tick 185.
test "the ticket cites each offense under its sign, with the moment that it was lit" {
  set_time_limit(2m)
  tab = start_line()
  drive(tab, careless_drive)
  expect tab.texts(css(".exhibit h3")) == ["Speed limit 30", "Speed limit 50", "Speed limit 20"]
  expect tab.texts(css(".exhibit .face")) == ["30", "50", "20"]
  expect tab.texts(css(".amount")) == ["$60", "$60", "$40", "$40", "$40", "$70", "$70"]
  expect tab.texts(css(".sums dd")) == ["$380", "24.44 s", "38.00 s", "62.44 s"]
  expect tab.texts(css(".rating p")) == ["★☆☆", "62.44 s", "New best", "★★ 40.50 s · ★★★ 27.00 s"]
  expect tab.count(css(".stamp")) == 0

  first = ".exhibit:first-of-type"
  expect tab.texts(css("{first} figcaption")) == ["Lit and read at 3.70 s"]
  expect tab.texts(css("{first} .offense"))
    == ["Drove at 80 km/h at 5.20 s", "Drove at 80 km/h at 6.70 s"]
  expect tab.attribute(css("{first} .car"), "transform") == "translate(71.45 24.00) rotate(0.0)"
  expect tab.attribute(css("{first} .signpost"), "transform")
    == "translate(104.00 31.00) scale(0.062)"

  tab.click("Drive again")
  expect tab.texts(css(".dashboard dd")) == ["0.00 s", "$0"] and tab.count(css(".pile li")) == 0
}

test "a driver who keeps looking away has no case to answer" {
  set_time_limit(2m)
  tab = start_line()
  drive(tab, recording_of(:avenue))
  expect tab.texts(css(".stamp")) == ["No case to answer"] and tab.count(css(".exhibit")) == 0
  expect tab.texts(css(".sums dd")) == ["$0", "24.00 s", "0.00 s", "24.00 s"]
  expect tab.texts(css(".rating .stars")) == ["★★★"]
}

test "the lawyer drives one route after another beside the menu, and the keys don't steer" {
  set_time_limit(2m)
  tab = open_tab("/")
  tab.set_frame_rate(10)
  tab.key_down("left")
  wait(23s)
  expect tab.texts(css(".pile li")) == ["km/h", "km/h"] and tab.count(css(".stage .bus")) == 0
  wait(3s)
  expect tab.count(css(".stage .bus")) == 2 and tab.texts(css(".kmh")) == ["80"]
  expect tab.count(css(".ticket")) == 0
}

test "the menu keeps still for someone who has asked for less motion" {
  tab = open_tab("/")
  tab.set_reduced_motion(true)
  tab.reload()
  wait(1s)
  expect tab.texts(css(".clock")) == ["0.00 s"]
}

test "sliding over the finish line with Space held doesn't dismiss the ticket" {
  set_time_limit(2m)
  tab = start_line()
  drive(tab, "G510 GR44 G160 GR43 G440")
  tab.key_down("space")
  wait(1s)
  tab.key_repeat("space")
  tab.key_up("space")
  tab.click("Next route")
  expect tab.texts(css("h1")) == ["The Shortcuts"] and tab.count(css(".held")) == 0
}

test "a best time outlasts a reload and a worse drive" {
  set_time_limit(3m)
  tab = start_line()
  drive(tab, careless_drive)
  expect tab.is_visible("New best")
  tab.click("Drive again")
  drive(tab, "G1 50 {careless_drive}")
  expect tab.is_visible("Traffic ticket") and not tab.is_visible("New best")

  tab.reload()
  expect tab.texts(css(".best"))[..2] == ["★☆☆ 62.44 s", "No record"]
  tab.click("Drive")
  expect tab.texts(css("h1")) == ["The Shortcuts"]
}
