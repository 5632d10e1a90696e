import test_tabs { css, open_tab, wait }
import ./player { choose_route, drive, start_line }

with test_tabs

test "the highway code lists every sign with its fine" {
  tab = open_tab("/")
  tab.click("Highway code")
  expect tab.count(css("tbody tr")) == 16
  fines = tab.texts(css("tbody tr > :last-child")).filter(fine => fine != "None")
  expect fines[2..] == [
    "$10 + $1 per km/h over, every 1.5 s",
    "$120",
    "$120",
    "$45 every 0.5 s",
    "$35",
    "$99, at most once a look",
  ]
  expect tab.has_text(css(".highway-code ol"), "Speeding and sliding each run up a count")
  expect tab.has_text(css(".highway-code ol"), "2 m out of a junction, and a shallower dip")
  expect tab.has_text(css(".highway-code ol"), "backing in can dodge a ban or run into one")
  tab.press("escape")
  expect tab.count(css("tbody tr")) == 0
}

test "the headlights come on with the gas, and read the sign ahead" {
  tab = start_line()
  expect tab.count(css(".beam")) == 0
  tab.key_down("up")
  wait(2s)
  expect tab.count(css(".beam")) == 1 and tab.count(css(".signpost .tag")) == 0
  wait(2s)
  expect tab.texts(css(".signpost:has(.tag) .face")) == ["30"]
}

test "a ring closes round just the sign that's being read" {
  tab = start_line()
  drive(tab, "G180")
  expect tab.texts(css(".signpost.lit")) == ["30"]
  expect tab.attribute(css(".ring"), "stroke-dasharray") == "10 15"
}

test "the dashboard shows what's been read, what's in force and what's owed" {
  tab = start_line()
  expect tab.texts(css(".bans")) == ["You've read nothing, so everything is legal."]
  tab.key_down("up")
  wait(6s)
  expect tab.texts(css(".bans")) == ["In force: Speed limit 30"]
  expect tab.texts(css(".over .kmh")) == ["80"] and tab.texts(css(".fines")) == ["$60"]
  expect tab.attribute(css(".forbidden"), "stroke-dasharray") == "0 30 80"
  expect tab.attribute(css(".needle"), "transform") == "rotate(120)"

  wait(3s)
  expect tab.texts(css(".pile li")) == ["30", "km/h"] and tab.texts(css(".pile .spent")) == ["30"]
  expect tab.texts(css(".bans")) == ["Nothing binds you."] and tab.texts(css(".fines")) == ["$120"]
  expect tab.count(css(".over, .forbidden")) == 0
}

test "the dashboard lists every ban in force, and a new route starts with its own signs" {
  tab = start_line(route: "Contempt of Court")
  drive(tab, "G370")
  expect tab.texts(css(".bans")) == ["In force: Speed limit 30 · No reading blue signs"]
  expect tab.count(css(".pile li")) == 3 and tab.texts(css(".pile .spent")) == ["50"]
  expect tab.texts(css(".fines")) == ["$80"]

  // This route's first sign stands in the same place as that one's.
  choose_route(tab, "Ignorance Avenue")
  drive(tab, "G190")
  expect tab.texts(css(".pile li")) == ["30"] and tab.texts(css(".fines")) == ["$0"]
}

test "the lawyer drives one route after another beside the menu, and the keys don't steer" {
  set_time_limit(2m)
  tab = open_tab("/")
  tab.set_frame_rate(10)
  tab.key_down("left")
  wait(23s)
  expect tab.texts(css(".pile li")) == ["km/h", "km/h"] and tab.count(css(".stage .bus")) == 0
  wait(3s)
  expect tab.count(css(".stage .bus")) == 2 and tab.texts(css(".kmh")) == ["80"]
  expect tab.count(css(".ticket")) == 0
}

test "the menu keeps still for someone who has asked for less motion" {
  set_time_limit(2m)
  tab = open_tab("/")
  tab.set_reduced_motion(true)
  tab.reload()
  wait(1s)
  expect tab.texts(css(".clock")) == ["0.00 s"]
}

test "reading a blue sign is fined once the ban on it has been read" {
  tab = start_line(route: "Blue Laws")
  tab.key_down("up")
  wait(4s)
  expect tab.texts(css(".bans")) == ["In force: No reading blue signs"]
  expect tab.texts(css(".toast")) == ["Fined $35: Read “Parking” (No reading blue signs)"]
}

test "random clicks and keys never break the page" {
  set_time_limit(5m)
  tab = start_line()
  tab.set_frame_rate(10)
  tab.run_random_steps(60)
}
