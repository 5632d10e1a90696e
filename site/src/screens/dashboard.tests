import test_tabs { css, wait }
import ../player { choose_route, drive, start_line }

with test_tabs

test "the dashboard shows what's been read, what's in force and what's owed" {
  tab = start_line()
  expect tab.texts(css(".bans")) == ["You've read nothing, so everything is legal."]
  tab.key_down("up")
  wait(6s)
  expect tab.texts(css(".bans")) == ["In force: Speed limit 30"]
  expect tab.texts(css(".over .kmh")) == ["80"] and tab.texts(css(".fines")) == ["$60"]
  expect tab.attribute(css(".forbidden"), "stroke-dasharray") == "0 30 80"
  expect tab.attribute(css(".needle"), "transform") == "rotate(120)"

  wait(3s)
  expect tab.texts(css(".pile li")) == ["30", "km/h"] and tab.texts(css(".pile .spent")) == ["30"]
  expect tab.texts(css(".bans")) == ["Nothing binds you."] and tab.texts(css(".fines")) == ["$120"]
  expect tab.count(css(".over, .forbidden")) == 0
}

test "the dashboard lists every ban in force, and a new route starts with its own signs" {
  tab = start_line(route: "Contempt of Court")
  drive(tab, "G370")
  expect tab.texts(css(".bans")) == ["In force: Speed limit 30 · No reading blue signs"]
  expect tab.count(css(".pile li")) == 3 and tab.texts(css(".pile .spent")) == ["50"]
  expect tab.texts(css(".fines")) == ["$80"]

  // This route's first sign stands in the same place as that one's.
  choose_route(tab, "Ignorance Avenue")
  drive(tab, "G190")
  expect tab.texts(css(".pile li")) == ["30"] and tab.texts(css(".fines")) == ["$0"]
}
