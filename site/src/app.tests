import test_tabs { css, open_tab, wait }

with test_tabs

test "the highway code lists every sign with its fine" {
  tab = open_tab("/")
  tab.click("Highway code")
  expect tab.count(css("tbody tr")) == 16
  fines = tab.texts(css("tbody tr > :last-child")).filter(fine => fine != "None")
  expect fines[2..]
    == ["$10 + $1 per km/h over, every 1.5 s", "$120", "$120", "$45 every 0.5 s", "$35", "$99"]
  tab.press("escape")
  expect tab.count(css("tbody tr")) == 0
}

test "the headlights come on with the gas, and read the sign ahead" {
  tab = open_tab("/")
  expect tab.count(css(".beam")) == 0
  tab.key_down("up")
  wait(2s)
  expect tab.count(css(".beam")) == 1 and tab.count(css(".signpost .tag")) == 0
  wait(2s)
  expect tab.texts(css(".signpost:has(.tag) .face")) == ["30"]
}

test "the dashboard shows what's been read, what's in force and what's owed" {
  tab = open_tab("/")
  expect tab.texts(css(".bans")) == ["You've read nothing, so everything is legal."]
  tab.key_down("up")
  wait(6s)
  expect tab.texts(css(".bans")) == ["In force: Speed limit 30"]
  expect tab.texts(css(".over .kmh")) == ["80"] and tab.texts(css(".fines")) == ["$60"]
  expect tab.attribute(css(".forbidden"), "stroke-dasharray") == "0 30 80"
  expect tab.attribute(css(".needle"), "transform") == "rotate(120)"

  wait(3s)
  expect tab.texts(css(".pile li")) == ["30", "km/h"] and tab.texts(css(".pile .spent")) == ["30"]
  expect tab.texts(css(".bans")) == ["Nothing binds you."] and tab.texts(css(".fines")) == ["$120"]
  expect tab.count(css(".over, .forbidden")) == 0
}
