import test_tabs { css, open_tab }

with test_tabs

test "the highway code lists every sign with its fine" {
  tab = open_tab("/")
  tab.click("Highway code")
  expect tab.count(css("tbody tr")) == 16
  fines = tab.texts(css("tbody tr > :last-child")).filter(fine => fine != "None")
  expect fines[2..] == [
    "$10 + $1 per km/h over, every 1.5 s",
    "$120",
    "$120",
    "$45 every 0.5 s",
    "$35",
    "$99, at most once a look",
  ]
  expect tab.has_text(css(".highway-code ol"), "Speeding and sliding each run up a count")
  expect tab.has_text(css(".highway-code ol"), "2 m out of a junction, and a shallower dip")
  expect tab.has_text(css(".highway-code ol"), "backing in can dodge a ban or run into one")
  tab.press("escape")
  expect tab.count(css("tbody tr")) == 0
}
