import test_tabs { css, wait }
import ../player { drive, start_line }

with test_tabs

test "the headlights come on with the gas, and read the sign ahead" {
  tab = start_line()
  expect tab.count(css(".beam")) == 0
  tab.key_down("up")
  wait(2s)
  expect tab.count(css(".beam")) == 1 and tab.count(css(".signpost .tag")) == 0
  wait(2s)
  expect tab.texts(css(".signpost:has(.tag) .face")) == ["30"]
}

test "a ring closes round just the sign that's being read" {
  tab = start_line()
  drive(tab, "G180")
  expect tab.texts(css(".signpost.lit")) == ["30"]
  expect tab.attribute(css(".ring"), "stroke-dasharray") == "10 15"
}

test "sliding past a sign leaves tire marks and an excuse, until the next try" {
  tab = start_line()
  drive(tab, "G160 GSL10 GS100")
  expect tab.texts(css(".excuse")) == ["What sign?"] and tab.count(css(".pile li")) == 0
  expect tab.attribute(css(".stage > .skids"), "d") != ""
  tab.press("r")
  expect tab.count(css(".excuse")) == 0 and tab.attribute(css(".stage > .skids"), "d") == ""
}
