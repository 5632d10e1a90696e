import test_tabs { css, wait }
import ../player { drive, start_line }

with test_tabs

test "the clock waits for the gas" {
  tab = start_line(route: "Blue Laws")
  expect tab.texts(css(".briefing small")) == ["Route 4 of 6 · ★★★ in 38.00 s"]
  drive(tab, "SL50")
  expect tab.texts(css(".clock")) == ["0.00 s"]
  expect tab.attribute(css(".here"), "transform") == "translate(8.00 152.00)"

  // A second at 13 m/s² is 0.0052 m × (1 + 2 + … + 50).
  drive(tab, "G50")
  expect tab.texts(css(".clock")) == ["1.00 s"] and tab.count(css(".briefing")) == 0
  wait(20ms)
  expect tab.attribute(css(".here"), "transform") == "translate(14.63 152.00)"
}

test "closing the highway code leaves the game paused" {
  tab = start_line()
  drive(tab, "G10")
  tab.press("escape")
  tab.click("Highway code")
  tab.press("escape")
  expect tab.is_visible("Resume") and tab.count(css("tbody")) == 0
}

test "starting over forgets everything that was read, paused or not" {
  tab = start_line()
  drive(tab, "G300")
  expect tab.texts(css(".fines")) == ["$60"]
  if each(false, true) { tab.press("escape") }
  tab.press("r")
  wait(1s)
  expect tab.texts(css(".dashboard dd")) == ["0.00 s", "$0"]
  expect tab.count(css(".pile li, .signpost .tag")) == 0
}
