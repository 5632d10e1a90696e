import test_tabs { css }
import ../player { start_line, times_after_reload }

with test_tabs

test "the menu gives each best time its stars, and Drive opens the first route once all have one" {
  tab = start_line()
  tab.store(
    :local,
    "best-times",
    `{"hundredths":{"avenue":2700,"shortcuts":2392,"fine_print":6150,"blue_laws":3368,"canal":7351,"courthouse":5701}}`,
  )
  expect times_after_reload(tab)
    == ["★★★ 27.00 s", "★★★ 23.92 s", "★★☆ 61.50 s", "★★★ 33.68 s", "★☆☆ 73.51 s", "★★☆ 57.01 s"]
  tab.click("Drive")
  expect tab.texts(css("h1")) == ["Ignorance Avenue"]
}
