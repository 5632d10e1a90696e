import test_tabs { css, open_tab, wait }

with test_tabs

test "the lawyer drives one route after another beside the menu, and the keys don't steer" {
  set_time_limit(2m)
  tab = open_tab("/")
  tab.set_frame_rate(10)
  tab.key_down("left")
  wait(23s)
  expect tab.texts(css(".pile li")) == ["km/h", "km/h"] and tab.count(css(".stage .bus")) == 0
  wait(3s)
  expect tab.count(css(".stage .bus")) == 2 and tab.texts(css(".kmh")) == ["80"]
  expect tab.count(css(".ticket")) == 0
}

test "the menu keeps still for someone who has asked for less motion" {
  set_time_limit(2m)
  tab = open_tab("/")
  tab.set_reduced_motion(true)
  tab.reload()
  wait(1s)
  expect tab.texts(css(".clock")) == ["0.00 s"]
}
