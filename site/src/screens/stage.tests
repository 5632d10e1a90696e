import test_tabs { BrowserTab, css }
import ../player { drive, start_line }

with test_tabs

fn is_car_clear_of(tab: BrowserTab, notices: Str) -> Bool {
  car = tab.bounding_box(css(".stage .car"))
  not tab.bounding_boxes(css(notices)).any(notice => notice.overlaps(car))
}

test "four fines in a row don't hide the car in a small, square window" {
  set_time_limit(3m)
  tab = start_line(route: "Hearsay Canal")
  tab.resize(660, 600)
  drive(tab, "G380 GSR20 GS70")
  expect is_car_clear_of(tab, ".toast")
}

test "the first briefing doesn't hide the car on a phone" {
  set_time_limit(2m)
  tab = start_line()
  tab.resize(360, 640)
  expect is_car_clear_of(tab, ".briefing")
}
