import test_tabs { BoundingBox, BrowserTab, css, wait }
import ../drive/lawyer { recording_of }
import ../drive/plane { Rectangle, Vector }
import ../drive/routes { Route }
import ../player {
  are_apart, choose_ghost, choose_route, drive, jump, keep_drive, numbers_in, phone, start_line,
  watch_lawyer,
}

with test_tabs

fn is_car_clear_of(tab: BrowserTab, notices: Str) -> Bool {
  car = tab.bounding_box(css(".stage .car"))
  not tab.bounding_boxes(css(notices)).any(notice => notice.overlaps(car))
}

test "four fines in a row don't hide the car in a small, square window" {
  set_time_limit(3m)
  tab = start_line(route: "Hearsay Canal")
  tab.resize(660, 600)
  drive(tab, "G380 GSR20 GS70")
  expect is_car_clear_of(tab, ".toast")
}

test "the first briefing doesn't hide the car on a phone" {
  set_time_limit(2m)
  tab = start_line()
  tab.resize(360, 640)
  expect is_car_clear_of(tab, ".briefing")
}

// These are the smallest windows, some of extreme shapes, and one to each side of the styles'
// breaks.
const windows: List<(Int, Int)> = [
  (320, 568), (320, 768), (320, 769), (360, 640), (405, 568), (406, 568), (480, 568), (481, 568),
  (559, 568), (560, 568), (560, 769), (568, 320), (568, 512), (568, 513), (576, 320), (576, 369),
  (576, 512), (641, 513), (660, 600), (740, 360), (768, 513), (769, 513), (770, 513), (928, 513),
  (928, 769), (929, 608), (929, 609), (928, 609), (929, 1301), (1280, 800), (1920, 320),
  (1920, 1080),
]

test "in any window, no route's briefing covers the car" {
  set_time_limit(5m)
  tab = start_line(route: each(Route.all).title)
  for (width, height) in windows {
    tab.resize(width, height)
    expect is_car_clear_of(tab, ".briefing")
  }
}

// In meters, how far the camera can be from the car, and the car's picture from its middle.
const longest_lead = 27.8
const car_radius = 4.3

test "the car never strays further from the middle of the stage than the longest lead" {
  set_time_limit(2m)
  tab = start_line()
  for word in recording_of(:avenue).words() {
    drive(tab, word)
    car = numbers_in(tab.attribute(css(".stage .car"), "transform") else "")
    frame = numbers_in(tab.attribute(css(".stage"), "viewBox") else "")
    middle = Vector { x: frame[0] + frame[2] / 2.0, y: frame[1] + frame[3] / 2.0 }
    expect (middle - Vector { x: car[0], y: car[1] }).length() <= longest_lead
  }
}

// Whether any of these covers a place where the car could be.
fn is_in_cars_way(tab: BrowserTab, boxes: [BoundingBox]) -> Bool {
  frame = numbers_in(tab.attribute(css(".stage"), "viewBox") else "")
  stage = tab.bounding_box(css(".stage"))
  middle = Vector { x: stage.x + stage.width / 2.0, y: stage.y + stage.height / 2.0 }
  range = (longest_lead + car_radius) * min(stage.width / frame[2], stage.height / frame[3])
  boxes.any(box => {
    cover = Rectangle {
      left: box.x,
      top: box.y,
      right: box.x + box.width,
      bottom: box.y + box.height,
    }

    (cover.nearest_to(middle) - middle).length() < range
  })
}

// The windows in which a notice covers a control, the map, or any place where the car could be.
fn crowded_windows(tab: BrowserTab, notices: Str) -> List<(Int, Int)> {
  windows.filter(((width, height)) => {
    tab.resize(width, height)
    boxes = tab.bounding_boxes(css(notices))
    controls = tab.bounding_boxes(css("nav button, .pedals button, .minimap, .transport, .pile"))
    is_in_cars_way(tab, boxes) or boxes.any(box => controls.any(it => it.overlaps(box)))
  })
}

// These give the most notices, the longest one, and one under four bans, which shrink the stage.
test "in any window, a fine's notice and the gap are clear of wherever the car could be" {
  set_time_limit(10m)
  (route, recording) = each(
    ("Hearsay Canal", "G380 GSR20 GS70"),
    ("Contempt of Court", "G500 GSR14 GS10"),
    ("Contempt of Court", "G654 GR44 G99 GR44 G130 GL44 G130 GR44 G10"),
  )
  tab = start_line(route: route)
  tab.resize(320, 568)
  choose_ghost(tab, "Lawyer")
  drive(tab, recording)
  expect crowded_windows(tab, ".toast, .gap") == []
}

test "and so is the notice that the lawyer is driving" {
  set_time_limit(3m)
  tab = watch_lawyer()
  expect crowded_windows(tab, ".notice") == []
}

// The windows in which one of a replay's controls is cut off, or covers another or the car.
fn crowded_replays(tab: BrowserTab) -> List<(Int, Int)> {
  windows.filter(((width, height)) => {
    tab.resize(width, height)
    boxes = tab.bounding_boxes(css("button, input, .minimap, .speedometer, .tray, .dashboard dl"))
    is_in_cars_way(tab, boxes) or not are_apart(boxes, width, height)
  })
}

// A touch screen has larger pedals.
fn start_line_with_or_without_touch() -> BrowserTab {
  if each(false, true) { phone(390, 844) } else { start_line() }
}

test "in any window, a replay's controls are clear of the car and of each other" {
  set_time_limit(5m)
  tab = start_line_with_or_without_touch()
  tab.click("Watch your lawyer")
  expect crowded_replays(tab) == []
}

// The first of these has the longest notice, and the second has one under four bans.
const fined_drives: List<(Int, Text)> = [
  (
    524,
    """
      G500 GSR14 GS10 GSL12 G96 GL12 GR54 G216 GSR6 GR36 GL6 G102 GL42 GR48 GL6 G114 GR60 GL18 G120
      GL48 GR18 GL12 G114 GL42 G222 GL60 GR18 G270 GL6 G156 GR24 GL36 GR18 G72
      """,
  ),
  (
    1199,
    """
      G654 GR44 G99 GR44 G130 GL44 G130 GR44 G10 GR42 GL60 GR42 GL18 GR12 GL12 GR54 G30 GL18 G96 GL42
      G162 GSL12 GL18 G222 GL60 GR18 G378 GR12 GSL12 GL12 GR30 GL24 GR12 G126
      """,
  ),
]

test "in any window, a replay's notices are clear of the car and the controls too" {
  set_time_limit(5m)
  (tick, recording) = each(fined_drives)
  tab = start_line(route: "Contempt of Court")
  keep_drive(tab, :courthouse, recording)
  tab.resize(320, 568)
  tab.click("Watch your best drive")
  jump(tab, tick - 65)
  wait(1300ms)
  expect tab.count(css(".toast")) > 0
  expect crowded_windows(tab, ".toast") == [] and crowded_replays(tab) == []
}

test "in any window, the choice of a ghost holds its buttons, and covers no other nor the car" {
  set_time_limit(5m)
  tab = start_line_with_or_without_touch()
  keep_drive(tab, :avenue, "9000 {recording_of(:avenue)}")
  expect tab.is_visible("204.00 s")
  crowded = windows.filter(((width, height)) => {
    tab.resize(width, height)
    panel = tab.bounding_box(css(".rivals"))
    others =
      tab.bounding_boxes(css("nav, .pedals button, .briefing, .minimap, .dashboard, .stage .car"))
    others.any(other => other.overlaps(panel))
      or tab.overflows_horizontally(css(".rivals"))
      or not are_apart(tab.bounding_boxes(css(".rivals button")), width, height)
  })

  expect crowded == []
}

// The wheel is taken under four bans, which shrink the stage.
test "in any window, the prompt to go on is clear of the car and the controls" {
  set_time_limit(5m)
  tab = start_line_with_or_without_touch()
  (tick, recording) = fined_drives[1]
  choose_route(tab, "Contempt of Court")
  keep_drive(tab, :courthouse, recording)
  tab.click("Watch your best drive")
  jump(tab, tick)
  tab.click("Take the wheel")
  expect tab.texts(css(".notice")) == ["Hold the gas to go on"]
  expect crowded_windows(tab, ".notice") == []
}
