// What fits and what covers what, over the road and on the dashboard. The ticket has its own tests.
import test_tabs { BoundingBox, BrowserTab, css, wait }
import ../boxes { cover_any, cover_each_other, fit_in, window_box }
import ../drive/lawyer { recording_of }
import ../drive/plane { Rectangle, Vector }
import ../drive/routes { Route }
import ../player {
  choose_ghost, choose_route, drive, jump, keep_drive, numbers_in, phone, start_line, watch_lawyer,
}

with test_tabs

// These are the smallest windows that the page is made for, some of extreme shapes, and one to each
// side of the styles' breaks.
const windows: List<(Int, Int)> = [
  (320, 568), (320, 577), (320, 768), (320, 769), (360, 640), (405, 568), (406, 568), (480, 568),
  (480, 640), (481, 568), (481, 640), (559, 568), (560, 568), (560, 769), (568, 320), (568, 512),
  (568, 513), (575, 320), (576, 320), (576, 369), (576, 512), (640, 600), (641, 513), (660, 600),
  (740, 360), (768, 513), (769, 513), (770, 513), (928, 513), (928, 609), (928, 769), (929, 513),
  (929, 608), (929, 609), (929, 1301), (1280, 800), (1920, 320), (1920, 1080),
]

// These are under 320x568 or 568x320. The car may be covered there, but words and buttons may not.
const undersized_windows: List<(Int, Int)> = [
  (320, 480), (360, 512), (360, 513), (559, 480), (560, 320), (640, 300),
]

// Whether there's a match for `inner`, and each one lies inside `outer`, to the nearest pixel.
fn holds(tab: BrowserTab, outer: Str, inner: Str) -> Bool {
  fit_in(tab.bounding_boxes(css(inner)), tab.bounding_box(css(outer)), margin: -0.99)
}

fn covers(tab: BrowserTab, upper: Str, lower: Str) -> Bool {
  (uppers, lowers) = (tab.bounding_boxes(css(upper)), tab.bounding_boxes(css(lower)))
  expect not uppers.is_empty() and not lowers.is_empty()
  cover_any(uppers, lowers)
}

test "the controls and the dashboard fit a phone either way up" {
  set_time_limit(2m)
  (width, height) = each((360, 640), (740, 360))
  tab = start_line()
  tab.resize(width, height)
  boxes = tab.bounding_boxes(css("button, .briefing, .dashboard dd, .speedometer"))
  expect fit_in(boxes, window_box(width, height))
}

test "the briefing holds its words on a short phone that's upright" {
  set_time_limit(2m)
  tab = start_line()
  tab.resize(360, 510)
  expect holds(tab, ".briefing", ".briefing p")
}

test "in any window, the briefing or the lawyer's prompt holds its words and covers no button" {
  set_time_limit(3m)
  tab = start_line()
  box = each(".briefing", ".prompt")
  if box == ".prompt" { tab.click("Watch your lawyer") }
  for (width, height) in windows + undersized_windows {
    tab.resize(width, height)
    expect holds(tab, box, "{box} *") and holds(tab, ".windshield", box)
    expect not covers(tab, box, "nav button, .pedals button, .dashboard")
  }
}

test "a small phone's dashboard doesn't cut off the third ban" {
  set_time_limit(3m)
  tab = start_line(route: "Contempt of Court")
  drive(tab, "G654 GR44 G20")
  tab.resize(320, 568)
  expect tab.has_text(css(".bans"), "No right turn") and holds(tab, "main", ".bans strong")
}

test "in any window, the dashboard shows the whole list of bans" {
  set_time_limit(5m)
  tab = start_line(route: "Contempt of Court")
  drive(tab, "G654 GR44 G99 GR44 G130 GL44 G130 GR44 G10")
  expect tab.texts(css(".bans strong"))
    == ["Speed limit 30 · No reading blue signs · No right turn · No sliding"]
  for (width, height) in windows + undersized_windows {
    tab.resize(width, height)
    expect holds(tab, ".bans", ".bans strong") and holds(tab, ".dashboard", ".tray")
    expect holds(tab, "main", ".dashboard")
  }
}

test "on a phone that's held sideways, a fine is announced clear of the road" {
  set_time_limit(3m)
  tab = start_line()
  drive(tab, "G280")
  for (width, height) in (windows + undersized_windows).filter(size => size.1 <= 360) {
    tab.resize(width, height)

    // The car and the road ahead of it are always in the square at the middle of the stage.
    (toast, stage) = (tab.bounding_box(css(".toast")), tab.bounding_box(css(".stage")))
    expect toast.x + toast.width
      <= (stage.width - stage.height) / 2.0
      < tab.bounding_box(css(".stage .car")).x
  }
}

test "four fines in a row don't hide the car in a small, square window" {
  set_time_limit(3m)
  tab = start_line(route: "Hearsay Canal")
  tab.resize(660, 600)
  drive(tab, "G380 GSR20 GS70")
  expect not covers(tab, ".toast", ".stage .car")
}

test "the first briefing doesn't hide the car on a phone" {
  set_time_limit(2m)
  tab = start_line()
  tab.resize(360, 640)
  expect not covers(tab, ".briefing", ".stage .car")
}

test "in any window, no route's briefing covers the car" {
  set_time_limit(5m)
  tab = start_line(route: each(Route.all).title)
  for (width, height) in windows {
    tab.resize(width, height)
    expect not covers(tab, ".briefing", ".stage .car")
  }
}

// In meters, how far the camera can be from the car, and the car's picture from its middle.
const longest_lead = 27.8
const car_radius = 4.3

test "the car never strays further from the middle of the stage than the longest lead" {
  set_time_limit(2m)
  tab = start_line()
  for word in recording_of(:avenue).words() {
    drive(tab, word)
    car = numbers_in(tab.attribute(css(".stage .car"), "transform") else "")
    frame = numbers_in(tab.attribute(css(".stage"), "viewBox") else "")
    middle = Vector { x: frame[0] + frame[2] / 2.0, y: frame[1] + frame[3] / 2.0 }
    expect (middle - Vector { x: car[0], y: car[1] }).length() <= longest_lead
  }
}

// Whether any of these covers a place where the car could be.
fn is_in_cars_way(tab: BrowserTab, boxes: [BoundingBox]) -> Bool {
  frame = numbers_in(tab.attribute(css(".stage"), "viewBox") else "")
  stage = tab.bounding_box(css(".stage"))
  middle = Vector { x: stage.x + stage.width / 2.0, y: stage.y + stage.height / 2.0 }
  range = (longest_lead + car_radius) * min(stage.width / frame[2], stage.height / frame[3])
  boxes.any(box => {
    cover = Rectangle {
      left: box.x,
      top: box.y,
      right: box.x + box.width,
      bottom: box.y + box.height,
    }

    (cover.nearest_to(middle) - middle).length() < range
  })
}

// The windows in which a notice covers a control, the map, or any place where the car could be.
fn crowded_windows(tab: BrowserTab, notices: Str) -> List<(Int, Int)> {
  windows.filter(((width, height)) => {
    tab.resize(width, height)
    boxes = tab.bounding_boxes(css(notices))
    controls = tab.bounding_boxes(css("nav button, .pedals button, .minimap, .transport, .pile"))
    is_in_cars_way(tab, boxes) or cover_any(boxes, controls)
  })
}

// These give the most notices, the longest one, and one under four bans, which shrink the stage.
test "in any window, a fine's notice and the gap are clear of wherever the car could be" {
  set_time_limit(10m)
  (route, recording) = each(
    ("Hearsay Canal", "G380 GSR20 GS70"),
    ("Contempt of Court", "G500 GSR14 GS10"),
    ("Contempt of Court", "G654 GR44 G99 GR44 G130 GL44 G130 GR44 G10"),
  )
  tab = start_line(route: route)
  tab.resize(320, 568)
  choose_ghost(tab, "Lawyer")
  drive(tab, recording)
  expect crowded_windows(tab, ".toast, .gap") == []
}

test "in any window, the prompt that the lawyer is driving is clear of the car and the controls" {
  set_time_limit(3m)
  tab = watch_lawyer()
  expect crowded_windows(tab, ".prompt") == []
}

// The windows in which one of a replay's controls is cut off, or covers another or the car.
fn crowded_replays(tab: BrowserTab) -> List<(Int, Int)> {
  windows.filter(((width, height)) => {
    tab.resize(width, height)
    boxes = tab.bounding_boxes(css("button, input, .minimap, .speedometer, .tray, .dashboard dl"))
    is_in_cars_way(tab, boxes)
      or cover_each_other(boxes)
      or not fit_in(boxes, window_box(width, height))
  })
}

// A touch screen has larger pedals.
fn start_line_with_or_without_touch() -> BrowserTab {
  if each(false, true) { phone(390, 844) } else { start_line() }
}

test "in any window, a replay's controls are clear of the car and of each other" {
  set_time_limit(5m)
  tab = start_line_with_or_without_touch()
  tab.click("Watch your lawyer")
  expect crowded_replays(tab) == []
}

// The first of these has the longest notice, and the second has one under four bans.
const fined_drives: List<(Int, Text)> = [
  (
    524,
    """
      G500 GSR14 GS10 GSL12 G96 GL12 GR54 G216 GSR6 GR36 GL6 G102 GL42 GR48 GL6 G114 GR60 GL18 G120
      GL48 GR18 GL12 G114 GL42 G222 GL60 GR18 G270 GL6 G156 GR24 GL36 GR18 G72
      """,
  ),
  (
    1199,
    """
      G654 GR44 G99 GR44 G130 GL44 G130 GR44 G10 GR42 GL60 GR42 GL18 GR12 GL12 GR54 G30 GL18 G96 GL42
      G162 GSL12 GL18 G222 GL60 GR18 G378 GR12 GSL12 GL12 GR30 GL24 GR12 G126
      """,
  ),
]

test "in any window, a replay's notices are clear of the car and the controls" {
  set_time_limit(5m)
  (tick, recording) = each(fined_drives)
  tab = start_line(route: "Contempt of Court")
  keep_drive(tab, :courthouse, recording)
  tab.resize(320, 568)
  tab.click("Watch your best drive")
  jump(tab, tick - 65)
  wait(1300ms)
  expect tab.count(css(".toast")) > 0
  expect crowded_windows(tab, ".toast") == [] and crowded_replays(tab) == []
}

test "in any window, the choice of a ghost holds its buttons, and covers no other nor the car" {
  set_time_limit(5m)
  tab = start_line_with_or_without_touch()
  keep_drive(tab, :avenue, "9000 {recording_of(:avenue)}")
  expect tab.is_visible("204.00 s")
  crowded = windows.filter(((width, height)) => {
    tab.resize(width, height)
    buttons = tab.bounding_boxes(css(".rivals button"))
    covers(tab, ".rivals", "nav, .pedals button, .briefing, .minimap, .dashboard, .stage .car")
      or tab.overflows_horizontally(css(".rivals"))
      or cover_each_other(buttons)
      or not fit_in(buttons, window_box(width, height))
  })

  expect crowded == []
}

// The wheel is taken under four bans, which shrink the stage.
test "in any window, the prompt to go on is clear of the car and the controls" {
  set_time_limit(5m)
  tab = start_line_with_or_without_touch()
  (tick, recording) = fined_drives[1]
  choose_route(tab, "Contempt of Court")
  keep_drive(tab, :courthouse, recording)
  tab.click("Watch your best drive")
  jump(tab, tick)
  tab.click("Take the wheel")
  expect tab.texts(css(".prompt")) == ["Hold the gas to go on"]
  expect crowded_windows(tab, ".prompt") == []
}
