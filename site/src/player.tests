// Helpers that play the page as a person would, and read back what it shows.
import json
import test_tabs { BrowserTab, css, open_blank_tab, open_tab, wait }
import ./boxes { fit_in }
import ./dashcam/footage { Footage }
import ./dashcam/kept_drive { KeptDrive }
import ./drive/recording { play_back }
import ./drive/routes { Route }

const keys: [(u8, Str); 5] = [
  ('G', "up"), ('B', "down"), ('L', "left"), ('R', "right"), ('S', "space"),
]

pub fn keys_for(word: Str) -> List<Text> {
  keys.filter(key => word.has(key.0)).map(key => Text(key.1))
}

// Holds the keys for each word of a recording (see drive/recording.stet), from the start line.
pub fn drive(tab: BrowserTab, recording: Str) {
  // At this rate each frame is one tick.
  tab.set_frame_rate(50)
  var last_word = ""
  for word in recording.words() {
    for (letter, key) in keys {
      if word.has(letter) and not last_word.has(letter) { tab.key_down(key) }
      if last_word.has(letter) and not word.has(letter) { tab.key_up(key) }
    }

    ticks = word.bytes.filter(byte => byte.is_digit()).utf8_lossy().to_int() else panic("no count")
    wait(20ms * ticks)
    last_word = word
  }

  for (letter, key) in keys {
    if last_word.has(letter) { tab.key_up(key) }
  }
}

// Drives to the finish, and waits until the ticket's buttons work.
pub fn finish(tab: BrowserTab, recording: Str) {
  drive(tab, recording)
  wait(1s)
}

// This takes the first route flat out down the middle of the road, and so reads every sign.
pub const careless_drive = "G510 GR44 G160 GR43 G500"

// Sound needs Chromium, where a whole drive takes several times as long as in the simulated
// browser.
pub fn start_line(route: Str = "Ignorance Avenue", has_sound: Bool = false) -> BrowserTab {
  tab = open_tab("/")
  choose_route(tab, route)
  if not has_sound { tab.click("Turn the sound off") }
  tab
}

// Goes to a route's start line, by way of the menu if that isn't showing.
pub fn choose_route(tab: BrowserTab, route: Str) {
  if tab.count(css(".menu")) == 0 { tab.click("All routes") }
  tab.click(css(".routes strong", text: route))
}

// The lawyer's replay of the first route, which has just begun.
pub fn watch_lawyer() -> BrowserTab {
  tab = start_line()
  tab.set_frame_rate(50)
  tab.click("Watch your lawyer")
  tab
}

// The first route's start line, on a touch screen.
pub fn phone(width: Int, height: Int) -> BrowserTab {
  tab = open_blank_tab()
  tab.add_touch_screen()
  tab.visit("/")
  tab.resize(width, height)
  tab.set_frame_rate(50)
  tab.tap("Drive")
  tab
}

// Taps with a second finger, and leaves the first where it is.
pub fn tap_with_another(tab: BrowserTab, target: Str) {
  tab.finger_down(target, 10.0, 10.0, finger: 2)
  tab.finger_up(finger: 2)
}

// The pedals that are lit.
pub fn held(tab: BrowserTab) -> List<Text> { tab.texts(css(".held small")) }

pub fn choose_ghost(tab: BrowserTab, rival: Str) { tab.click(css(".options span", text: rival)) }

// Saves a drive as another tab would, which is much quicker than driving it.
pub fn keep_drive(tab: BrowserTab, route: Route, recording: Str, is_heard: Bool = true) {
  saved = json.encode(KeptDrive.of(Footage.of(route, play_back(recording))))
  tab.store(:local, "best-drive/{route.name}", saved, is_heard: is_heard)
}

// The numbers in an SVG attribute, such as "translate(8.00 -1.50) scale(2)".
pub fn numbers_in(attribute: Str) -> List<F64> {
  spaced = attribute.bytes.map(byte => if byte is '0'..='9' | '.' | '-' { byte } else { ' ' })
  spaced.utf8_lossy().words().list().filter_map(word => word.to_float())
}

// The time and the fines on the dashboard.
pub fn dials(tab: BrowserTab) -> List<Text> { tab.texts(css(".clock, .fines")) }

// What's drawn of a drive. The places move between ticks, and the readouts don't.
pub data Snapshot { places: List<Text?>, readouts: List<Text> }

pub fn snapshot(tab: BrowserTab) -> Snapshot {
  Snapshot {
    places: [
      tab.attribute(css(".stage"), "viewBox"),
      tab.attribute(css(".stage .car"), "transform"),
      tab.attribute(css(".stage .beam"), "d"),
      tab.attribute(css(".here"), "transform"),
    ],
    readouts: tab.texts(css(".dashboard, .signpost, .signpost.lit, .spent"))
      + [tab.attribute(css(".stage > .skids"), "d") else ""],
  }
}

const ghost_selectors: [(Str, Str); 5] = [
  ("car", ".ghost-car"), ("beam", ".ghost-beam"), ("dot", ".ghost-here"), ("gap", ".gap"),
  ("result", ".race"),
]

// Each part of a ghost that's drawn, such as "car dot gap". The dot is on the map, and the result
// is on the ticket.
pub fn ghost_parts(tab: BrowserTab) -> Text {
  ghost_selectors
    .flat_map(((part, selector)) => List.filled(tab.count(css(selector)), Text(part)))
    .join(" ")
}

// Whether this is whole on the part of the ticket's paper that's in sight.
pub fn is_in_sight(tab: BrowserTab, target: Str) -> Bool {
  fit_in(tab.bounding_boxes(target), tab.bounding_box(css(".ticket article")), margin: 0.01)
}

// The menu's best time for each route.
pub fn times_after_reload(tab: BrowserTab) -> List<Text> {
  tab.reload()
  tab.texts(css(".best"))
}

// Moves a replay's timeline to a tick.
pub fn jump(tab: BrowserTab, tick: Int) { tab.type("Timeline", "{tick}") }
