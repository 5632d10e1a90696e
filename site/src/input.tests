// Which held keys and fingers count: together, through a pause, and through starting over.
import test_tabs { BrowserTab, css, wait }
import ./player {
  dials, drive, held, jump, phone, snapshot, start_line, tap_with_another, watch_lawyer,
}

with test_tabs

fn hold_for(tab: BrowserTab, keys: [Str], ticks: Int) {
  for key in keys { tab.key_down(key) }
  wait(20ms * ticks)
}

test "a slide is carried through a pause" {
  tab = start_line()
  drive(tab, "G174 GSL6 GS132")
  unbroken = snapshot(tab)
  expect tab.texts(css(".kmh, .clock")) == ["80", "6.24 s"]

  tab.press("r")
  hold_for(tab, ["up"], 174)
  hold_for(tab, ["space", "left"], 6)
  tab.key_up("left")
  wait(20ms * 20)
  tab.press("escape")
  tab.press("escape")
  wait(20ms * 112)
  expect snapshot(tab) == unbroken
}

test "gas that's first pressed in a pause counts on resuming, and gas that's let go there doesn't" {
  tab = start_line()
  drive(tab, "G25")
  tab.press("escape")
  tab.key_down("up")
  tab.press("escape")
  wait(500ms)
  expect tab.texts(css(".kmh, .clock")) == ["47", "1.00 s"]

  tab.press("escape")
  tab.key_up("up")
  tab.press("escape")
  wait(1s)
  expect tab.texts(css(".kmh, .clock")) == ["38", "2.00 s"]
}

test "Slide and steering go on counting through R, and the car waits for a fresh press of the gas" {
  tab = watch_lawyer()
  jump(tab, 174)
  tab.press("t")
  hold_for(tab, ["space", "left", "up"], 10)
  first_try = snapshot(tab)
  if each("R", "button") == "R" { tab.press("r") } else { tab.click("Start over") }
  tab.key_repeat("up")
  wait(1s)
  expect dials(tab)[0] == "3.48 s" and held(tab) == ["Left", "Slide"]
  tab.key_up("up")
  hold_for(tab, ["up"], 10)
  expect snapshot(tab) == first_try
}

test "fingers on Slide and steering count through Start over, and are let go on any screen" {
  set_time_limit(2m)
  tab = phone(390, 844)
  tab.finger_down("Gas", 10.0, 10.0)
  tab.finger_down("Slide", 10.0, 10.0, finger: 3)
  tab.finger_down("Left", 10.0, 10.0, finger: 4)
  wait(200ms)
  tap_with_another(tab, "Start over")
  wait(200ms)
  expect dials(tab)[0] == "0.00 s" and held(tab) == ["Left", "Slide"]

  tab.finger_up()
  tab.finger_down("Gas", 10.0, 10.0)
  tap_with_another(tab, "Pause")
  tab.finger_up(finger: 3)
  tap_with_another(tab, "Resume")
  expect held(tab) == ["Left", "Gas"]

  tap_with_another(tab, "All routes")
  if each("lifted", "interrupted") == "lifted" {
    tab.finger_up(finger: 4)
  } else {
    tab.cancel_touch()
  }

  tap_with_another(tab, "Drive")
  expect tab.is_visible("Hold the gas to start") and held(tab).is_empty()
}

table Key | key_name: Str {
  gas     | "up"
  spare   | "w"
  brake   | "down"
  slide   | "space"
  left    | "left"
}

// A flip presses a key that's up, and lets go of one that's down.
type Move = flip(Key) | repeat(Key) | escape | start_over | look_aside | leave_window
type Moves = List<Move> where it.size <= 16

// Opens the highway code in a pause, or a replay at the start line.
fn look_aside(tab: BrowserTab) {
  if tab.count(css("dialog")) == 1 {
    tab.click("Highway code")
  } else if tab.count(css(".briefing")) == 1 {
    tab.click("Watch your lawyer")
  }
}

fn pedals_for(keys: [Key]) -> List<Text> {
  [(Key.left, "Left"), (Key.brake, "Brake"), (Key.slide, "Slide"), (Key.gas, "Gas")]
    .filter(((key, _)) => keys.has(key) or (key == :gas and keys.has(:spare)))
    .map(((_, pedal)) => Text(pedal))
}

test "wherever keys go down and up, the pedals are just those that are down" (moves: Moves) {
  set_time_limit(10m)
  tab = start_line()
  var down = List<Key>(), screen = "waiting"

  // The keys that were down as the window was left, and the gas or brake from before a wait.
  var lost = List<Key>(), stale = List<Key>()
  for move in moves {
    var is_fresh_press = false
    match move {
      :flip(key) if down.has(key) => {
        tab.key_up(key.key_name)
        down.retain(it => it != key)
      }
      :flip(key) => {
        tab.key_down(key.key_name)
        down.push(key)
        lost.retain(it => it != key)
        stale.retain(it => it != key)
        is_fresh_press = key is :gas | :spare | :brake
      }
      :repeat(key) => if down.has(key) {
        tab.key_repeat(key.key_name)
        lost.retain(it => it != key)
        if screen == "driving" { stale.retain(it => it != key) }
      }
      :escape => tab.press("escape")
      :start_over => tab.press("r")
      :look_aside => look_aside(tab)
      :leave_window => {
        tab.hide()
        tab.show()
        lost = copy down
      }
    }

    was_waiting = screen == "waiting"
    screen = if tab.count(css("dialog")) > 0 {
      "paused"
    } else if tab.count(css(".transport")) > 0 {
      "replay"
    } else if tab.count(css(".briefing")) > 0 {
      "waiting"
    } else {
      "driving"
    }

    if was_waiting { expect (screen == "driving") == is_fresh_press }
    if screen == "paused" { stale = [] }
    if screen == "waiting" { stale = down.filter(key => key is :gas | :spare | :brake) }
    if screen is "waiting" | "driving" {
      expect held(tab) == pedals_for(down.filter(key => not lost.has(key) and not stale.has(key)))
    }
  }
}

test "Left and Right cancel out, and the brake wins over the gas" {
  tab = start_line()
  drive(tab, "G100")
  straight_on = snapshot(tab)
  drive(tab, "B20")
  braked = snapshot(tab)

  tab.press("r")
  drive(tab, "G50")
  hold_for(tab, ["up", "left", "right"], 50)
  expect held(tab) == ["Gas"] and snapshot(tab) == straight_on
  hold_for(tab, ["down"], 20)
  expect held(tab) == ["Brake", "Gas"]
    and snapshot(tab) == braked
    and tab.texts(css(".kmh")) == ["43"]
}

test "the gas stays on until both of its keys are let go" {
  tab = start_line()
  tab.key_down("w")
  drive(tab, "G10")
  wait(2s)
  expect tab.texts(css(".kmh")) == ["80"]
}

test "a pause stops the clock, and only leaving the window lets go of the keys" {
  tab = start_line()
  drive(tab, "G50")
  tab.key_down("up")
  (way, kmh) = each(("key", "80"), ("button", "80"), ("another tab", "38"))
  match way {
    "key" => tab.press("escape")
    "button" => tab.click("Pause")
    else => {
      tab.hide()
      tab.show()
    }
  }

  wait(5s)
  expect tab.texts(css(".clock")) == ["1.00 s"] and tab.texts(css(".kmh")) == ["47"]
  tab.click("Resume")
  wait(1s)
  expect tab.texts(css(".kmh")) == [kmh]
}
