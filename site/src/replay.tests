import test_tabs { BrowserTab, css, wait }
import ./drive/lawyer { recording_of }
import ./drive/recording { play_back }
import ./player {
  Snapshot, careless_drive, dials, drive, finish, held, jump, keys_for, snapshot, start_line,
  watch_lawyer,
}

with test_tabs

fn clock(tab: BrowserTab) -> Text { dials(tab)[0] }

test "a replay opens playing, and its buttons and keys pause it and step it" {
  tab = watch_lawyer()
  uses_keys = each(false, true)
  for (button, key, time) in [
    ("Pause", "space", "1.00 s"),
    ("Step forward", "right", "1.02 s"),
    ("Play", "space", "1.02 s"),
    ("Step back", "left", "2.00 s"),
    ("Step back", "left", "1.98 s"),
  ] {
    wait(1s)
    if uses_keys { tab.press(key) } else { tab.click(button) }
    expect clock(tab) == time
  }

  expect tab.count(css("dialog")) == 0
}

test "Space pauses a replay whichever button has the focus, and only an arrow repeats" {
  tab = watch_lawyer()
  tab.click("Step forward")
  tab.key_down("space")
  tab.key_repeat("space")
  tab.key_up("space")
  wait(1s)
  expect clock(tab) == "1.02 s"
  tab.key_down("right")
  tab.key_repeat("right")
  wait(1s)
  expect clock(tab) == "1.06 s"
}

test "at quarter speed, four seconds of watching move the clock by one" {
  tab = watch_lawyer()
  tab.click("Quarter speed")
  wait(4s)
  expect clock(tab) == "1.00 s" and tab.texts(css("[aria-pressed=true]")) == ["¼×"]
  tab.click("Full speed")
  wait(1s)
  expect clock(tab) == "2.00 s"
}

test "a replay's step stops at either end, and Play at the finish begins again" {
  set_time_limit(2m)
  tab = watch_lawyer()
  tab.press("left")
  expect clock(tab) == "0.00 s"
  tab.set_frame_rate(10)
  tab.press("space")
  wait(25s)
  tab.press("right")
  expect clock(tab) == "24.00 s"
  tab.set_frame_rate(50)
  tab.press("space")
  wait(1s)
  expect clock(tab) == "1.00 s"
}

test "leaving the window pauses a replay" {
  tab = watch_lawyer()
  wait(1s)
  tab.hide()
  tab.show()
  wait(1s)
  expect clock(tab) == "1.00 s" and tab.is_visible("Play") and not tab.is_visible("Resume")
}

test "no key or pedal drives the car behind a replay, and each way out leads to the start line" {
  tab = watch_lawyer()
  tab.key_down("up")
  tab.click("Gas")
  wait(1s)
  way_out = each("escape", "r", "Back", "My turn", "Start over")
  if way_out is "escape" | "r" { tab.press(way_out) } else { tab.click(way_out) }
  wait(1s)
  expect tab.is_visible("Hold the gas to start") and dials(tab) == ["0.00 s", "$0"]
  expect tab.count(css(".transport, .prompt, .held, .beam")) == 0
}

fn careless_ticket() -> BrowserTab {
  tab = start_line()
  finish(tab, careless_drive)
  tab
}

test "the dashcam marks each reading and fine, and any tick shows what was known then" {
  set_time_limit(2m)
  tab = careless_ticket()
  tab.click("Watch the dashcam")
  expect dials(tab) == ["0.00 s", "$0"] and tab.count(css(".ticket, .prompt")) == 0
  expect tab.count(css(".marks .reading")) == 5 and tab.count(css(".marks .fine")) == 7

  jump(tab, 184)
  expect clock(tab) == "3.68 s" and tab.count(css(".pile li")) == 0
  tab.press("right")
  expect tab.texts(css(".bans")) == ["In force: Speed limit 30"]
  jump(tab, 259)
  expect dials(tab) == ["5.18 s", "$0"]
  tab.press("right")
  expect dials(tab) == ["5.20 s", "$60"]

  jump(tab, 1222)
  expect dials(tab) == ["24.44 s", "$380"] and tab.count(css(".pile li")) == 5
  expect tab.count(css(".toast, .police-lights")) == 0
  jump(tab, 184)
  expect dials(tab) == ["3.68 s", "$0"] and tab.count(css(".pile li, .signpost .tag")) == 0

  tab.click("Quarter speed")
  tab.click("Play")
  wait(4s)
  expect clock(tab) == "4.68 s"
}

test "a notice comes only from playing through its tick, and a jump or leaving clears it" {
  set_time_limit(3m)
  tab = careless_ticket()
  tab.click("Watch the dashcam")
  jump(tab, 259)
  tab.press("right")
  expect dials(tab)[1] == "$60" and tab.count(css(".toast, .police-lights")) == 0
  tab.press("space")
  for way in ["jump", "step", "leave"] {
    jump(tab, 255)
    if tab.is_visible("Play") { tab.press("space") }
    wait(200ms)
    expect tab.texts(css(".toast")) == ["Fined $60: Drove at 80 km/h (Speed limit 30)"]
    expect tab.count(css(".police-lights")) == 1
    match way {
      "jump" => jump(tab, 270)
      "step" => tab.press("right")
      else => tab.press("escape")
    }

    expect tab.count(css(".toast, .police-lights")) == 0
  }
}

test "an exhibit's replay begins two seconds before its reading, and returns to the same ticket" {
  set_time_limit(2m)
  tab = careless_ticket()
  ticket = tab.texts(css(".ticket"))
  saved = tab.stored(:local, "best-times")
  expect tab.texts(css(".exhibit figcaption"))[1] == "Lit and read at 12.08 s"
  tab.click(css(".exhibit:nth-of-type(2) button", text: "Watch this"))
  expect dials(tab) == ["10.08 s", "$120"] and tab.count(css(".pile li")) == 2
  expect tab.texts(css(".bans")) == ["Nothing binds you."]
  tab.key_down("escape")
  tab.key_repeat("escape")
  tab.key_up("escape")
  expect tab.texts(css(".ticket")) == ticket and tab.is_visible("New best")

  // Playing through the finish doesn't enter the time again, which would make it an old best.
  tab.click("Watch the dashcam")
  jump(tab, 1200)
  wait(1s)
  expect dials(tab) == ["24.44 s", "$380"] and tab.count(css(".ticket")) == 0
  tab.click("Back")
  expect tab.texts(css(".ticket")) == ticket and tab.stored(:local, "best-times") == saved
  expect tab.count(css(".ticket.first-second")) == 0

  tab.click("Watch the dashcam")
  tab.press("r")
  expect tab.is_visible("Hold the gas to start") and dials(tab) == ["0.00 s", "$0"]
}

test "an exhibit's replay never begins before the start" {
  set_time_limit(2m)
  tab = start_line(route: "The Fine Print")
  finish(tab, "G61 GSL12 GSR12 G60 G405 GR44 G124 GR43 G448 GL44 G52 GL43 G600")
  expect tab.texts(css(".exhibit figcaption"))[0] == "Lit and read at 1.90 s"
  tab.click(css(".exhibit:first-of-type button"))
  expect clock(tab) == "0.00 s" and tab.is_visible("Pause")
}

// The first drive reads a sign twice and is fined, and the second slides past one.
test "however a replay's tick is reached, it shows what it did in the drive" {
  set_time_limit(3m)
  (watched, rest) = each(
    ("G180 G6 GSL10 GSR10 G100 G204 GR44", "G160 GR43 G500"),
    ("G174 GSL6 GS132 GSR12 GL18", recording_of(:avenue).cut_text("GL18").1 else ""),
  )
  tab = start_line()
  tab.set_frame_rate(50)
  var seen = List<(Int, Snapshot, List<Text>)>(), ticks = 0
  for word in watched.words() {
    for key in keys_for(word) { tab.key_down(key) }
    ticks += play_back(word).size
    wait(20ms * (play_back(word).size - 1))
    (readouts, pedals) = (snapshot(tab).readouts, held(tab))

    // The car is drawn one tick late, since a drive can't know its next.
    wait(20ms)
    seen.push((ticks - 1, Snapshot { ..snapshot(tab), readouts }, pedals))
    for key in keys_for(word) { tab.key_up(key) }
  }

  finish(tab, rest)
  tab.click("Watch the dashcam")
  for (at, drawn, pedals) in seen.reversed() + seen {
    for way in ["jump", "step back", "step forward", "play"] {
      jump(tab, match way {
        "jump" => at
        "step back" => at + 1
        else => at - 1
      })

      match way {
        "step back" => tab.press("left")
        "step forward" => tab.press("right")
        "play" => {
          tab.press("space")
          wait(20ms)
          tab.press("space")
        }
        else => {}
      }

      expect snapshot(tab) == drawn and held(tab) == pedals
    }
  }
}

test "a replay never pauses for idleness, and has none of the drive's pauses" {
  set_time_limit(3m)
  tab = start_line()
  drive(tab, "G1")
  tab.set_frame_rate(10)
  wait(25s)
  tab.click("Resume")
  finish(tab, "60 {careless_drive}")
  tab.click("Watch the dashcam")
  tab.set_frame_rate(10)
  wait(22s)
  expect clock(tab) == "22.00 s" and tab.is_visible("Pause")
}

test "the lawyer waits at the finish, until it's the player's turn" {
  set_time_limit(2m)
  tab = start_line()
  tab.set_frame_rate(10)
  tab.click("Watch your lawyer")
  wait(23s)
  expect tab.is_visible("Your lawyer is driving.") and tab.texts(css(".kmh")) == ["80"]
  wait(2s)
  expect tab.is_visible("Play") and tab.texts(css(".clock")) == ["24.00 s"]
  expect tab.count(css(".ticket")) == 0
  tab.click("My turn")
  expect tab.is_visible("Hold the gas to start") and tab.texts(css(".clock")) == ["0.00 s"]

  // The lawyer's time isn't the player's.
  tab.click("All routes")
  expect tab.texts(css(".best"))[0] == "No record"
}
