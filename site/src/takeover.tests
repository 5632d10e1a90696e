// Taking the wheel in a replay.
import test_tabs { BrowserTab, css, wait }
import ./drive/lawyer { recording_of }
import ./player {
  careless_drive, choose_route, dials, drive, finish, ghost_parts, held, jump, keep_drive, phone,
  snapshot, start_line, times_after_reload, watch_lawyer,
}

with test_tabs

const prompt = "Hold the gas to go on"

// The careless drive's dashcam, in a browser whose player has already matched the lawyer.
fn careless_dashcam() -> BrowserTab {
  tab = start_line()
  tab.store(:local, "best-times", `{"hundredths":{"avenue":2400}}`)
  keep_drive(tab, :avenue, recording_of(:avenue))
  finish(tab, careless_drive)
  tab.click("Watch the dashcam")
  tab
}

fn take_wheel_at(tab: BrowserTab, tick: Int) {
  jump(tab, tick)
  tab.press("t")
}

fn is_at_start_line(tab: BrowserTab) -> Bool {
  tab.is_visible("Hold the gas to start")
    and not tab.is_visible(prompt)
    and dials(tab) == ["0.00 s", "$0"]
}

fn notices(tab: BrowserTab) -> Int { tab.count(css(".toast, .police-lights")) }

fn records(tab: BrowserTab) -> List<Text?> {
  [tab.stored(:local, "best-times"), tab.stored(:local, "best-drive/avenue")]
}

test "after a takeover the car waits as long as it's left, and keeps its count of speeding" {
  set_time_limit(3m)
  tab = careless_dashcam()
  take_wheel_at(tab, 259)
  for pause in [0s, 30s] {
    wait(pause)
    expect dials(tab) == ["5.18 s", "$0"] and tab.texts(css(".kmh")) == ["80"]
    expect tab.texts(css(".bans")) == ["In force: Speed limit 30"]
    expect tab.texts(css(".prompt, .briefing")) == [prompt]
    expect tab.count(css("dialog, .transport, .rivals, .held")) == 0
  }

  drive(tab, "G1")
  expect dials(tab) == ["5.20 s", "$60"] and not tab.is_visible(prompt)
  expect tab.texts(css(".toast")) == ["Fined $60: Drove at 80 km/h (Speed limit 30)"]

  tab.press("r")
  expect dials(tab) == ["5.18 s", "$0"] and notices(tab) == 0 and tab.is_visible(prompt)
  drive(tab, "B1")
  expect tab.texts(css(".toast")) == ["Fined $58: Drove at 78 km/h (Speed limit 30)"]
}

test "a look that was under way reads nothing while the car waits, and goes on from there" {
  set_time_limit(3m)
  tab = careless_dashcam()
  take_wheel_at(tab, 184)
  drive(tab, "SL50")
  tab.press("escape")
  tab.hide()
  tab.show()
  expect dials(tab)[0] == "3.68 s" and tab.count(css(".pile li, dialog")) == 0
  expect tab.attribute(css(".ring"), "stroke-dasharray") == "14 15"
  drive(tab, "G1")
  expect dials(tab)[0] == "3.70 s" and tab.texts(css(".pile li")) == ["30"]
}

test "at a takeover the car stands as the replay showed it, and doesn't hop back as the clock starts" {
  tab = watch_lawyer()
  jump(tab, 240)
  wait(200ms)
  if each(false, true) { tab.click("Pause") }
  shown = snapshot(tab)
  tab.press("t")
  wait(1s)
  expect snapshot(tab) == shown and dials(tab)[0] == "5.00 s"
  tab.key_down("up")
  expect snapshot(tab) == shown and not tab.is_visible(prompt)
}

test "Slide and steering that are held at a takeover count from its first tick" {
  tab = watch_lawyer()
  jump(tab, 179)
  tab.press("right")
  expected = snapshot(tab)
  take_wheel_at(tab, 174)
  tab.key_down("space")
  tab.key_down("left")
  wait(1s)
  expect held(tab) == ["Left", "Slide"] and dials(tab)[0] == "3.48 s"

  // The car is drawn one tick late.
  drive(tab, "G7")
  expect snapshot(tab).places == expected.places
}

test "a takeover's ticket and dashcam cover the whole way, with no ghost and no old notice" {
  set_time_limit(3m)
  tab = careless_dashcam()
  tab.click("Back")
  ticket = tab.texts(css(".sums, .exhibit"))
  expect ghost_parts(tab) == "car beam dot gap result"
  tab.click("Watch the dashcam")
  take_wheel_at(tab, 600)
  expect dials(tab) == ["12.00 s", "$120"] and tab.count(css(".pile li")) == 2
  expect notices(tab) == 0 and ghost_parts(tab) == ""
  drive(tab, "G14")
  expect notices(tab) == 0 and ghost_parts(tab) == ""

  finish(tab, "G100 GR43 G500")
  expect tab.texts(css(".sums dd")) == ["$380", "24.44 s", "38.00 s", "62.44 s"]
  expect tab.texts(css(".exhibit figcaption"))[0] == "Lit and read at 3.70 s"
  expect tab.texts(css(".sums, .exhibit")) == ticket and ghost_parts(tab) == ""
  tab.click("Watch the dashcam")
  expect dials(tab)[0] == "0.00 s"
  expect tab.count(css(".marks .reading")) == 5 and tab.count(css(".marks .fine")) == 7
  tab.click("Back")
  tab.click("Drive again")
  expect is_at_start_line(tab) and ghost_parts(tab) == "car dot gap"
}

test "taking the wheel clears the replay's notice, and doesn't give it again" {
  tab = start_line()
  tab.set_frame_rate(50)
  keep_drive(tab, :avenue, careless_drive)
  tab.click("Watch your best drive")
  jump(tab, 259)
  wait(20ms)
  expect notices(tab) == 2
  tab.press("t")
  drive(tab, "G1")
  expect dials(tab) == ["5.22 s", "$60"] and notices(tab) == 0
}

test "a drive that's taken from the lawyer has the lawyer's keys, and then the player's" {
  set_time_limit(2m)
  tab = watch_lawyer()
  take_wheel_at(tab, 900)
  finish(tab, "B50 G600")
  expect tab.texts(css(".sums dd")) == ["$0", "25.58 s", "0.00 s", "25.58 s"]
  tab.click("Watch the dashcam")
  for (tick, pedals) in [(250, "Slide Gas"), (850, "Slide Gas"), (900, "Gas"), (901, "Brake")] {
    jump(tab, tick)
    expect held(tab).join(" ") == pedals
  }
}

const no_best_time = "You took the wheel in a replay, so this sets no best time."

test "no takeover sets a best time or is kept, from the lawyer's replay or an earlier takeover's" {
  set_time_limit(3m)
  tab = start_line()
  finish(tab, careless_drive)
  expect tab.is_visible("New best")
  before = records(tab)
  tab.click("Drive again")
  tab.click("Watch your lawyer")
  for (tick, rest) in [
    (1199, "G1"),
    (1190, "G10"),
    (1, recording_of(:avenue).replace("G174", "G173")),
  ] {
    take_wheel_at(tab, tick)
    finish(tab, rest)
    expect tab.texts(css(".final")) == ["24.00 s"] and tab.is_visible(no_best_time)
    expect not tab.is_visible("New best") and records(tab) == before
    tab.click("Watch the dashcam")
  }

  take_wheel_at(tab, 0)
  finish(tab, recording_of(:avenue))
  expect tab.is_visible("New best") and not tab.is_visible(no_best_time)
}

test "a takeover of the player's own drive sets no record, but a later drive from the start does" {
  set_time_limit(3m)
  tab = start_line()
  finish(tab, "G510 GR44 G160 GR43 G100 B50 G600")
  expect tab.texts(css(".final, .new-best")) == ["64.02 s", "New best"]
  before = records(tab)
  replay = each("Watch the dashcam", "Watch your best drive")
  if replay != "Watch the dashcam" { tab.click("Drive again") }
  tab.click(replay)
  take_wheel_at(tab, 857)
  finish(tab, "G500")
  expect tab.texts(css(".final, .new-best")) == ["62.44 s"] and records(tab) == before
  expect tab.is_visible(no_best_time)
  expect record_after_reload(tab) == ["★☆☆ 64.02 s", "Your best 64.02 s"]

  tab.click("Watch your best drive")
  take_wheel_at(tab, 0)
  finish(tab, careless_drive)
  expect tab.texts(css(".final, .new-best")) == ["62.44 s", "New best"]
  expect not tab.is_visible(no_best_time)
  expect record_after_reload(tab) == ["★☆☆ 62.44 s", "Your best 62.44 s"]
}

// The first route's best time and kept drive. This ends at its start line.
fn record_after_reload(tab: BrowserTab) -> List<Text> {
  best_time = times_after_reload(tab)[0]
  choose_route(tab, "Ignorance Avenue")
  [best_time, tab.texts(css(".options button"))[0]]
}

test "the wheel can't be taken at the finish, and at 0.00 s it gives the start line" {
  tab = watch_lawyer()
  uses_button = each(false, true)
  take_wheel_at(tab, 1200)
  expect tab.is_disabled("Take the wheel")
  expect tab.is_visible("Play") and dials(tab)[0] == "24.00 s" and not tab.is_visible(prompt)
  tab.press("left")
  if uses_button { tab.click("Take the wheel") } else { tab.press("t") }
  expect tab.is_visible(prompt) and dials(tab)[0] == "23.98 s"

  tab.press("r")
  tab.click("Watch your lawyer")
  if uses_button { tab.click("Take the wheel") } else { tab.press("t") }
  expect is_at_start_line(tab)
}

test "T does nothing outside a replay" {
  tab = watch_lawyer()
  take_wheel_at(tab, 1190)
  for step in ["wait", "drive", "pause", "ticket", "start line", "menu"] {
    match step {
      "drive" => drive(tab, "G5")
      "pause" => tab.click("Pause")
      "ticket" => {
        tab.click("Resume")
        finish(tab, "G5")
      }
      "start line" => tab.click("Drive again")
      "menu" => tab.click("All routes")
      else => {}
    }

    before = tab.screen()
    tab.press("t")
    expect tab.screen() == before
  }
}

test "R tries again from where the wheel was taken, and a second R goes to the start line" {
  set_time_limit(3m)
  tab = careless_dashcam()
  take_wheel_at(tab, 150)
  drive(tab, "GSL15 GS70")
  expect dials(tab)[0] == "4.70 s" and tab.count(css(".pile li")) == 0
  tab.press("r")
  drive(tab, "G34")
  expect tab.count(css(".pile li")) == 0
  drive(tab, "G1")
  expect dials(tab)[0] == "3.70 s" and tab.texts(css(".pile li")) == ["30"]
  tab.press("r")
  tab.press("r")
  expect is_at_start_line(tab) and ghost_parts(tab) == "car dot gap"

  // The start line has forgotten where the wheel was taken.
  drive(tab, "G10")
  expect ghost_parts(tab) == "car beam dot gap"
  tab.press("r")
  expect is_at_start_line(tab)
}

test "each way of starting over waits where the wheel was taken, and a held R goes no further" {
  tab = watch_lawyer()
  take_wheel_at(tab, 200)
  waiting = snapshot(tab)
  drive(tab, "GSR40")
  tab.key_down("left")
  way = each("R", "button", "paused R", "paused button")
  if way.starts_with("paused") { tab.click("Pause") }
  match way {
    "button" => tab.click("Start over")
    "paused button" => tab.click(css(".recess button", text: "Start over"))
    else => {
      tab.key_down("r")
      tab.key_repeat("r")
      tab.key_up("r")
    }
  }

  wait(1s)
  expect snapshot(tab) == waiting and tab.is_visible(prompt) and tab.count(css("dialog")) == 0
  expect held(tab) == ["Left"]
  if way.ends_with("R") { tab.press("r") } else { tab.click("Start over") }
  expect is_at_start_line(tab)
}

test "R goes to where the wheel was last taken, but from a ticket or its dashcam to the start line" {
  tab = watch_lawyer()
  take_wheel_at(tab, 1190)
  finish(tab, "G10")
  tab.click("Watch the dashcam")
  take_wheel_at(tab, 1195)
  drive(tab, "G2")
  tab.press("r")
  expect dials(tab)[0] == "23.90 s"

  finish(tab, "G5")
  expect tab.is_visible(no_best_time) and records(tab) == [none, none]
  way = each("ticket", "dashcam", "dashcam's button")
  if way != "ticket" { tab.click("Watch the dashcam") }
  if way == "dashcam's button" { tab.click("Start over") } else { tab.press("r") }
  expect is_at_start_line(tab)
}

test "leaving the route forgets where the wheel was taken" {
  tab = watch_lawyer()
  take_wheel_at(tab, 200)
  choose_route(tab, "The Shortcuts")
  drive(tab, "G10")
  tab.press("r")
  expect is_at_start_line(tab) and tab.texts(css("h1")) == ["The Shortcuts"]
}

test "a finger takes the wheel on a small phone, and drives on with the pedals" {
  set_time_limit(2m)
  (width, height) = each((320, 568), (568, 320))
  tab = phone(width, height)
  tab.tap("Watch your lawyer")
  wait(1s)
  tab.tap("Take the wheel")
  wait(1s)
  expect tab.is_visible(prompt) and dials(tab)[0] == "1.00 s" and tab.texts(css(".kmh")) == ["47"]
  tab.finger_down("Gas", 10.0, 10.0)
  wait(1s)
  expect dials(tab)[0] == "2.00 s" and tab.texts(css(".kmh")) == ["80"]
}
