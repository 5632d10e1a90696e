import test_tabs { BrowserTab, css, wait }
import ./drive/lawyer { recording_of }
import ./player {
  careless_drive, choose_ghost, choose_route, dials, drive, finish, is_in_sight, jump, keep_drive,
  start_line, times_after_reload,
}

with test_tabs

const unsaved_time = "This time couldn't be saved, so it lasts only for this visit."
const unkept_drive = "This browser couldn't keep the drive."

// What the ticket says of the time and the drive.
fn verdict(tab: BrowserTab) -> List<Text> { tab.texts(css(".final, .new-best, .remark")) }

// Watches the best drive from the start line, and gives the time and the fines at its end.
fn best_drive(tab: BrowserTab) -> List<Text> {
  tab.click("Watch your best drive")
  jump(tab, (tab.attribute("Timeline", "max") else "").to_int() else panic("no last tick"))
  last = dials(tab)
  tab.click("Back")
  last
}

test "a best time outlasts a reload and a worse drive" {
  set_time_limit(3m)
  tab = start_line()
  drive(tab, careless_drive)
  expect tab.is_visible("New best")
  wait(1s)
  tab.click("Drive again")
  drive(tab, "G1 50 {careless_drive}")
  expect tab.is_visible("Traffic ticket") and not tab.is_visible("New best")

  tab.reload()
  expect tab.texts(css(".best"))[..2] == ["★☆☆ 62.44 s", "No record"]
  tab.click("Drive")
  expect tab.texts(css("h1")) == ["The Shortcuts"]
}

test "a finished drive outlasts a reload, and watching it enters no time" {
  set_time_limit(2m)
  tab = start_line()
  expect not tab.is_visible("Watch your best drive")
  drive(tab, careless_drive)
  tab.store(:local, "best-times", none)
  tab.reload()
  choose_route(tab, "Ignorance Avenue")
  expect best_drive(tab) == ["24.44 s", "$380"]

  tab.click("Watch your best drive")
  jump(tab, 1210)
  wait(1s)
  expect dials(tab) == ["24.44 s", "$380"] and tab.stored(:local, "best-times") is none
  tab.press("escape")
  expect tab.is_visible("Hold the gas to start")
}

test "a tie or a slower drive doesn't replace the kept one, even if another tab has only just kept it" {
  set_time_limit(3m)
  tab = start_line()
  older = each("G510 GR44 G160 GR43 G464 GL1", recording_of(:avenue))
  keep_drive(tab, :avenue, older, is_heard: false)
  saved = tab.stored(:local, "best-drive/avenue")
  drive(tab, careless_drive)
  expect tab.is_visible("Traffic ticket") and tab.stored(:local, "best-drive/avenue") == saved
}

test "a drive that another tab keeps is offered at once" {
  tab = start_line()
  keep_drive(tab, :avenue, careless_drive)
  expect best_drive(tab) == ["24.44 s", "$380"]
}

test "an old best time has no drive, and stays when a slower one is kept" {
  set_time_limit(3m)
  tab = start_line()
  tab.store(:local, "best-times", `{"hundredths":{"avenue":3000}}`)
  expect not tab.is_visible("Watch your best drive")
  drive(tab, careless_drive)
  expect tab.is_visible("Traffic ticket") and not tab.is_visible("New best")
  expect times_after_reload(tab)[0] == "★★☆ 30.00 s"
  choose_route(tab, "Ignorance Avenue")
  expect best_drive(tab) == ["24.44 s", "$380"]

  drive(tab, recording_of(:avenue))
  expect times_after_reload(tab)[0] == "★★★ 24.00 s"
  choose_route(tab, "Ignorance Avenue")
  expect best_drive(tab) == ["24.00 s", "$0"]
}

test "a damaged drive is absent, costs nothing else, and gives way to the next" {
  set_time_limit(3m)
  tab = start_line()
  tab.store(:local, "best-times", `{"hundredths":{"avenue":2400,"shortcuts":2392}}`)
  keep_drive(tab, :avenue, recording_of(:avenue))
  keep_drive(tab, :shortcuts, recording_of(:shortcuts))
  expect tab.is_visible("Watch your best drive")
  saved = tab.stored(:local, "best-drive/avenue") else ""
  tab.store(:local, "best-drive/avenue", each(saved[..600], saved.replace("mmmm", "m"), "nonsense"))

  expect times_after_reload(tab)[..2] == ["★★★ 24.00 s", "★★★ 23.92 s"]
  choose_route(tab, "The Shortcuts")
  expect best_drive(tab) == ["23.92 s", "$0"]
  choose_route(tab, "Ignorance Avenue")
  expect not tab.is_visible("Watch your best drive")
  drive(tab, careless_drive)
  tab.press("r")
  expect best_drive(tab) == ["24.44 s", "$380"]
}

test "a drive that can't be saved is owned up to, and costs no time and no other drive" {
  set_time_limit(2m)
  tab = start_line()
  tab.store(:local, "best-times", `{"hundredths":{"avenue":2000,"shortcuts":2392}}`)
  keep_drive(tab, :avenue, careless_drive)
  keep_drive(tab, :shortcuts, recording_of(:shortcuts))
  tab.set_storage_full(true)
  drive(tab, recording_of(:avenue))
  expect tab.is_visible(unkept_drive)

  expect times_after_reload(tab)[..2] == ["★★★ 20.00 s", "★★★ 23.92 s"]
  choose_route(tab, "The Shortcuts")
  expect best_drive(tab) == ["23.92 s", "$0"]
  choose_route(tab, "Ignorance Avenue")
  expect best_drive(tab) == ["24.44 s", "$380"]
}

test "a time that couldn't be saved is still the one to beat, and only its ticket says so" {
  set_time_limit(3m)
  tab = start_line()
  tab.store(:local, "best-times", `{"hundredths":{"shortcuts":2392}}`)
  tab.set_storage_full(true)
  drive(tab, careless_drive)
  expect tab.is_visible("New best") and tab.has_text(css(".ticket"), "time couldn't be saved")
  tab.press("r")
  drive(tab, "G510 GR44 G160 GR43 G100 B50 G600")
  expect verdict(tab) == ["64.02 s", unkept_drive]

  tab.set_storage_full(false)
  tab.press("r")
  drive(tab, recording_of(:avenue))
  expect verdict(tab) == ["24.00 s", "New best"]
  expect times_after_reload(tab)[..2] == ["★★★ 24.00 s", "★★★ 23.92 s"]
}

test "a failed save stays on its own ticket, and isn't on that of a takeover from its dashcam" {
  set_time_limit(2m)
  tab = start_line()
  tab.set_storage_full(true)
  finish(tab, careless_drive)
  expect verdict(tab) == ["62.44 s", "New best", unsaved_time, unkept_drive]
  tab.click("Watch the dashcam")
  tab.click("Back")
  expect verdict(tab) == ["62.44 s", "New best", unsaved_time, unkept_drive]

  tab.click("Watch the dashcam")
  jump(tab, 857)
  tab.press("t")
  expect dials(tab)[0] == "17.14 s"
  finish(tab, "G500")
  expect verdict(tab) == ["62.44 s", "You took the wheel in a replay, so this sets no best time."]
  tab.press("escape")
  expect tab.is_visible("Hold the gas to start")
  expect tab.texts(css(".options button"))[0] == "Your best none yet"
}

test "after a failed save, a tab neither takes in another tab's best time nor saves over it" {
  set_time_limit(2m)
  tab = start_line()
  tab.set_storage_full(true)
  finish(tab, careless_drive)
  tab.set_storage_full(false)
  tab.store(:local, "best-times", `{"hundredths":{"shortcuts":2392}}`)
  tab.click("All routes")
  expect tab.texts(css(".best"))[..2] == ["★☆☆ 62.44 s", "No record"]

  choose_route(tab, "Ignorance Avenue")
  drive(tab, recording_of(:avenue))
  expect verdict(tab) == ["24.00 s", "New best", unsaved_time]
  expect times_after_reload(tab)[..2] == ["No record", "★★★ 23.92 s"]
}

test "damaged best times are all absent, and cost no kept drive" {
  set_time_limit(2m)
  tab = start_line()
  keep_drive(tab, :avenue, careless_drive)
  tab.store(:local, "best-times", `{"hundredths":{"avenue":6244,"shortcuts":23`)
  expect times_after_reload(tab) == List.filled(6, Text("No record"))
  choose_route(tab, "Ignorance Avenue")
  expect tab.texts(css(".options [aria-pressed=true]")) == ["Your best 62.44 s"]

  drive(tab, "G510 GR44 G160 GR43 G100 B50 G600")
  expect verdict(tab) == ["64.02 s", "New best"]
  expect tab.texts(css(".race")) == ["+1.58 s against your 62.44 s drive"]
  expect times_after_reload(tab)[0] == "★☆☆ 64.02 s"
  choose_route(tab, "Ignorance Avenue")
  expect tab.texts(css(".options button"))[0] == "Your best 62.44 s"
}

test "with storage full, the ticket says that the time couldn't be saved, and nothing is in the way" {
  set_time_limit(5m)
  (width, height) = each((568, 320), (320, 568), (1280, 800))
  tab = start_line(has_sound: true)
  tab.resize(width, height)
  tab.set_storage_full(true)
  tab.click("Turn the sound off")
  choose_ghost(tab, "Lawyer")
  tab.click("Watch your lawyer")
  expect not tab.has_text(css("body"), "couldn't")
  tab.click("Back")
  finish(tab, careless_drive)
  expect tab.texts(css(".new-best, .remark")) == ["New best", unsaved_time, unkept_drive]
  expect is_in_sight(tab, css(".sums")) and is_in_sight(tab, css("p", text: unsaved_time))

  tab.click("Drive again")
  expect tab.texts(css(".options [aria-pressed=true] span")) == ["Lawyer"]
  expect tab.is_visible("Turn the sound on")
  tab.click("All routes")
  expect tab.texts(css(".best"))[0] == "★☆☆ 62.44 s"
  tab.reload()
  expect tab.texts(css(".best"))[0] == "No record"
}
