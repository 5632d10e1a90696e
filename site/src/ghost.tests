import test_tabs { BrowserTab, css, wait }
import ./drive/lawyer { recording_of }
import ./drive/recording { play_back }
import ./picture/paths { coordinates }
import ./player {
  careless_drive, choose_ghost, choose_route, dials, drive, finish, ghost_parts, jump, keep_drive,
  start_line,
}

with test_tabs

fn options(tab: BrowserTab) -> List<Text> { tab.texts(css(".options button")) }
fn chosen(tab: BrowserTab) -> List<Text> { tab.texts(css(".options [aria-pressed=true] span")) }
fn place(tab: BrowserTab, part: Str) -> Text? { tab.attribute(css(part), "transform") }

test "the ghost is at first the best drive, and where there's none there's no ghost" {
  tab = start_line()
  expect options(tab) == ["Your best none yet", "Lawyer 24.00 s", "None"]
  expect chosen(tab) == ["Your best"]
  drive(tab, "G10")
  expect ghost_parts(tab) == ""

  tab.press("r")
  keep_drive(tab, :avenue, careless_drive)
  expect options(tab)[0] == "Your best 62.44 s"
  drive(tab, "G10")
  expect ghost_parts(tab) == "car beam dot gap"

  tab.press("r")
  choose_ghost(tab, "None")
  drive(tab, "G10")
  expect ghost_parts(tab) == ""
}

test "the choice of ghost holds for every route and after a reload, but the menu has no ghost" {
  tab = start_line()
  choose_ghost(tab, "Lawyer")
  drive(tab, "G10")
  expect ghost_parts(tab) == "car beam dot gap"
  tab.click("All routes")
  wait(200ms)
  expect ghost_parts(tab) == ""

  tab.reload()
  choose_route(tab, "The Fine Print")
  expect chosen(tab) == ["Lawyer"] and options(tab)[1] == "Lawyer 36.90 s"
  tab.click("Watch your lawyer")
  wait(200ms)
  expect ghost_parts(tab) == ""
}

test "the ghost waits for the clock, moves tick for tick, and pauses with it" {
  set_time_limit(2m)
  tab = start_line()
  choose_ghost(tab, "Lawyer")
  wait(2s)
  expect place(tab, ".ghost-car") == place(tab, ".stage .car")
    and tab.count(css(".ghost-beam")) == 0
  for word in recording_of(:avenue).words().list()[..6] {
    drive(tab, word)
    tab.press("escape")
    wait(1s)
    expect place(tab, ".ghost-car") == place(tab, ".stage .car")
    expect place(tab, ".ghost-here") == place(tab, ".here")
    tab.click("Resume")
  }

  // What comes first is drawn underneath.
  expect tab.count(css(".ghost-car ~ .car")) == 1 and tab.count(css(".ghost-beam ~ .beam")) == 1
}

test "the ghost reads nothing, announces nothing, and stays at its finish" {
  set_time_limit(2m)
  tab = start_line()
  keep_drive(tab, :avenue, careless_drive)
  drive(tab, "B265")
  expect place(tab, ".ghost-car") == "translate(106.56 24.00) rotate(0.0)"
  expect tab.count(css(".signpost.lit, .signpost .tag, .excuse, .pile li, .toast, .police-lights"))
    == 0

  // Another tab's drive and choice are for the next start.
  keep_drive(tab, :avenue, recording_of(:avenue))
  tab.store(:local, "ghost", `"nobody"`)
  drive(tab, "B958")
  at_finish = Footage.of(:avenue, play_back(careless_drive)).frames[1222].car.pose
  expect place(tab, ".ghost-here") == "translate({coordinates(at_finish.position)})"
  drive(tab, "B50")
  expect place(tab, ".ghost-here") == "translate({coordinates(at_finish.position)})"
  expect dials(tab) == ["25.46 s", "$0"]
  tab.press("r")
  expect chosen(tab) == ["None"] and options(tab)[0] == "Your best 24.00 s"
}

fn gap(tab: BrowserTab) -> List<Text> { tab.texts(css(".gap b")) }

test "beating the best drive shows on the dashboard and the ticket, and makes the next ghost" {
  set_time_limit(3m)
  tab = start_line()
  expect gap(tab).is_empty()
  drive(tab, careless_drive)
  expect tab.is_visible("Traffic ticket") and tab.count(css(".race")) == 0
  tab.reload()
  choose_route(tab, "Ignorance Avenue")
  expect gap(tab) == ["0.00 s"]

  drive(tab, "G174 GSL6 GS5")
  expect dials(tab)[0] == "3.70 s" and tab.count(css(".pile li, .signpost .tag")) == 0
  drive(tab, "GS91")
  expect gap(tab) == ["0.00 s"]
  drive(tab, "GS1")
  expect gap(tab) == ["−6.00 s"]
  finish(tab, "GS35 {recording_of(:avenue).cut_text("GS132").1 else ""}")
  expect tab.texts(css(".sums dd")) == ["$0", "24.00 s", "0.00 s", "24.00 s"]
  expect tab.texts(css(".new-best, .race")) == ["New best", "−38.44 s against your 62.44 s drive"]

  tab.click("Drive again")
  expect options(tab)[0] == "Your best 24.00 s" and gap(tab) == ["0.00 s"]
  drive(tab, "G277")
  expect gap(tab) == ["+6.00 s"]
}

test "neither a ghost nor a pause changes a drive or its ticket, and its replay has neither" {
  set_time_limit(3m)
  tab = start_line()
  drive(tab, careless_drive)
  alone = tab.texts(css(".sums, .exhibit, .pile li"))
  tab.press("r")
  choose_ghost(tab, "Lawyer")
  for (leg, then) in [
    ("G276", "0.00 s"), ("G1", "+6.00 s"), ("G71", "+6.00 s"), ("G1", "+12.00 s"),
    ("G161 GR41", "+11.98 s"), ("GR1", "+12.26 s"),
  ] {
    drive(tab, leg)
    expect gap(tab) == [then]
  }

  tab.press("escape")
  wait(10s)
  tab.click("Resume")
  finish(tab, "GR2 G160 GR43 G500")
  expect tab.texts(css(".sums, .exhibit, .pile li")) == alone
  expect tab.count(css(".photograph :is(.ghost-car, .ghost-beam)")) == 0

  tab.click("Watch the dashcam")
  jump(tab, 550)
  wait(1s)
  expect dials(tab)[0] == "12.00 s" and ghost_parts(tab) == "" and gap(tab).is_empty()
  tab.click("Back")
  expect tab.texts(css(".race")) == ["+38.44 s against your lawyer's 24.00 s drive"]
}
