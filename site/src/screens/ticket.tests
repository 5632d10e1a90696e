import test_tabs { css, wait }
import ../boxes { cover_each_other, fit_in, window_box }
import ../drive/lawyer { recording_of }
import ../player { careless_drive, choose_ghost, drive, is_in_sight, start_line }

with test_tabs

// The car takes 85 ticks and 19 m to reach 80 km/h, and then goes 0.444 m a tick. So its lamp comes
// within 38 m of the first sign, which is at (104, 31), in tick 171, and has read it by tick 185.
test "the ticket cites each offense under its sign, with the moment that it was lit" {
  set_time_limit(2m)
  tab = start_line()
  drive(tab, careless_drive)
  expect tab.texts(css(".exhibit h3")) == ["Speed limit 30", "Speed limit 50", "Speed limit 20"]
  expect tab.texts(css(".exhibit .face")) == ["30", "50", "20"]
  expect tab.count(css(".exhibit .beam")) == 3 and tab.count(css(".exhibit .signpost.lit")) == 3
  expect tab.texts(css(".amount")) == ["$60", "$60", "$40", "$40", "$40", "$70", "$70"]
  expect tab.texts(css(".sums dd")) == ["$380", "24.44 s", "38.00 s", "62.44 s"]
  expect tab.texts(css(".rating p")) == ["★☆☆", "62.44 s", "New best", "★★ 40.50 s · ★★★ 27.00 s"]
  expect tab.count(css(".stamp")) == 0 and not tab.has_text(css(".ticket"), "In force since")

  first = ".exhibit:first-of-type"
  expect tab.texts(css("{first} figcaption")) == ["Lit and read at 3.70 s"]
  expect tab.texts(css("{first} .offense"))
    == ["Drove at 80 km/h at 5.20 s", "Drove at 80 km/h at 6.70 s"]
  expect tab.attribute(css("{first} .car"), "transform") == "translate(71.45 24.00) rotate(0.0)"
  expect tab.attribute(css("{first} .signpost"), "transform")
    == "translate(104.00 31.00) scale(0.062)"

  // Each photograph has its own moment. A tick of steering is 0.036 radians, and by the last sign
  // there have been 87 of them, which the court records as an aim of (-10000, 96).
  last_car = tab.attribute(css(".exhibit:last-of-type .car"), "transform") else ""
  expect last_car.ends_with("rotate(179.4)")

  wait(1s)
  tab.click("Drive again")
  expect tab.texts(css(".dashboard dd")) == ["0.00 s", "$0"] and tab.count(css(".pile li")) == 0
}

// These are the smallest windows, and one to each side of the ticket's breaks.
const ticket_windows: List<(Int, Int)> = [
  (1280, 800), (320, 568), (360, 640), (481, 568), (481, 705), (568, 320), (568, 416), (568, 417),
  (1920, 320), (1280, 705),
]

test "the ticket opens with its sums in sight, above the exhibits" {
  set_time_limit(5m)
  tab = start_line()
  choose_ghost(tab, "Lawyer")
  drive(tab, careless_drive)
  for (width, height) in ticket_windows {
    tab.resize(width, height)
    sums = tab.bounding_box(css(".sums"))
    expect is_in_sight(tab, css(".sums"))
    expect tab.bounding_boxes(css(".exhibit")).all(exhibit => exhibit.y > sums.y)
    parts = tab.bounding_boxes(css(".ticket :is(article, footer button)"))
    expect fit_in(parts, window_box(width, height)) and not cover_each_other(parts)
  }
}

// These are to each side of where an exhibit's words move under its photograph.
const narrow_windows: List<(Int, Int)> = [(560, 568), (561, 568), (576, 320)]

test "each photograph can be scrolled wholly into view, with its caption" {
  set_time_limit(5m)
  tab = start_line()
  drive(tab, careless_drive)
  for (width, height) in ticket_windows + narrow_windows {
    tab.resize(width, height)
    paper = tab.bounding_box(css(".ticket article"))
    for number in 1..=3 {
      figure = css(".exhibit:nth-of-type({number}) figure")
      tab.scroll_by(css(".ticket article"), 0.0, tab.bounding_box(figure).y - paper.y - 10.0)
      expect is_in_sight(tab, figure)
    }
  }
}

test "a fine is shown with the reading that it cites, when its sign was read twice" {
  set_time_limit(2m)
  tab = start_line()
  drive(tab, "G186 GSL10 GSR10 G304 GR44 G160 GR43 G500")
  expect tab.texts(css(".exhibit h3")) == ["Speed limit 30", "Speed limit 50", "Speed limit 20"]

  first = ".exhibit:first-of-type"
  expect tab.texts(css("{first} figcaption")) == ["Lit and read at 4.42 s"]
  expect tab.texts(css(".since")) == ["In force since 3.70 s"]
  expect tab.texts(css("{first} .offense"))
    == ["Drove at 80 km/h at 5.20 s", "Drove at 80 km/h at 6.70 s"]

  // That's 36 ticks and 16 m after the first reading.
  expect (tab.attribute(css("{first} .car"), "transform") else "").starts_with("translate(87.4")
}

test "a fine just after a second reading is shown with the warning that the first gave" {
  set_time_limit(2m)
  tab = start_line(route: "The Fine Print")
  drive(tab, "G61 GSL12 GSR12 G60 G405 GR44 G124 GR43 G448 GL44 G52 GL43 G600")

  first = ".exhibit:first-of-type"
  expect tab.texts(css("{first} .offense"))[0] == "Drove at 68 km/h at 1.92 s"
  expect tab.texts(css("{first} .amount"))[0] == "$58"
  expect tab.texts(css("{first} figcaption")) == ["Lit and read at 1.90 s"]
  expect tab.texts(css("{first} .since")) == ["In force since 0.30 s"]
}

test "a driver who keeps looking away has no case to answer" {
  set_time_limit(2m)
  tab = start_line()
  drive(tab, recording_of(:avenue))
  expect tab.texts(css(".stamp")) == ["No case to answer"] and tab.count(css(".exhibit")) == 0
  expect tab.texts(css(".sums dd")) == ["$0", "24.00 s", "0.00 s", "24.00 s"]
  expect tab.texts(css(".rating .stars")) == ["★★★"]
}

test "sliding over the finish line with Space held doesn't dismiss the ticket" {
  set_time_limit(2m)
  tab = start_line()
  drive(tab, "G510 GR44 G160 GR43 G440")
  tab.key_down("space")
  wait(2s)
  tab.key_repeat("space")
  tab.key_up("space")
  tab.click("Next route")
  expect tab.texts(css("h1")) == ["The Shortcuts"] and tab.count(css(".held")) == 0
}

// The careless drive, up to a fifth of a second past the line.
const just_finished = "G510 GR44 G160 GR43 G475"

test "a tap of Space that comes just too late for a slide doesn't dismiss the ticket" {
  set_time_limit(2m)
  tab = start_line()
  drive(tab, just_finished)
  tab.press("space")
  expect tab.is_visible("Traffic ticket")
}

// On a tall phone, the buttons of a short ticket appear just where the pedals were.
test "no driving key or touch dismisses a ticket in its first second, and after that they do" {
  set_time_limit(5m)
  tab = start_line()
  drive(tab, just_finished)
  if each("pointer", "keys") == "keys" {
    for key in ["up", "down", "left", "right", "w", "a", "s", "d", "space"] {
      wait(80ms)
      tab.press(key)
      expect tab.is_visible("Traffic ticket")
    }

    wait(100ms)
    tab.press("space")
  } else {
    // This is tall enough to show the exhibits' buttons too.
    tab.resize(700, 1500)
    ticket = tab.bounding_box(css(".ticket"))
    for button in tab.bounding_boxes(css(".ticket button")) {
      tab.point_at(css(".ticket"), button.x - ticket.x + 10.0, button.y - ticket.y + 10.0)
      tab.pointer_down()
      tab.pointer_up()
      expect tab.is_visible("Traffic ticket")
    }

    wait(820ms)
    tab.click("Drive again")
  }

  expect tab.is_visible("Hold the gas to start")
}

test "the last route's ticket cites the sign that said not to read it" {
  set_time_limit(3m)
  tab = start_line(route: "Contempt of Court")
  (before_last_swerve, _) = recording_of(:courthouse).cut_text("G126")
  drive(tab, "{before_last_swerve} G360")
  expect tab.texts(css(".exhibit h3")) == ["Do not read this sign"]
  expect tab.has_text(css(".offense"), "Read it anyway") and tab.texts(css(".amount")) == ["$99"]
  expect tab.texts(css(".ticket footer button"))
    == ["All routes", "Watch the dashcam", "Drive again"]
}
