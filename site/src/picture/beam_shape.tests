import ../drive/routes { Route }

fn is_inside(outline: [Vector], point: Vector) -> Bool {
  var crossings = 0
  for index, from in outline {
    to = outline[(index + 1) % outline.size]
    if (from.y > point.y) == (to.y > point.y) { continue }
    if point.x < from.x + (to.x - from.x) * (point.y - from.y) / (to.y - from.y) { crossings += 1 }
  }

  crossings % 2 == 1
}

test "the beam that's drawn is the one that reads signs, to within 30 cm" {
  shades = Route.shortcuts.town().shades()
  blockers = shades.map(shade => shade.to_blocker())
  pose = Pose {
    position: Vector { x: each(55.0, 84.0, 103.0), y: 120.5 },
    heading: each(0.0, 0.3, -0.6, -1.5, 3.0),
  }

  outline = beam_outline(pose, shades)
  var lit_count = 0
  for spot in 0..1600 {
    point = pose.position
      + Vector { x: F64(spot % 40) * 2.0 - 39.3, y: F64(spot / 40) * 2.0 - 39.9 }
    is_drawn = is_inside(outline, point)
    around = Rectangle.around(point, 0.6, 0.6).corners()
    expect (around[..] + [point]).any(
      near => pose.beam().lights(near.to_point(), blockers) == is_drawn
    )
    if is_drawn { lit_count += 1 }
  }

  expect lit_count > 0
}
