const eastward = Beam { lamp: Point { x: 0, y: 0 }, aim: Point { x: 1, y: 0 } }
const bus = Blocker { left: 1000, top: -100, right: 1500, bottom: 100 }

fn is_lit(x: Int, y: Int, blockers: [Blocker] = []) -> Bool {
  eastward.lights(Point { x, y }, blockers)
}

test "the beam reaches 38 meters" {
  expect is_lit(3800, 0) and not is_lit(3801, 0)
  expect is_lit(3400, 1690) and not is_lit(3500, 1690)
}

test "the beam is a wedge that opens forward" {
  expect is_lit(2000, 1000) and is_lit(2000, -1000)
  expect not is_lit(2000, 1001) and not is_lit(2000, -1001)
  expect not is_lit(-2000, 0) and not is_lit(0, 0)
}

test "a bus shades only what's behind it" {
  expect not is_lit(2000, 0, blockers: [bus]) and not is_lit(2000, 200, blockers: [bus])
  expect is_lit(900, 0, blockers: [bus]) and is_lit(2000, 201, blockers: [bus])
}

type Small = Int where -4 <= it <= 4

// No line here spans more than 8, so it can meet an edge only at some 840th of its length.
test "a blocker is in between just when a walk along the line meets it" (
  ends: (Small, Small, Small, Small),
  edges: (Small, Small, Small, Small),
) {
  (from, to) = (Point { x: ends.0, y: ends.1 }, Point { x: ends.2, y: ends.3 })
  (left, right) = (min(edges.0, edges.1), max(edges.0, edges.1))
  (top, bottom) = (min(edges.2, edges.3), max(edges.2, edges.3))

  var is_met = false
  for step in 0..=840 {
    x = from.x * 840 + (to.x - from.x) * step
    y = from.y * 840 + (to.y - from.y) * step
    if left * 840 <= x <= right * 840 and top * 840 <= y <= bottom * 840 { is_met = true }
  }

  expect Blocker { left, top, right, bottom }.is_between(from, to) == is_met
}

// The wedge's edges are 26.57 degrees to each side of its middle.
test "the beam has the same reach and width whichever way it points" {
  lamp = Point { x: 7000, y: -3000 }
  for heading in 0..360 {
    beam = Beam { lamp, aim: Point { x: 0, y: 0 }.moved(F64(heading), 10_000.0) }
    for aside in [-26.5, 0.0, 26.5] {
      expect beam.lights(lamp.moved(F64(heading) + aside, 3799.0), [])
      expect not beam.lights(lamp.moved(F64(heading) + aside, 3801.0), [])
    }

    for aside in [-26.65, 26.65, 180.0] {
      expect not beam.lights(lamp.moved(F64(heading) + aside, 3000.0), [])
    }
  }
}

fn Point.moved(self, degrees: F64, distance: F64) -> Point {
  angle = degrees.to_radians()
  Point {
    x: @x + (angle.cos() * distance).round().to_int_clamped(),
    y: @y + (angle.sin() * distance).round().to_int_clamped(),
  }
}
