// What a headlight can see. Lengths are whole centimeters, so that every answer is exact.

pub const reach = 3800

// The beam is a wedge, each of whose edges moves out by one for every `taper` that it goes forward.
pub const taper = 2

// A town fits in 100 km each way, and within that no product here can overflow.
pub const farthest = 10_000_000
pub type Coordinate = Int where -farthest <= it <= farthest

pub data Point { x: Coordinate, y: Coordinate }

// Something that stops light, such as a house or a bus. Its edges are part of it.
pub data Blocker { left: Coordinate, top: Coordinate, right: Coordinate, bottom: Coordinate }

// `aim` is a direction, and its length doesn't matter.
pub data Beam { lamp: Point, aim: Point }

pub fn Beam.lights(self, target: Point, blockers: [Blocker]) -> Bool {
  @covers(target) and not blockers.any(blocker => blocker.is_between(@lamp, target))
}

// Whether the beam would reach the target on open ground.
fn Beam.covers(self, target: Point) -> Bool {
  (x, y) = (target.x - @lamp.x, target.y - @lamp.y)
  ahead = @aim.x * x + @aim.y * y
  aside = @aim.x * y - @aim.y * x
  x * x + y * y <= reach * reach and ahead > 0 and aside.abs() * taper <= ahead
}

// A line misses a rectangle only if it stays beyond one edge, or has all four corners on one side.
fn Blocker.is_between(self, from: Point, to: Point) -> Bool {
  if max(from.x, to.x) < @left or min(from.x, to.x) > @right { return false }
  if max(from.y, to.y) < @top or min(from.y, to.y) > @bottom { return false }

  (a, b) = (side(from, to, @left, @top), side(from, to, @right, @top))
  (c, d) = (side(from, to, @left, @bottom), side(from, to, @right, @bottom))
  min(min(a, b), min(c, d)) <= 0 <= max(max(a, b), max(c, d))
}

// This is positive on one side of the line, negative on the other, and zero on it.
fn side(from: Point, to: Point, x: Coordinate, y: Coordinate) -> Int {
  (to.x - from.x) * (y - from.y) - (to.y - from.y) * (x - from.x)
}

// Whether the blocker holds the point that's `part / whole` of the way along a line.
spec fn holds(blocker: Blocker, from: Point, to: Point, part: Int, whole: Int) -> Bool {
  x = from.x * whole + (to.x - from.x) * part
  y = from.y * whole + (to.y - from.y) * part
  blocker.left * whole <= x <= blocker.right * whole
    and blocker.top * whole <= y <= blocker.bottom * whole
}

// No point on the way from the lamp to something that it lights is in any blocker.
pub proof fn light_passes_through_nothing(
  beam: Beam,
  target: Point,
  blockers: [Blocker],
  part: Int,
  whole: Int,
) {
  require 0 <= part <= whole and whole > 0
  require beam.lights(target, blockers)
  claim every blocker in blockers { not holds(blocker, beam.lamp, target, part, whole) }

  prove every blocker in blockers { not holds(blocker, beam.lamp, target, part, whole) } by {
    is_between_if_it_holds(blocker, beam.lamp, target, part, whole)
  }
}

proof fn is_between_if_it_holds(blocker: Blocker, from: Point, to: Point, part: Int, whole: Int) {
  require 0 <= part <= whole and whole > 0
  claim if holds(blocker, from, to, part, whole) { blocker.is_between(from, to) }

  if holds(blocker, from, to, part, whole) {
    (across, down) = (to.x - from.x, to.y - from.y)
    (left, right) = (blocker.left - from.x, blocker.right - from.x)
    (top, bottom) = (blocker.top - from.y, blocker.bottom - from.y)
    some_corner_is_on_this_side(across, down, left, right, top, bottom, part, whole)
    some_corner_is_on_this_side(down, across, top, bottom, left, right, part, whole)
  }
}

// The point that's held is on the line and among the corners, so they can't all be to one side.
proof fn some_corner_is_on_this_side(
  across: Int,
  down: Int,
  left: Int,
  right: Int,
  top: Int,
  bottom: Int,
  part: Int,
  whole: Int,
) {
  require whole > 0
  require left * whole <= across * part <= right * whole
  require top * whole <= down * part <= bottom * whole
  claim min(across * top, across * bottom) <= max(down * left, down * right)
}

// A target in the beam stays dark only if some point on the way to it is in a blocker.
pub proof fn only_a_blocker_stops_light(beam: Beam, target: Point, blockers: [Blocker]) {
  require every blocker in blockers {
    blocker.left <= blocker.right and blocker.top <= blocker.bottom
  }

  require beam.lights(target, []) and not beam.lights(target, blockers)
  claim any blocker in blockers { is_crossed(blocker, beam.lamp, target) }

  if blockers.first_where(blocker => blocker.is_between(beam.lamp, target)) is some(found) {
    is_crossed_if_between(found, beam.lamp, target)
  }
}

spec fn is_crossed(blocker: Blocker, from: Point, to: Point) -> Bool {
  any part: Int {
    any whole: Int {
      0 <= part <= whole and whole > 0 and holds(blocker, from, to, part, whole)
    }
  }
}

// One axis, mirrored if need be so that the line goes forward from 0. These are where the line
// ends, and the blocker's near and far edges.
spec fn facing_forward(from: Int, to: Int, low: Int, high: Int) -> (Int, Int, Int) {
  if from <= to {
    (to - from, low - from, high - from)
  } else {
    (from - to, from - high, from - low)
  }
}

// The line starts in the blocker, or else enters it by one of its two near edges.
proof fn is_crossed_if_between(blocker: Blocker, from: Point, to: Point) {
  require blocker.left <= blocker.right and blocker.top <= blocker.bottom
  require blocker.is_between(from, to)
  claim is_crossed(blocker, from, to)

  (across, left, right) = facing_forward(from.x, to.x, blocker.left, blocker.right)
  (down, top, bottom) = facing_forward(from.y, to.y, blocker.top, blocker.bottom)
  prove across * top <= across * bottom and down * left <= down * right
  prove across * top <= down * right and down * left <= across * bottom
  if left <= 0 and top <= 0 {
    prove holds(blocker, from, to, 0, 1)
  } else if left > 0 and down * left >= across * top {
    prove holds(blocker, from, to, left, across)
  } else {
    prove holds(blocker, from, to, top, down)
  }
}
