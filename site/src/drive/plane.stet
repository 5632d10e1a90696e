// Plane geometry in meters. x points east and y south, so a growing angle turns clockwise.
import ../law/sight { Blocker, Coordinate, Point, farthest }

pub data Vector { x: F64 = 0.0, y: F64 = 0.0 }
pub Vector is vector

pub fn Vector.at_angle(radians: F64) -> Vector { Vector { x: radians.cos(), y: radians.sin() } }
pub fn Vector.angle(self) -> F64 { @y.atan2(@x) }
pub fn Vector.length(self) -> F64 { @dot(self).sqrt() }
pub fn Vector.dot(self, other: Vector) -> F64 { @x * other.x + @y * other.y }
pub fn Vector.turned_right(self) -> Vector { Vector { x: -@y, y: @x } }

// The court measures in whole centimeters.
fn centimeters(meters: F64) -> Coordinate {
  (meters * 100.0).round().to_int(-farthest, farthest) else panic("that's far outside the town")
}

pub fn Vector.to_point(self) -> Point { Point { x: centimeters(@x), y: centimeters(@y) } }

pub fn Vector.from_point(point: Point) -> Vector {
  Vector { x: F64(point.x), y: F64(point.y) } / 100.0
}

pub data Rectangle { left: F64, top: F64, right: F64, bottom: F64 }

pub fn Rectangle.around(center: Vector, width: F64, height: F64) -> Rectangle {
  (left, top) = (center.x - width / 2.0, center.y - height / 2.0)
  Rectangle { left, top, right: left + width, bottom: top + height }
}

pub fn Rectangle.center(self) -> Vector { Vector { x: @left + @right, y: @top + @bottom } / 2.0 }

pub fn Rectangle.nearest_to(self, point: Vector) -> Vector {
  Vector { x: point.x.clamp(@left, @right), y: point.y.clamp(@top, @bottom) }
}

pub fn Rectangle.to_blocker(self) -> Blocker {
  Blocker {
    left: centimeters(@left),
    top: centimeters(@top),
    right: centimeters(@right),
    bottom: centimeters(@bottom),
  }
}

// The corners go clockwise from the top left.
pub fn Rectangle.corners(self) -> [Vector; 4] {
  [
    Vector { x: @left, y: @top },
    Vector { x: @right, y: @top },
    Vector { x: @right, y: @bottom },
    Vector { x: @left, y: @bottom },
  ]
}
