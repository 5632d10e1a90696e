// Writes shapes as SVG path data. Many shapes go in one path, which keeps the picture small.
import ../drive/plane { Rectangle, Vector }

pub fn coordinates(point: Vector) -> Text { "{point.x.to_fixed(2)} {point.y.to_fixed(2)}" }

pub fn line(points: [Vector]) -> Text { "M" + points.map(coordinates).join(" ") }

pub fn polygon(points: [Vector]) -> Text { line(points) + "z" }

pub fn rectangles(shapes: [Rectangle]) -> Text {
  shapes.map(shape => polygon(shape.corners())).join("")
}

pub fn view_box(center: Vector, width: F64, height: F64) -> Text {
  "{coordinates(center - Vector { x: width, y: height } / 2.0)} {width} {height}"
}
