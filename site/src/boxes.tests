// Helpers that ask whether things on the page fit, or cover each other.
import test_tabs { BoundingBox }

pub fn window_box(width: Int, height: Int) -> BoundingBox {
  BoundingBox { x: 0.0, y: 0.0, width: F64(width), height: F64(height) }
}

// Whether there are any boxes, and each is at least `margin` pixels inside the frame.
pub fn fit_in(boxes: [BoundingBox], frame: BoundingBox, margin: F64 = 0.0) -> Bool {
  not boxes.is_empty() and boxes.all(box => {
    right = frame.x + frame.width - (box.x + box.width)
    bottom = frame.y + frame.height - (box.y + box.height)
    [box.x - frame.x, box.y - frame.y, right, bottom].all(room => room >= margin)
  })
}

pub fn cover_any(boxes: [BoundingBox], others: [BoundingBox]) -> Bool {
  boxes.any(box => others.any(other => other.overlaps(box)))
}

pub fn cover_each_other(boxes: [BoundingBox]) -> Bool {
  boxes.any(box => boxes.count(other => other.overlaps(box)) != 1)
}
