// The patch of ground that the headlights cover, with the shadows cut out of it.
import ../drive/car { Pose }
import ../drive/plane { Rectangle, Vector }
import ../law/sight

pub const reach: F64 = F64(sight.reach) / 100.0
const half_angle: F64 = (1.0 / F64(sight.taper)).atan()

pub fn beam_outline(pose: Pose, shades: [Rectangle]) -> List<Vector> {
  lamp = pose.lamp()
  near = shades.filter(shade => (shade.nearest_to(lamp) - lamp).length() <= reach)

  var outline: List<Vector> = [lamp]
  for angle in ray_angles(pose, near) {
    direction = Vector.at_angle(pose.heading + angle)
    nearest_hit = near.filter_map(shade => distance_to(shade, lamp, direction)).min()
    outline.push(lamp + direction * min(reach, nearest_hit else reach))
  }

  outline
}

// An even fan rounds off the far end, and a ray to each side of a corner keeps its shadow sharp.
fn ray_angles(pose: Pose, shades: [Rectangle]) -> List<F64> {
  (lamp, forward) = (pose.lamp(), pose.forward())
  var angles = List.filled_by(41, ray => half_angle * F64(ray - 20) / 20.0)
  for shade in shades {
    for corner in shade.corners() {
      angle = (corner - lamp).dot(forward.turned_right()).atan2((corner - lamp).dot(forward))
      if angle.abs() < half_angle { angles.extend([angle - 0.0001, angle + 0.0001]) }
    }
  }

  angles.sorted()
}

// How far a ray goes before it meets the shade, or none if it misses.
fn distance_to(shade: Rectangle, from: Vector, direction: Vector) -> F64? {
  // A ray along an axis divides by zero here, and the infinities give the right answer.
  (left, right) = ((shade.left - from.x) / direction.x, (shade.right - from.x) / direction.x)
  (top, bottom) = ((shade.top - from.y) / direction.y, (shade.bottom - from.y) / direction.y)
  entry = max(min(left, right), min(top, bottom))
  exit = min(max(left, right), max(top, bottom))
  if 0.0 <= entry <= exit { entry } else { none }
}
