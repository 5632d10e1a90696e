// What a drive leaves on the screen besides the car and the docket. None of it changes the result.
import ../drive/car { Car, Pose }
import ../drive/plane { Vector }
import ../law/signs { Sign }
import ../picture/paths { line }

pub data Traces {
  // The camera looks where the car is going, which is often not where it's pointing.
  camera_lead: Vector,
  // The red signs that the car has gone past. One that's still unread earns an excuse.
  passed: List<Sign> = [],
  // In how many ticks the tires have left marks.
  skid_count: Int = 0,
}

pub fn Traces.new(car: Car) -> Traces { Traces { camera_lead: car.pose.forward() * 25.0 } }

// The traces a tick later, when the car has got to here.
pub fn Traces.after(self, car: Car, signs: [Sign]) -> Traces {
  var next = self
  next.camera_lead += (car.velocity * 1.25 - @camera_lead) * 0.035
  if car.is_sideways() { next.skid_count += 1 }
  for sign in signs {
    if sign.kind.color != :red or @passed.has(sign) { continue }
    toward = Vector.from_point(sign.at) - car.pose.position
    if toward.length() < 15.0 and toward.dot(car.velocity) < 0.0 { next.passed.push(sign) }
  }

  next
}

// The path data for one tick's tire marks.
pub fn skid(from: Pose, to: Pose) -> Text {
  [-1.2, 1.2].map(side => line([rear_wheel(from, side), rear_wheel(to, side)])).join("")
}

fn rear_wheel(pose: Pose, side: F64) -> Vector {
  pose.position - pose.forward() * 1.55 + pose.forward().turned_right() * side
}
