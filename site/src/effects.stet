// The page's reactions to a trip. None of them changes its result.
import widgets/toasts
import ./drive/car { Pose }
import ./drive/plane { Vector }
import ./drive/trip { Trip }
import ./law/docket { Docket, Fine }
import ./law/signs { Kind, Sign }
import ./picture/paths { line }
import ./screens/wording { charge, money }

const longest_skid = 150

// Each is the path data for one tick's tire marks.
pub var skids = List<Text>()

// The red signs that the car has gone past. One that's still unread earns an excuse.
pub var passed = Set<Sign>()

pub fn clear() {
  @skids = []
  @passed = Set()
  show_notice.stop()
}

pub fn react_to_tick(trip: Trip, last_pose: Pose) {
  if trip.car.is_sideways() { lay_skid(last_pose, trip.car.pose) }
  note_passed_signs(trip)
  announce(trip.court.docket)
}

fn lay_skid(from: Pose, to: Pose) {
  @skids.push(
    [-1.2, 1.2].map(side => line([rear_wheel(from, side), rear_wheel(to, side)])).join("")
  )
  if @skids.size > longest_skid { _ = @skids.remove(0) }
}

fn rear_wheel(pose: Pose, side: F64) -> Vector {
  pose.position - pose.forward() * 1.55 + pose.forward().turned_right() * side
}

fn note_passed_signs(trip: Trip) {
  for sign in trip.court.gaze.signs {
    if sign.kind.color != :red or @passed.has(sign) { continue }
    toward = Vector.from_point(sign.at) - trip.car.pose.position
    if toward.length() < 15.0 and toward.dot(trip.car.velocity) < 0.0 { @passed.add(sign) }
  }
}

fn announce(docket: Docket) {
  for reading in docket.readings {
    for fine in reading.fines {
      if fine.tick == docket.now { show_notice(fine, reading.sign.kind) }
    }
  }
}

// Only a toast with a button goes when its caller is stopped. The styles hide that button.
action show_notice(fine: Fine, sign: Kind) {
  overlap if running

  text = "Fined {money(fine.dollars)}: {charge(fine.deed)}\n({sign.title})"
  _ = await toasts.show_with_button(text, "Dismiss", kind: :error, duration: 1400ms)
}
