// Helpers that try a car or a trip, with no page.
import ../law/signs { Deed, Subject }
import ./car { Car, Pose }
import ./plane { Vector }
import ./recording { play_back }
import ./town { Town }
import ./trip { Trip }

pub fn trip_after(town: Town, recording: Str) -> Trip {
  var trip = Trip(town)
  for controls in play_back(recording) { trip.step(controls) }
  trip
}

// Each fine's deed, and how many ticks after the reading it came.
pub fn offenses(trip: Trip) -> List<(Deed, Int)> {
  trip.court.docket.readings.flat_map(
    reading => reading.fines.map(fine => (fine.deed, fine.tick - reading.tick))
  )
}

// The tick and the amount of each fine on one subject.
pub fn fines_for(trip: Trip, subject: Subject) -> List<(Int, Int)> {
  trip.court.docket.readings
    .flat_map(reading => reading.fines.filter(fine => fine.deed.subject() == subject))
    .map(fine => (fine.tick, fine.dollars))
}

pub type Steering = Int where -1 <= it <= 1

// Each has the steering, a pedal, Slide and a number of ticks.
pub type Swerves = List<(Steering, Bool, Bool, u8)> where it.size <= 12

pub type Kmh = Int where 0 <= it <= 80
pub type Degrees = Int where 0 <= it < 360

pub fn moving_car(position: Vector, kmh: Kmh, course: Degrees, nose: Degrees) -> Car {
  Car {
    pose: Pose { position, heading: F64(nose).to_radians() },
    velocity: Vector.at_angle(F64(course).to_radians()) * (F64(kmh) / 3.6),
  }
}
