// How the car handles. Speeds are in meters a second, and angles in radians.
import ../law/court { ticks_per_second }
import ../law/sight { Beam }
import ./plane { Rectangle, Vector }

pub const tick_seconds: F64 = 1.0 / F64(ticks_per_second)

const top_speed: F64 = 80.0 / 3.6
const engine_power = 13.0
const brake_power = 26.0

// The brake is also the reverse gear, and holding it mustn't break even the lowest limit.
const reverse_speed: F64 = 20.0 / 3.6

// The car collides as a circle. Its lamp is inside that, so it never pokes into a wall.
const radius = 2.0
const lamp_offset = 1.8

// This is -1 for left, 1 for right, and 0 for straight on.
pub type Steering = Int where -1 <= it <= 1

pub data Controls {
  steering: Steering = 0,
  gas: Bool = false,
  brake: Bool = false,
  slide: Bool = false,
}

pub data Pose { position: Vector, heading: F64 }

pub fn Pose.forward(self) -> Vector { Vector.at_angle(@heading) }
pub fn Pose.lamp(self) -> Vector { @position + @forward() * lamp_offset }

pub fn Pose.beam(self) -> Beam {
  Beam { lamp: @lamp().to_point(), aim: (@forward() * 100.0).to_point() }
}

pub fn Pose.toward(self, next: Pose, fraction: F64) -> Pose {
  Pose {
    position: @position + (next.position - @position) * fraction,
    heading: @heading + (next.heading - @heading) * fraction,
  }
}

// Where the car stood when it cast this beam.
pub fn Pose.behind(beam: Beam) -> Pose {
  heading = Vector.from_point(beam.aim).angle()
  Pose { position: Vector.from_point(beam.lamp) - Vector.at_angle(heading) * lamp_offset, heading }
}

pub data Car { pose: Pose, velocity: Vector = Vector {}, spin: F64 = 0.0 }

// This is what the speedometer shows, and what the police go by.
pub fn Car.kmh(self) -> Int { (@velocity.length() * 3.6).round().to_int_clamped() }

pub fn Car.is_sideways(self) -> Bool { @velocity.dot(@pose.forward().turned_right()).abs() > 4.0 }

// Moves the car on by one tick.
pub fn Car.drive(edit self, controls: Controls) {
  @steer(controls)
  @pedal(controls)
  if controls.slide { @slow_down(1.5) } else { @grip() }
  @cap_speed(top_speed)
  @pose.position += @velocity * tick_seconds
}

// The car turns a little even at a standstill, so it can't get stuck against a wall.
fn Car.steer(edit self, controls: Controls) {
  pace = (0.5 + @velocity.length() / 12.0).clamp(0.0, 1.0)
  wanted = F64(controls.steering) * pace * (if controls.slide { 3.2 } else { 1.8 })
  @spin += (wanted - @spin) * 0.3
  @pose.heading += @spin * tick_seconds
}

fn Car.pedal(edit self, controls: Controls) {
  forward = @pose.forward()
  if controls.brake and @velocity.dot(forward) > 0.0 {
    @slow_down(brake_power)
  } else if controls.brake {
    // A car that has spun round is going backward too, and is braked down to its reversing speed.
    braked_speed = @velocity.length() - brake_power * tick_seconds
    @velocity -= forward * (engine_power * tick_seconds)
    @cap_speed(max(braked_speed, reverse_speed))
  } else if controls.gas {
    // Sliding tires pass on very little of the engine's power.
    traction = if controls.slide { 0.15 } else { 1.0 }
    @velocity += forward * (engine_power * traction * tick_seconds)
  } else if not controls.slide {
    @slow_down(2.5)
  }
}

fn Car.cap_speed(edit self, most: F64) {
  if @velocity.length() > most { @velocity = @velocity * (most / @velocity.length()) }
}

fn Car.slow_down(edit self, rate: F64) {
  (speed, loss) = (@velocity.length(), rate * tick_seconds)
  @velocity = if speed > loss { @velocity * (1.0 - loss / speed) } else { Vector {} }
}

// The tires eat away at sideways motion, and turn most of its energy into forward motion.
fn Car.grip(edit self) {
  forward = @pose.forward()
  (ahead, aside) = (@velocity.dot(forward), @velocity.dot(forward.turned_right()))
  still_aside = aside * 0.88
  saved = 0.7 * (aside * aside - still_aside * still_aside)
  now_ahead = if ahead > 0.0 { (ahead * ahead + saved).sqrt() } else { ahead }
  @velocity = forward * now_ahead + forward.turned_right() * still_aside
}

// Pushes the car out of an obstacle that it has run into. A harder hit costs more speed.
pub fn Car.bounce_off(edit self, obstacle: Rectangle) {
  away = @pose.position - obstacle.nearest_to(@pose.position)
  distance = away.length()
  if not (0.0 < distance < radius) { return }

  outward = away / distance
  @pose.position += outward * (radius - distance)
  impact = max(0.0, -@velocity.dot(outward))
  @velocity = (@velocity + outward * (impact * 1.3)) * (0.985 - 0.4 * impact / top_speed)
}
