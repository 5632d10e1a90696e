import ../law/signs { Kind, speed_limit }
import ./routes { Route }
import ./trials { Degrees, Kmh, Swerves, moving_car, offenses, trip_after }

fn car_at(kmh: F64) -> Car {
  Car { pose: Pose { position: Vector {}, heading: 0.0 }, velocity: Vector { x: kmh / 3.6 } }
}

fn Car.hold(edit self, controls: Controls, ticks: Int) {
  for _ in 0..ticks { @drive(controls) }
}

test "the car reaches 80 km/h in two seconds, and goes no faster" {
  var car = car_at(0.0)
  car.hold(Controls { gas: true }, 100)
  expect car.kmh() == 80
  car.hold(Controls { gas: true }, 100)
  expect car.kmh() == 80
}

test "the brake stops the car within a second, and then backs it up" {
  var car = car_at(80.0)
  car.hold(Controls { brake: true }, 43)
  expect car.kmh() == 0
  car.hold(Controls { brake: true }, 100)
  expect car.velocity.x < 0.0 and car.kmh() == 20
}

test "with grip, the car follows its nose" {
  var car = car_at(80.0)
  car.hold(Controls { gas: true, steering: 1 }, 25)
  car.hold(Controls { gas: true }, 40)
  expect car.pose.heading.is_near(0.9, 0.01) and car.velocity.angle().is_near(0.9, 0.01)
}

test "in a slide, the nose swings round while the car goes straight on" {
  var car = car_at(80.0)
  car.hold(Controls { slide: true, steering: -1 }, 27)
  expect car.pose.heading.to_degrees().is_near(-90.0, 1.0)
  expect car.pose.position.y == 0.0 and car.kmh() == 77 and car.is_sideways()
}

test "a car that hits a bus head on stays outside it, and loses most of its speed" {
  var car = car_at(80.0)
  for _ in 0..30 {
    car.drive(Controls { gas: true })
    car.bounce_off(Rectangle { left: 12.0, top: -5.0, right: 14.6, bottom: 5.0 })
    expect car.pose.position.x <= 10.0001
  }

  expect car.kmh() < 20
}

test "a pose can be found again from its beam" (degrees: u16) {
  pose = Pose { position: Vector { x: 40.0, y: -7.5 }, heading: F64(degrees).to_radians() }
  found = Pose.behind(pose.beam())
  expect (found.position - pose.position).length() < 0.01
  expect (found.forward() - pose.forward()).length() < 0.001
}

test "the police go by the nearest km/h" {
  expect car_at(30.4).kmh() == 30 and car_at(30.6).kmh() == 31 and car_at(-25.0).kmh() == 25
}

test "a car is sideways above 4 meters a second to either side" {
  side = each(-1.0, 1.0)
  expect Car { ..car_at(0.0), velocity: Vector { x: 20.0, y: 4.1 * side } }.is_sideways()
  expect not Car { ..car_at(0.0), velocity: Vector { x: 20.0, y: 3.9 * side } }.is_sideways()
}

test "the beam starts at the nose, and goes where that points" {
  pose = Pose { position: Vector { x: 40.0, y: 10.0 }, heading: F64(90).to_radians() }
  beam = pose.beam()
  expect (beam.lamp.x, beam.lamp.y, beam.aim.x, beam.aim.y) == (4000, 1180, 0, 10_000)
}

test "the brake slows a car that has spun round" {
  trip = trip_after(Route.avenue.town(), "G100 SR49 S5 B300")
  expect trip.car.kmh() <= 30 and offenses(trip).is_empty()
}

// The proof gives a driver 1.5 seconds to obey a limit, and this checks that the car can.
test "however the car is moving, the brake has it under every limit in a second, and keeps it so" (
  kmh: Kmh,
  course: Degrees,
  nose: Degrees,
  swerves: Swerves,
) {
  var plan = List<Controls>()
  for (steering, has_gas, slide, ticks) in swerves {
    plan.grow_by(ticks % 64, Controls { steering, gas: has_gas, brake: true, slide })
  }

  plan.grow_by(150, Controls { brake: true })

  lowest_limit = Kind.all.filter_map(speed_limit).min() else panic("there are no limits")
  var car = moving_car(Vector {}, kmh, course, nose)
  for tick, controls in plan {
    expect car.kmh() <= if tick < 50 { max(kmh, lowest_limit) } else { lowest_limit }
    car.drive(controls)
  }
}
