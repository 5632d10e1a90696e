// One drive from the start to the finish. The same controls always give the same trip.
import ../law/court { Court }
import ./car { Car, Controls, Pose }
import ./patrol { Patrol }
import ./town { Tile, Town }

pub type Trip {
  pub readonly car: Car,
  pub readonly court: Court,
  pub readonly is_sliding: Bool = false,
  pub readonly is_finished: Bool = false,
  patrol: Patrol,
}

pub fn Trip.new(town: Town) -> Trip {
  start = town.start()
  heading = (town.exits(start)[0].center() - start.center()).angle()
  Trip {
    car: Car { pose: Pose { position: start.center(), heading } },
    court: Court(town.signs, town.shades().map(shade => shade.to_blocker())),
    patrol: Patrol(start),
  }
}

// Moves the trip on by one tick.
pub fn Trip.step(edit self, town: Town, controls: Controls) {
  // Nothing is added to a ticket once it's been written.
  claim if old @is_finished { identical(self, old self) }

  if @is_finished { return }

  @car.drive(controls)
  for obstacle in town.obstacles_near(@car.pose.position) { @car.bounce_off(obstacle) }
  @is_sliding = controls.slide and @car.is_sideways()

  tile = Tile.under(@car.pose.position)
  reports = [
    @patrol.check_speed(@car.kmh(), @court.docket),
    @patrol.check_slide(@is_sliding, @court.docket),
    @patrol.check_turn(tile, town),
  ]

  @court.hear(@car.pose.beam(), reports.filter_map(report => report))
  @is_finished = tile == town.finish()
}
