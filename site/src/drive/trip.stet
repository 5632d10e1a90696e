// One drive from the start to the finish. The same controls always give the same trip.
import ../law/court { Court, reading_deeds }
import ../law/docket { Docket, Fine, Reading }
import ../law/signs { Deed, Kind }
import ./car { Car, Controls, Pose }
import ./patrol { Patrol, turn_through }
import ./tally { Conduct, was_broken }
import ./town { Tile, Town }

pub type Trip {
  pub readonly town: Frozen<Town>,
  pub readonly car: Car,
  pub readonly court: Court,
  pub readonly is_sliding: Bool = false,
  pub readonly is_finished: Bool = false,
  patrol: Patrol,
}
  // The court goes by the signs, houses and buses of the town that the car is in.
  claim @court.gaze.signs == @town.signs and @court.gaze.blockers == @town.blockers()
  claim @patrol.speeding.history.size == @court.docket.now == @patrol.sliding.history.size
  claim @patrol.speeding.patience == 75 and @patrol.sliding.patience == 25
  // Nobody is fined for speeding or sliding without having had the time to stop.
  claim every reading in @court.docket.readings {
    every fine in reading.fines { gave_time_to_obey(@patrol, reading.sign.kind, fine) }
  }

// Whether this kind of sign had been broken for long enough by the time of the fine.
spec fn gave_time_to_obey(patrol: Patrol, kind: Kind, fine: Fine) -> Bool {
  match fine.deed {
    :drove(_) => was_broken(patrol.speeding.history, kind, 75, fine.tick)
    :slid => was_broken(patrol.sliding.history, kind, 25, fine.tick)
    else => true
  }
}

pub fn Trip.new(town: Town) -> Trip {
  claim identical(result.town.value, town)
  claim result.court.docket.now == 0 and result.court.docket.readings.is_empty()
  claim result.patrol.tile == town.start() == result.patrol.came_from and not result.is_finished

  start = town.start()
  heading = (town.exits(start)[0].center() - start.center()).angle()
  Trip {
    town: Frozen.of(town),
    car: Car { pose: Pose { position: start.center(), heading } },
    court: Court(town.signs, town.blockers()),
    patrol: Patrol(start),
  }
}

// Moves the trip on by one tick.
pub fn Trip.step(edit self, controls: Controls) {
  claim identical(@town, old @town)

  // Nothing is added to a ticket once it's been written.
  claim if old @is_finished { identical(self, old self) }

  // Until then the court hears one beam a tick, cast from where the car has just got to.
  claim if not old @is_finished {
    @court.gaze.beams == old @court.gaze.beams + [@car.pose.beam()]
      and @court.docket.adds_readings(old @court.docket, @court.gaze.signs_looked_at_for(15))
      and @is_finished == (Tile.under(@car.pose.position) == @town.finish())
  }

  // The patrol goes by this car, and by the signs that were in force before the tick.
  claim if not old @is_finished {
    @is_tailed_from(old self) and @is_sliding == (controls.slide and @car.is_sideways())
  }

  // The fines are for just what the car and its beam did.
  claim if not old @is_finished {
    @court.docket.adds_fines(
      old @court.docket,
      @driving_deeds(old self) + reading_deeds(@court.gaze, old @court.docket),
    )
  }

  // A turn is fined only once the car is 2 m out of the junction.
  claim every turn in [Deed.turned_left, Deed.turned_right] {
    if not old @is_finished and @court.docket.has_fine(turn, @court.docket.now) {
      @town.is_junction(old @patrol.tile)
        and (old @patrol.tile).distance_to(@car.pose.position) >= 2.0
    }
  }

  if @is_finished { return }

  @car.drive(controls)
  for obstacle in @town.obstacles_near(@car.pose.position) { @car.bounce_off(obstacle) }
  @is_sliding = controls.slide and @car.is_sideways()

  reports = [
    @patrol.check_speed(@car.kmh(), @court.docket),
    @patrol.check_slide(@is_sliding, @court.docket),
    @patrol.check_turn(@car.pose.position, @town.value),
  ]

  proof earlier_fines_stand(old @patrol, @patrol, @court.docket.readings)
  deeds = reports.filter_map(report => report)
  @court.hear(@car.pose.beam(), deeds)
  proof turns_are_reported(old @court.docket, @court, deeds)
  @is_finished = Tile.under(@car.pose.position) == @town.finish()
}

spec fn Trip.is_tailed_from(self, before: Trip) -> Bool {
  (docket, was) = (before.court.docket, before.patrol)
  is_too_fast = docket.price_of(:drove(@car.kmh())) is not none
  is_banned_slide = @is_sliding and docket.price_of(:slid) is not none
  speeding = Conduct { term: docket.term(:speed), is_breach: is_too_fast }
  sliding = Conduct { term: docket.term(:sliding), is_breach: is_banned_slide }
  is_clear = was.tile.distance_to(@car.pose.position) >= 2.0
  is_still_in_junction = @town.is_junction(was.tile) and not is_clear
  @patrol.speeding.history == was.speeding.history + [speeding]
    and @patrol.sliding.history == was.sliding.history + [sliding]
    and @patrol.tile
      == (if is_still_in_junction { was.tile } else { Tile.under(@car.pose.position) })
    and @patrol.came_from == if @patrol.tile == was.tile { was.came_from } else { was.tile }
}

// Speeding and sliding are deeds when their counts fill, and a turn is one on leaving a junction.
spec fn Trip.driving_deeds(self, before: Trip) -> [Deed] {
  was = before.patrol
  is_leaving = @patrol.tile != was.tile and @town.is_junction(was.tile)
  speeding = if @patrol.speeding.has_just_filled() { [Deed.drove(@car.kmh())] } else { [] }
  sliding = if @patrol.sliding.has_just_filled() { [Deed.slid] } else { [] }
  turning = if is_leaving and turn_through(was.came_from, was.tile, @patrol.tile) is some(turn) {
    [turn]
  } else {
    []
  }

  speeding + sliding + turning
}

// The court fines no turn that it wasn't told of in that tick.
proof fn turns_are_reported(before: Docket, court: Court, deeds: [Deed]) {
  require court.docket.now == before.now + 1
  require court.docket.fines_only(before, deeds + reading_deeds(court.gaze, before))
  claim every turn in [Deed.turned_left, Deed.turned_right] {
    if court.docket.has_fine(turn, court.docket.now) { deeds.has(turn) }
  }
}

// A later tick can't take away the grounds for an earlier fine.
proof fn earlier_fines_stand(before: Patrol, after: Patrol, readings: [Reading]) {
  require after.speeding.history.size > 0 and after.sliding.history.size > 0
  require after.speeding.history[..after.speeding.history.size - 1] == before.speeding.history
  require after.sliding.history[..after.sliding.history.size - 1] == before.sliding.history
  claim every reading in readings {
    kind = reading.sign.kind
    every fine in reading.fines {
      if gave_time_to_obey(before, kind, fine) { gave_time_to_obey(after, kind, fine) }
    }
  }
}
