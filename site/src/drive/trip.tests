import ../law/signs { Deed, Kind }
import ./lawyer { recording_of }
import ./plane { Rectangle, Vector }
import ./recording { play_back }
import ./routes { Route }
import ./trials { Degrees, Kmh, Steering, Swerves, fines_for, moving_car, offenses, trip_after }

const gas = Controls { gas: true }

fn avenue(kind: Kind) -> Town { Town("S.a.......F", [:sign('a', :middle, kind)]) }

// The tick of each reading, with the ticks of the fines that cite it.
fn times(trip: Trip) -> List<(Int, List<Int>)> {
  trip.court.docket.readings.map(reading => (reading.tick, reading.fines.map(fine => fine.tick)))
}

test "speeding is fined every second and a half, until the finish" {
  trip = trip_after(Town("S....a...F", [:sign('a', :middle, :limit_30)]), "G1000")
  expect trip.is_finished
  expect offenses(trip) == [(:drove(80), 75), (:drove(80), 150)]
}

// The car is over the limit in ticks 54 to 115, and again from 129, so it has 26 ticks left then.
test "a driver who slows down in time isn't fined, until the count has filled" {
  trip = trip_after(avenue(:limit_50), "G100 B20 G33")
  expect trip.car.kmh() > 50 and offenses(trip).is_empty()
  expect times(trip_after(avenue(:limit_50), "G100 B20 G70")) == [(15, [154])]
}

test "a new limit comes with its own time to slow down" {
  town = Town("S....ab..F", [:sign('a', :middle, :limit_50), :sign('b', :middle, :limit_30)])
  trip = trip_after(town, "G1000")
  expect trip.court.docket.readings[0].fines.is_empty()
  expect offenses(trip)[0] == (:drove(80), 75)
}

test "reading the same sign again doesn't put off a fine" {
  trip = trip_after(Route.avenue.town(), "G186 GSL10 GSR10 G130")
  expect times(trip) == [(185, []), (221, [260, 335])]
}

test "reading another sign with the same limit doesn't put off a fine" {
  town = Town("S....ab..F", [:sign('a', :middle, :limit_30), :sign('b', :middle, :limit_30)])
  expect times(trip_after(town, "G300")) == [(147, []), (183, [222, 297])]
}

test "a driver who brakes for a limit of 20, and keeps braking, isn't fined" {
  expect times(trip_after(Route.fine_print.town(), "G60 B300")) == [(15, [])]
}

test "sliding is an offense only while the car is sideways" {
  expect offenses(trip_after(avenue(:no_sliding), "G100 S100")).is_empty()
  trip = trip_after(avenue(:no_sliding), "G100 SR20 S45")
  expect offenses(trip).map(offense => offense.0) == [:slid, :slid]
}

// The car is sideways from tick 105.
test "sliding is fined after each half second, and one tick of grip takes one off the count" {
  first = trip_after(avenue(:no_sliding), "G100 SR20 1 S9")
  expect first.is_sliding and offenses(first).is_empty()
  expect times(trip_after(avenue(:no_sliding), "G100 SR20 1 S50")) == [(15, [131, 156])]
}

test "letting go of Slide for an instant only puts a fine off by two ticks" {
  broken = trip_after(Route.canal.town(), "G380 GSR20 GS5 G1 GS24 G1 GS24 G1 GS14")
  expect fines_for(broken, :sliding) == [(411, 45), (438, 45), (465, 45)]
  expect broken.court.docket.total == 312

  unbroken = trip_after(Route.canal.town(), "G380 GSR20 GS70")
  expect fines_for(unbroken, :sliding) == [(409, 45), (434, 45), (459, 45)]
  expect unbroken.court.docket.total == 314
}

test "a dip under the limit takes only its own length off the count" {
  expect fines_for(trip_after(Route.avenue.town(), "G225 B28 G100"), :speed)
    == [(270, 23), (345, 60)]
}

test "a long while under the limit earns no credit" {
  expect fines_for(trip_after(Route.avenue.town(), "G225 B35 S75 G120"), :speed) == [(435, 60)]
}

// The limit is read in ticks 147 and 183. The other sign is read between them, or in tick 183 too.
test "a sign that lifts the limit empties the count, and one on another subject doesn't" {
  (between, fined_in) =
    each((Kind.end_of_limit, 258), (Kind.end_of_all, 258), (Kind.sliding_allowed, 222))
  town = Town("S....ab..F", [
    :sign('a', :middle, :limit_30),
    :sign('b', each(:west, :middle), between),
    :sign('b', :middle, :limit_30),
  ])
  expect fines_for(trip_after(town, "G260"), :speed) == [(fined_in, 60)]
}

// The trip after a tick in which the car stands here.
pub fn set_down_at(before: Trip, position: Vector) -> Trip {
  var trip = Trip { ..before, car: Car { pose: Pose { position, heading: 0.0 } } }
  trip.step(Controls {})
  trip
}

test "glancing off a wall costs no more where two houses meet" {
  town = Town("F..........S", [])
  expect [120, 126].map(ticks => trip_after(town, "G{ticks} GR14 G30").car.kmh()) == [56, 56]
}

test "however it's driven, the car stays on the street and out of the buses" (
  plan: List<(Steering, Bool, Bool, u8)>,
) {
  town = Town("S.a.b\n~#.#.\n,#..c\n#####\nF####", [
    :bus('a', :north), :bus('b', :east), :bus('c', :south),
  ])
  var trip = Trip(town)
  for (steering, brake, slide, ticks) in plan {
    for _ in 0..ticks % 64 {
      trip.step(Controls { steering, gas: true, brake, slide })
      lamp = trip.car.pose.lamp()
      expect town.ground(Tile.under(lamp)) == :street
      expect town.buses.all(bus => bus.nearest_to(lamp) != lamp)
    }
  }
}

// Where the car is, and where the patrol counts it as being.
fn Trip.tiles(self) -> [Tile; 2] { [Tile.under(@car.pose.position), @patrol.tile] }

// A car that cut a corner could skip a junction, and its turn would never be seen.
test "from anywhere on a route, the car only ever moves to a street that's next to its own" (
  route: Route,
  head_start: u8,
  swerves: Swerves,
) {
  lawyers = play_back(recording_of(route))
  var plan = List<Controls>()
  plan.extend(lawyers[..lawyers.size * head_start / 256])
  for (steering, brake, slide, ticks) in swerves {
    plan.grow_by(ticks % 64, Controls { steering, gas: true, brake, slide })
  }

  var trip = Trip(route.town())
  for controls in plan {
    before = trip.tiles()
    trip.step(controls)
    for index, tile in trip.tiles() {
      expect tile == before[index] or route.town().exits(before[index]).has(tile)
    }

    expect trip.car.kmh() <= 80
  }
}

test "a row of houses, parks or canals is one smooth wall, on any side of the street" (
  kmh: Kmh,
  course: Degrees,
) {
  town = Town("#,~.~,#\n,#,.,#,\n~,#.#,~\nS.....F\n~,#.#,~\n,#,.,#,\n#,~.~,#", [])
  (join, side) = (each(16.0, 32.0), each(-1.0, 1.0))
  (street, behind_wall) = (56.0 + 6.0 * side, 56.0 + 16.0 * side)
  runs_east_west = each(true, false)

  // The car starts against the wall, at every 10 cm within a meter of the join.
  for step in -10..=10 {
    along = join + F64(step) * 0.1
    (position, wall) = if runs_east_west {
      (
        Vector { x: along, y: street },
        Rectangle.around(Vector { x: join, y: behind_wall }, 32.0, 16.0),
      )
    } else {
      (
        Vector { x: street, y: along },
        Rectangle.around(Vector { x: behind_wall, y: join }, 16.0, 32.0),
      )
    }

    var car = moving_car(position, kmh, course, course)
    var trip = Trip { ..Trip(town), car }
    trip.step(gas)
    car.drive(gas)
    car.bounce_off(wall)
    expect (trip.car.velocity - car.velocity).length() < 0.001
    expect (trip.car.pose.position - car.pose.position).length() < 0.001
  }
}
