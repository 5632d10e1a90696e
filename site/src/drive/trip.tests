import ../law/signs { Deed, Kind, Subject, speed_limit }
import ./lawyer { recording_of }
import ./plane { Rectangle, Vector }
import ./recording { play_back }
import ./routes { Route }

const gas = Controls { gas: true }

fn drive(town: Town, plan: [(Controls, Int)]) -> Trip {
  var trip = Trip(town)
  for (controls, ticks) in plan {
    for _ in 0..ticks { trip.step(controls) }
  }

  trip
}

// Each fine's deed, and how many ticks after the reading it came.
fn Trip.offenses(self) -> List<(Deed, Int)> {
  @court.docket.readings.flat_map(
    reading => reading.fines.map(fine => (fine.deed, fine.tick - reading.tick))
  )
}

fn avenue(kind: Kind) -> Town { Town("S.a.......F", [:sign('a', :middle, kind)]) }

test "speeding is fined every second and a half, until the finish" {
  trip = drive(Town("S....a...F", [:sign('a', :middle, :limit_30)]), [(gas, 1000)])
  expect trip.is_finished
  expect trip.offenses() == [(:drove(80), 75), (:drove(80), 150)]
}

// The car is over the limit in ticks 54 to 115, and again from 129, so it has 26 ticks left then.
test "a driver who slows down in time isn't fined, until the count has filled" {
  trip = replay(avenue(:limit_50), "G100 B20 G33")
  expect trip.car.kmh() > 50 and trip.offenses().is_empty()
  expect replay(avenue(:limit_50), "G100 B20 G70").times() == [(15, [154])]
}

test "a new limit comes with its own time to slow down" {
  town = Town("S....ab..F", [:sign('a', :middle, :limit_50), :sign('b', :middle, :limit_30)])
  trip = drive(town, [(gas, 1000)])
  expect trip.court.docket.readings[0].fines.is_empty()
  expect trip.offenses()[0] == (:drove(80), 75)
}

fn replay(town: Town, recording: Str) -> Trip {
  drive(town, play_back(recording).map(controls => (controls, 1)))
}

// The tick of each reading, with the ticks of the fines that cite it.
fn Trip.times(self) -> List<(Int, List<Int>)> {
  @court.docket.readings.map(reading => (reading.tick, reading.fines.map(fine => fine.tick)))
}

test "reading the same sign again doesn't put off a fine" {
  trip = replay(Route.avenue.town(), "G186 GSL10 GSR10 G130")
  expect trip.times() == [(185, []), (221, [260, 335])]
}

test "reading another sign with the same limit doesn't put off a fine" {
  town = Town("S....ab..F", [:sign('a', :middle, :limit_30), :sign('b', :middle, :limit_30)])
  expect replay(town, "G300").times() == [(147, []), (183, [222, 297])]
}

test "the brake slows a car that has spun round" {
  trip = replay(Route.avenue.town(), "G100 SR49 S5 B300")
  expect trip.car.kmh() <= 30 and trip.offenses().is_empty()
}

test "a driver who brakes for a limit of 20, and keeps braking, isn't fined" {
  expect replay(Route.fine_print.town(), "G60 B300").times() == [(15, [])]
}

test "sliding is an offense only while the car is sideways" {
  slide = Controls { slide: true }
  expect drive(avenue(:no_sliding), [(gas, 100), (slide, 100)]).offenses().is_empty()
  trip =
    drive(avenue(:no_sliding), [(gas, 100), (Controls { ..slide, steering: 1 }, 20), (slide, 45)])
  expect trip.offenses().map(offense => offense.0) == [:slid, :slid]
}

// The car is sideways from tick 105.
test "sliding is fined after each half second, and one tick of grip takes one off the count" {
  first = replay(avenue(:no_sliding), "G100 SR20 1 S9")
  expect first.is_sliding and first.offenses().is_empty()
  expect replay(avenue(:no_sliding), "G100 SR20 1 S50").times() == [(15, [131, 156])]
}

// The tick and the amount of each fine on one subject.
fn Trip.fines_for(self, subject: Subject) -> List<(Int, Int)> {
  @court.docket.readings
    .flat_map(reading => reading.fines.filter(fine => fine.deed.subject() == subject))
    .map(fine => (fine.tick, fine.dollars))
}

test "letting go of Slide for an instant only puts a fine off by two ticks" {
  broken = replay(Route.canal.town(), "G380 GSR20 GS5 G1 GS24 G1 GS24 G1 GS14")
  expect broken.fines_for(:sliding) == [(411, 45), (438, 45), (465, 45)]
  expect broken.court.docket.total == 312

  unbroken = replay(Route.canal.town(), "G380 GSR20 GS70")
  expect unbroken.fines_for(:sliding) == [(409, 45), (434, 45), (459, 45)]
  expect unbroken.court.docket.total == 314
}

test "a dip under the limit takes only its own length off the count" {
  expect replay(Route.avenue.town(), "G225 B28 G100").fines_for(:speed) == [(270, 23), (345, 60)]
}

test "a long while under the limit earns no credit" {
  expect replay(Route.avenue.town(), "G225 B35 S75 G120").fines_for(:speed) == [(435, 60)]
}

// The limit is read in ticks 147 and 183. The other sign is read between them, or in tick 183 too.
test "a sign that lifts the limit empties the count, and one on another subject doesn't" {
  (between, fined_in) =
    each((Kind.end_of_limit, 258), (Kind.end_of_all, 258), (Kind.sliding_allowed, 222))
  town = Town("S....ab..F", [
    :sign('a', :middle, :limit_30),
    :sign('b', each(:west, :middle), between),
    :sign('b', :middle, :limit_30),
  ])
  expect replay(town, "G260").fines_for(:speed) == [(fined_in, 60)]
}

const crossing = """
  ##.F
  S...
  ##.#
  """

fn turns_along(path: [(Int, Int)]) -> List<Deed> {
  town = Town(crossing, [])
  var patrol = Patrol(town.start())
  path.filter_map(((column, row)) => patrol.check_turn(Tile { column, row }.center(), town))
}

test "a turn goes by the streets that the car takes through a junction" {
  expect turns_along([(1, 1), (2, 1), (2, 1), (2, 0)]) == [:turned_left]
  expect turns_along([(1, 1), (2, 1), (2, 2)]) == [:turned_right]
  expect turns_along([(1, 1), (2, 1), (3, 1), (2, 1), (2, 0)]) == [:turned_right]
}

test "left and right are the driver's, whichever way the car comes into a crossroads" {
  town = Town("#.#\n...\n#.#", [])
  middle = Tile { column: 1, row: 1 }

  // These are the north, east, south and west arms. From the north, east is on the left.
  arms = [(1, 0), (2, 1), (1, 2), (0, 1)].map(((column, row)) => Tile { column, row })
  (from, onward) = (each(0..4), each(0..4))
  var patrol = Patrol(arms[from])
  expect patrol.check_turn(middle.center(), town) is none

  expected: List<Deed?> = [none, :turned_left, none, :turned_right]
  expect patrol.check_turn(arms[(from + onward) % 4].center(), town) == expected[onward]
}

test "going straight on, turning back and following a bend aren't turns" {
  expect turns_along([(1, 1), (2, 1), (1, 1), (2, 1), (3, 1), (3, 0)]).is_empty()
}

test "a banned turn is fined" {
  town = Town("####F#\n####.#\nS.a...", [:sign('a', :middle, :no_left)])
  trip = drive(town, [(gas, 150), (Controls { ..gas, steering: -1 }, 44), (gas, 100)])
  expect trip.is_finished and trip.offenses().map(offense => offense.0) == [:turned_left]
}

// These are west, north, east and south, so each is on the left of a car that comes by the last.
type Arm = Int where 0 <= it < 4
type Centimeters = Int where 0 <= it <= 400

// The car is set down in the middle of the crossroads before each visit, so it never cuts a corner.
test "however the car dips in and out of a crossroads, its turns are between visits of 2 m or more" (
  visits: List<(Arm, Centimeters)>,
) {
  town = Town("##.##\nSa...\n##.##\n#####\nF####", [
    :sign('a', :west, :no_left), :sign('a', :middle, :no_right),
  ])
  middle = Vector { x: 40.0, y: 24.0 }
  ways = [(-1.0, 0.0), (0.0, -1.0), (1.0, 0.0), (0.0, 1.0)].map(((x, y)) => Vector { x, y })
  turns: List<Deed?> = [none, :turned_left, none, :turned_right]
  var trip = replay(town, "20").set_down_at(Vector { x: 24.0, y: 24.0 })
  var came_by = 0, expected = List<(Deed, Int)>()
  for (arm, depth) in visits {
    trip = trip.set_down_at(middle).set_down_at(middle + ways[arm] * (8.0 + F64(depth) / 100.0))
    if depth < 200 { continue }
    if turns[(arm - came_by).floor_mod(4)] is some(turn) {
      expected.push((turn, trip.court.docket.now))
    }

    came_by = arm
  }

  fines = trip.court.docket.readings.flat_map(reading => reading.fines)
  expect fines.sorted_by(fine => fine.tick).map(fine => (fine.deed, fine.tick)) == expected
}

// The trip after a tick in which the car stands here.
fn Trip.set_down_at(self, position: Vector) -> Trip {
  var trip = Trip { ..self, car: Car { pose: Pose { position, heading: 0.0 } } }
  trip.step(Controls {})
  trip
}

// The car's center strays 5 cm into the side street.
test "a swerve on the way straight through a junction isn't a turn" {
  trip = replay(Route.shortcuts.town(), "G100 GL10 G20 GR10 G80 GL20 GR44 G60")
  expect trip.court.docket.readings.map(it => (it.sign.kind, it.tick)) == [(:no_left, 161)]
  expect trip.court.docket.now == 344 and trip.court.docket.total == 0
}

// The second junction is overshot by more than 4 m, so its right turn has become a left.
test "a turn is fined 2 m out of the junction, and backing in can run into a ban" {
  trip = replay(
    Route.shortcuts.town(),
    "G100 GL10 G20 GR10 G80 GR8 G8 BL16 GL44 G16 GR4 G36 GR4 G60 B70 GR80 G70",
  )
  expect trip.offenses().map(offense => offense.0) == [:turned_left, :turned_left]
  expect trip.fines_for(Deed.turned_left.subject()) == [(287, 120), (629, 120)]
}

test "glancing off a wall costs no more where two houses meet" {
  town = Town("F..........S", [])
  expect [120, 126].map(ticks => replay(town, "G{ticks} GR14 G30").car.kmh()) == [56, 56]
}

type Steering = Int where -1 <= it <= 1

test "however it's driven, the car stays on the street and out of the buses" (
  plan: List<(Steering, Bool, Bool, u8)>,
) {
  town = Town("S.a.b\n~#.#.\n,#..c\n#####\nF####", [
    :bus('a', :north), :bus('b', :east), :bus('c', :south),
  ])
  var trip = Trip(town)
  for (steering, brake, slide, ticks) in plan {
    for _ in 0..ticks % 64 {
      trip.step(Controls { steering, gas: true, brake, slide })
      lamp = trip.car.pose.lamp()
      expect town.ground(Tile.under(lamp)) == :street
      expect town.buses.all(bus => bus.nearest_to(lamp) != lamp)
    }
  }
}

type Swerves = List<(Steering, Bool, Bool, u8)> where it.size <= 12

// Where the car is, and where the patrol counts it as being.
fn Trip.tiles(self) -> [Tile; 2] { [Tile.under(@car.pose.position), @patrol.tile] }

// A car that cut a corner could skip a junction, and its turn would never be seen.
test "from anywhere on a route, the car only ever moves to a street that's next to its own" (
  route: Route,
  head_start: u8,
  swerves: Swerves,
) {
  lawyers = play_back(recording_of(route))
  var plan = List<Controls>()
  plan.extend(lawyers[..lawyers.size * head_start / 256])
  for (steering, brake, slide, ticks) in swerves {
    plan.grow_by(ticks % 64, Controls { steering, gas: true, brake, slide })
  }

  var trip = Trip(route.town())
  for controls in plan {
    before = trip.tiles()
    trip.step(controls)
    for index, tile in trip.tiles() {
      expect tile == before[index] or route.town().exits(before[index]).has(tile)
    }

    expect trip.car.kmh() <= 80
  }
}

type Kmh = Int where 0 <= it <= 80
type Degrees = Int where 0 <= it < 360

fn moving_car(position: Vector, kmh: Kmh, course: Degrees, nose: Degrees) -> Car {
  Car {
    pose: Pose { position, heading: F64(nose).to_radians() },
    velocity: Vector.at_angle(F64(course).to_radians()) * (F64(kmh) / 3.6),
  }
}

// The proof gives a driver 1.5 seconds to obey a limit, and this checks that the car can.
test "however the car is moving, the brake has it under every limit in a second, and keeps it so" (
  kmh: Kmh,
  course: Degrees,
  nose: Degrees,
  swerves: Swerves,
) {
  var plan = List<Controls>()
  for (steering, has_gas, slide, ticks) in swerves {
    plan.grow_by(ticks % 64, Controls { steering, gas: has_gas, brake: true, slide })
  }

  plan.grow_by(150, Controls { brake: true })

  lowest_limit = Kind.all.filter_map(speed_limit).min() else panic("there are no limits")
  var car = moving_car(Vector {}, kmh, course, nose)
  for tick, controls in plan {
    expect car.kmh() <= if tick < 50 { max(kmh, lowest_limit) } else { lowest_limit }
    car.drive(controls)
  }
}

test "a row of houses, parks or canals is one smooth wall, on any side of the street" (
  kmh: Kmh,
  course: Degrees,
) {
  town = Town("#,~.~,#\n,#,.,#,\n~,#.#,~\nS.....F\n~,#.#,~\n,#,.,#,\n#,~.~,#", [])
  (join, side) = (each(16.0, 32.0), each(-1.0, 1.0))
  (street, behind_wall) = (56.0 + 6.0 * side, 56.0 + 16.0 * side)
  runs_east_west = each(true, false)

  // The car starts against the wall, at every 10 cm within a meter of the join.
  for step in -10..=10 {
    along = join + F64(step) * 0.1
    (position, wall) = if runs_east_west {
      (
        Vector { x: along, y: street },
        Rectangle.around(Vector { x: join, y: behind_wall }, 32.0, 16.0),
      )
    } else {
      (
        Vector { x: street, y: along },
        Rectangle.around(Vector { x: behind_wall, y: join }, 16.0, 32.0),
      )
    }

    var car = moving_car(position, kmh, course, course)
    var trip = Trip { ..Trip(town), car }
    trip.step(gas)
    car.drive(gas)
    car.bounce_off(wall)
    expect (trip.car.velocity - car.velocity).length() < 0.001
    expect (trip.car.pose.position - car.pose.position).length() < 0.001
  }
}
