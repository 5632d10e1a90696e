import ./routes { Route }
import ./trials { fines_for, offenses, trip_after }
import ./trip { set_down_at }

const crossing = """
  ##.F
  S...
  ##.#
  """

fn turns_along(path: [(Int, Int)]) -> List<Deed> {
  town = Town(crossing, [])
  var patrol = Patrol(town.start())
  path.filter_map(((column, row)) => patrol.check_turn(Tile { column, row }.center(), town))
}

test "a turn goes by the streets that the car takes through a junction" {
  expect turns_along([(1, 1), (2, 1), (2, 1), (2, 0)]) == [:turned_left]
  expect turns_along([(1, 1), (2, 1), (2, 2)]) == [:turned_right]
  expect turns_along([(1, 1), (2, 1), (3, 1), (2, 1), (2, 0)]) == [:turned_right]
}

test "left and right are the driver's, whichever way the car comes into a crossroads" {
  town = Town("#.#\n...\n#.#", [])
  middle = Tile { column: 1, row: 1 }

  // These are the north, east, south and west arms. From the north, east is on the left.
  arms = [(1, 0), (2, 1), (1, 2), (0, 1)].map(((column, row)) => Tile { column, row })
  (from, onward) = (each(0..4), each(0..4))
  var patrol = Patrol(arms[from])
  expect patrol.check_turn(middle.center(), town) is none

  expected: List<Deed?> = [none, :turned_left, none, :turned_right]
  expect patrol.check_turn(arms[(from + onward) % 4].center(), town) == expected[onward]
}

test "going straight on, turning back and following a bend aren't turns" {
  expect turns_along([(1, 1), (2, 1), (1, 1), (2, 1), (3, 1), (3, 0)]).is_empty()
}

test "a banned turn is fined" {
  town = Town("####F#\n####.#\nS.a...", [:sign('a', :middle, :no_left)])
  trip = trip_after(town, "G150 GL44 G100")
  expect trip.is_finished and offenses(trip).map(offense => offense.0) == [:turned_left]
}

// These are west, north, east and south, so each is on the left of a car that comes by the last.
type Arm = Int where 0 <= it < 4
type Centimeters = Int where 0 <= it <= 400

// The car is set down in the middle of the crossroads before each visit, so it never cuts a corner.
test "however the car dips in and out of a crossroads, its turns are between visits of 2 m or more" (
  visits: List<(Arm, Centimeters)>,
) {
  town = Town("##.##\nSa...\n##.##\n#####\nF####", [
    :sign('a', :west, :no_left), :sign('a', :middle, :no_right),
  ])
  middle = Vector { x: 40.0, y: 24.0 }
  ways = [(-1.0, 0.0), (0.0, -1.0), (1.0, 0.0), (0.0, 1.0)].map(((x, y)) => Vector { x, y })
  turns: List<Deed?> = [none, :turned_left, none, :turned_right]
  var trip = set_down_at(trip_after(town, "20"), Vector { x: 24.0, y: 24.0 })
  var came_by = 0, expected = List<(Deed, Int)>()
  for (arm, depth) in visits {
    trip = set_down_at(trip, middle)
    trip = set_down_at(trip, middle + ways[arm] * (8.0 + F64(depth) / 100.0))
    if depth < 200 { continue }
    if turns[(arm - came_by).floor_mod(4)] is some(turn) {
      expected.push((turn, trip.court.docket.now))
    }

    came_by = arm
  }

  fines = trip.court.docket.readings.flat_map(reading => reading.fines)
  expect fines.sorted_by(fine => fine.tick).map(fine => (fine.deed, fine.tick)) == expected
}

// The car's center strays 5 cm into the side street.
test "a swerve on the way straight through a junction isn't a turn" {
  trip = trip_after(Route.shortcuts.town(), "G100 GL10 G20 GR10 G80 GL20 GR44 G60")
  expect trip.court.docket.readings.map(it => (it.sign.kind, it.tick)) == [(:no_left, 161)]
  expect trip.court.docket.now == 344 and trip.court.docket.total == 0
}

// The second junction is overshot by more than 4 m, so its right turn has become a left.
test "a turn is fined 2 m out of the junction, and backing in can run into a ban" {
  trip = trip_after(
    Route.shortcuts.town(),
    "G100 GL10 G20 GR10 G80 GR8 G8 BL16 GL44 G16 GR4 G36 GR4 G60 B70 GR80 G70",
  )
  expect offenses(trip).map(offense => offense.0) == [:turned_left, :turned_left]
  expect fines_for(trip, Deed.turned_left.subject()) == [(287, 120), (629, 120)]
}
