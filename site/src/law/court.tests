import ./sight { Point }
import ./signs { Kind }

const east = Point { x: 2000, y: 0 }
const west = Point { x: -2000, y: 0 }
const north = Point { x: 0, y: -2000 }

// Stands at the origin, and points the beam at one place for a while.
fn Court.look(edit self, aim: Point, ticks: Int, deeds: [Deed] = []) {
  for _ in 0..ticks { @hear(Beam { lamp: Point { x: 0, y: 0 }, aim }, deeds) }
}

fn court_of(signs: [(Kind, Point)], blockers: [Blocker] = []) -> Court {
  Court(signs.map(((kind, at)) => Sign { kind, at }), blockers)
}

fn Court.reading_times(self) -> List<Int> { @docket.readings.map(reading => reading.tick) }

test "a sign is read once, when a look at it has lasted for 15 ticks" {
  var court = court_of([(:limit_30, east), (:no_left, west)])
  court.look(east, 100)
  expect court.reading_times() == [15]
  expect court.evidence(0).aim == east
}

test "glances don't add up to a reading" {
  var court = court_of([(:limit_30, east)])
  for _ in 0..5 {
    court.look(east, 14)
    court.look(north, 1)
  }

  expect court.docket.readings.is_empty()
}

test "a sign behind a bus is never read" {
  var court = court_of([(:limit_30, east)], blockers: [
    Blocker { left: 900, top: -100, right: 1400, bottom: 100 },
  ])
  court.look(east, 100, deeds: [:drove(80)])
  expect court.docket.readings.is_empty() and court.docket.total == 0
}

test "a sign binds from the tick after it's read" {
  var court = court_of([(:no_left, east)])
  court.look(east, 15, deeds: [:turned_left])
  expect court.docket.total == 0
  court.look(north, 1, deeds: [:turned_left])
  expect court.docket.total == 120
}

test "a sign that was overruled wins again if it's read again" {
  var court = court_of([(:limit_30, east), (:end_of_limit, west)])
  court.look(east, 15)
  court.look(west, 15)
  expect court.docket.price_of(:drove(80)) is none
  court.look(east, 15)
  expect court.docket.price_of(:drove(80)) == 60
}

test "of two signs that are read in one tick, the one that's listed later wins" {
  var court = court_of([(:limit_30, east), (:limit_50, east)])
  court.look(east, 15)
  expect court.docket.price_of(:drove(80)) == 40
}

test "a forbidden blue sign costs a fine, and applies all the same" {
  var court = court_of([(:no_blue, east), (:library, west), (:parking, north)])
  court.look(east, 15)
  court.look(west, 100)
  expect court.docket.total == 35
  court.look(north, 15)
  expect court.docket.readings.size == 3 and court.docket.total == 35
}

test "a blue sign that's read along with the ban on it is no offense" {
  var court = court_of([(:no_blue, east), (:parking, east)])
  court.look(east, 100)
  expect court.reading_times() == [15, 15] and court.docket.total == 0
}

test "the sign that mustn't be read may be read once, but not stared at or read again" {
  var court = court_of([(:do_not_read, east)])
  court.look(east, 29)
  expect court.reading_times() == [15] and court.docket.total == 0
  court.look(east, 100)
  expect court.docket.total == 99
  court.look(north, 1)
  court.look(east, 15)
  expect court.docket.total == 198
}

// The ticks of the fines for looks of these lengths, with one dark tick after each.
fn fines_for_looks(lengths: List<Int>) -> List<Int> {
  var court = court_of([(:do_not_read, east)])
  for ticks in lengths {
    court.look(east, ticks)
    court.look(north, 1)
  }

  fines = court.docket.readings.flat_map(reading => reading.fines)
  expect court.docket.total == 99 * fines.size
  fines.map(fine => fine.tick)
}

test fines_for_looks {
  [20]         => []
  [20, 40]     => [21 + 15]
  [40, 40]     => [30, 41 + 15]
  [14, 40]     => [15 + 30]
  [15, 15, 99] => [16 + 15, 32 + 15]
}

test "a look that begins after the sign was lifted is innocent until its 30th tick" {
  var court = court_of([(:do_not_read, east), (:end_of_all, west)])
  court.look(east, 40)
  court.look(west, 15)
  court.look(east, 29)
  expect court.docket.total == 99
  court.look(east, 1)
  expect court.docket.total == 198
}

test "a stare is free if the sign has been lifted by its 30th tick" {
  var court = court_of([(:do_not_read, east), (:end_of_all, east)])
  court.look(east, 40)
  expect court.reading_times() == [15, 15] and court.docket.total == 0
}

test "a single dark tick ends a look, and signs that are read again keep their order" {
  var court = court_of([(:limit_50, east), (:no_left, west), (:limit_30, east)])
  court.look(east, 15)
  court.look(north, 1)
  court.look(east, 500)
  expect court.docket.readings.map(reading => (reading.sign.kind, reading.tick))
    == [(:limit_50, 15), (:limit_30, 15), (:limit_50, 31), (:limit_30, 31)]
}

test "each blue sign is fined once for each look, even when two are read together" {
  var court =
    court_of([(:no_blue, east), (:parking, west), (:end_of_limit, west), (:expressway, west)])
  court.look(east, 15)
  court.look(west, 100)
  court.look(north, 1)
  court.look(west, 15)
  expect court.docket.readings[0].fines == [
    Fine { deed: :read_blue(:parking), tick: 30, dollars: 35 },
    Fine { deed: :read_blue(:expressway), tick: 30, dollars: 35 },
    Fine { deed: :read_blue(:parking), tick: 131, dollars: 35 },
    Fine { deed: :read_blue(:expressway), tick: 131, dollars: 35 },
  ]
}

test "a sign that lifts the ban doesn't excuse a blue one that's read in the same tick" {
  var court = court_of([(:no_blue, east), (:end_of_all, west), (:parking, west)])
  court.look(east, 15)
  court.look(west, 15)
  expect court.docket.total == 35 and court.docket.price_of(:read_blue(:parking)) is none
}
