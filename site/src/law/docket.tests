import ./sight { Point }
import ./signs { Kind }

fn read_next(edit docket: Docket, kind: Kind) {
  docket.record([], [Sign { kind, at: Point { x: 0, y: 0 } }])
}

fn after_reading(kinds: [Kind]) -> Docket {
  var docket = Docket()
  for kind in kinds { read_next(edit docket, kind) }
  docket
}

test "nothing is forbidden until it's been read" {
  expect Docket().price_of(:drove(80)) is none
  expect after_reading([:no_right]).price_of(:turned_left) is none
}

test "the later of two signs wins, whether it's stricter or not" {
  expect after_reading([:limit_20, :limit_50]).price_of(:drove(45)) is none
  expect after_reading([:limit_50, :limit_20]).price_of(:drove(45)) == 35
  expect after_reading([:no_left, :left_allowed]).price_of(:turned_left) is none
  expect after_reading([:left_allowed, :no_left]).price_of(:turned_left) == 120
}

test "a ban that follows the end of all restrictions brings back only itself" {
  docket = after_reading([:limit_20, :no_left, :end_of_all, :no_left])
  expect docket.price_of(:turned_left) == 120 and docket.price_of(:drove(80)) is none
}

test "a fine stays with its sign after that's been overruled" {
  var docket = after_reading([:limit_30, :no_left])
  docket.record([:drove(80)], [])
  docket.record([:turned_left], [])
  docket.record([:drove(33)], [])
  read_next(edit docket, :limit_50)
  docket.record([:drove(33)], [])
  docket.record([:drove(51)], [])
  expect docket.readings.map(reading => reading.fines.map(fine => fine.dollars))
    == [[60, 13], [120], [11]]
  expect docket.total == 204
}

test "each of a tick's deeds goes under its own sign, after the fines that are there" {
  var docket = after_reading([:limit_30, :no_left, :limit_30])
  docket.record([:drove(40)], [])
  docket.record([:turned_left, :drove(80), :slid, :drove(31)], [])
  expect docket.readings.map(reading => reading.fines.map(fine => (fine.tick, fine.dollars)))
    == [[], [(5, 120)], [(4, 20), (5, 60), (5, 11)]]
}

// Reads each group of signs in a tick of its own, and then speeds.
fn warning_after(groups: List<List<Kind>>) -> Int? {
  var docket = Docket()
  for kinds in groups {
    docket.record([], kinds.map(kind => Sign { kind, at: Point { x: 0, y: 0 } }))
  }

  docket.record([:drove(80)], [])
  expect docket.total > 0
  docket.earlier_warning(try docket.in_force(:speed))
}

test warning_after {
  [[:limit_30]]                                        => none
  [[:limit_30, :limit_30]]                             => none
  [[:limit_30], [:limit_30], [:limit_30]]              => 1
  [[:limit_30], [:no_left], [:limit_30]]               => 1
  [[:limit_50], [:limit_30]]                           => none
  [[:limit_30], [:end_of_all], [:limit_30]]            => none
  [[:limit_30], [:limit_50], [:limit_30], [:limit_30]] => 3
  [[:limit_30], [:expressway, :limit_30], [:limit_30]] => 2
}
