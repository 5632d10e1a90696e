import ../law/sight { Beam, Point }

const map = """
  Sa.b
  ~#.,
  cdFe
  """

test "signs and buses stand at the side of the tile that's marked" {
  town = Town(map, [:sign('a', :north, :no_left), :sign('e', :east, :parking), :bus('b', :south)])
  expect town.signs.map(sign => sign.at) == [Point { x: 2400, y: 100 }, Point { x: 6300, y: 4000 }]
  expect town.buses.map(bus => bus.center().to_point()) == [Point { x: 5600, y: 1260 }]
  expect town.start() == Tile { column: 0, row: 0 } and town.finish() == Tile { column: 2, row: 2 }
}

test "a junction is where three streets or more meet" {
  town = Town(map, [])
  expect town.tiles(:street).filter(tile => town.is_junction(tile))
    == [Tile { column: 2, row: 0 }, Tile { column: 2, row: 2 }]
}

test "light crosses a canal, a street and a park, but not a house" {
  blockers = Town(map, []).blockers()
  is_lit = List.filled_by(4, column => {
    beam = Beam { lamp: Tile { column, row: 0 }.center().to_point(), aim: Point { x: 0, y: 1 } }
    beam.lights(Tile { column, row: 2 }.center().to_point(), blockers)
  })

  expect is_lit == [true, false, true, true]
}

test "the court is given each house and bus at its true place and size" {
  town = Town("a~\nb#", [:bus('a', :west), :bus('b', :north)])
  expect town.blockers().map(it => (it.left, it.top, it.right, it.bottom)) == [
    (0, -1600, 1600, 0), (1600, -1600, 3200, 0),
    (-1600, 0, 0, 1600), (3200, 0, 4800, 1600),
    (-1600, 1600, 0, 3200), (1600, 1600, 3200, 3200),
    (0, 3200, 1600, 4800),
    (210, 250, 470, 1350), (250, 1810, 1350, 2070),
  ]
}

test "a point's distance from a tile is measured from the nearest edge" {
  points = [(20.0, 47.0), (14.0, 33.0), (35.0, 40.0), (31.0, 31.5), (17.0, 52.0)]
  expect points.map(((x, y)) => Tile { column: 1, row: 2 }.distance_to(Vector { x, y }))
    == [0.0, 2.0, 3.0, 0.5, 4.0]
}

test "a tile runs from its west and north edges up to the next one's" {
  expect Tile.under(Vector { x: 16.0, y: 31.99 }) == Tile { column: 1, row: 1 }
  expect Tile.under(Vector { x: 15.99, y: 32.0 }) == Tile { column: 0, row: 2 }
}
