test "from inside a courtyard every wall shows, and from outside it the near one doesn't" {
  walls = walls_of(Town("SF", []))
  expect walls.size == 6 and walls.all(wall => wall.faces(Vector { x: 8.0, y: 8.0 }))
  hidden = walls.filter(wall => not wall.faces(Vector { x: -30.0, y: 8.0 }))
  expect hidden == [Wall { from: Vector {}, to: Vector { y: 16.0 } }]
}
