// A part of town, laid out on square tiles from a map that's drawn in text:
//
//     # house    , park    ~ canal    . street    S start    F finish
//
// A small letter is a piece of street too, and marks it for a sign or a parked bus. Only streets
// can be driven on, and only houses and buses stop light.
import ../law/sight { Blocker }
import ../law/signs { Kind, Sign }
import ./plane { Rectangle, Vector }

pub const tile_size = 16.0
pub const bus_length = 11.0
pub const bus_width = 2.6

pub type Ground = house | park | canal | street

pub data Tile { column: Int, row: Int }

pub fn Tile.under(point: Vector) -> Tile {
  Tile {
    column: (point.x / tile_size).floor().to_int_clamped(),
    row: (point.y / tile_size).floor().to_int_clamped(),
  }
}

pub fn Tile.center(self) -> Vector {
  Vector { x: F64(@column) + 0.5, y: F64(@row) + 0.5 } * tile_size
}

pub fn Tile.bounds(self) -> Rectangle { Rectangle.around(@center(), tile_size, tile_size) }

// How far a point is past the tile's edge, which is zero if it's inside.
pub fn Tile.distance_to(self, point: Vector) -> F64 {
  (@bounds().nearest_to(point) - point).length()
}

pub fn Tile.shifted(self, east: Int, south: Int) -> Tile {
  Tile { column: @column + east, row: @row + south }
}

pub fn Tile.neighbors(self) -> [Tile; 4] {
  [@shifted(1, 0), @shifted(0, 1), @shifted(-1, 0), @shifted(0, -1)]
}

// Where in its tile something stands.
pub table Side | x: F64 | y: F64 {
  north        | 0.0    | -1.0
  east         | 1.0    | 0.0
  south        | 0.0    | 1.0
  west         | -1.0   | 0.0
  middle       | 0.0    | 0.0
}

fn Side.direction(self) -> Vector { Vector { x: @x, y: @y } }

pub type Fixture = sign(mark: u8, side: Side, kind: Kind) | bus(mark: u8, side: Side)

pub type Town {
  rows: List<Text>,
  pub readonly signs: List<Sign> = [],
  pub readonly buses: List<Rectangle> = [],
}
  // The houses round a row that stuck out would be neither drawn nor in the beam's way.
  claim @rows.size > 0 and every row in @rows { row.size == @rows[0].size }

// List the signs from start to finish, since the later one wins if two are read in the same tick.
pub fn Town.new(map: Str, fixtures: [Fixture]) -> Town {
  rows = map.lines().map(line => Text(line))
  if rows.is_empty() or rows.any(row => row.size != rows[0].size) {
    panic("the map isn't a rectangle")
  }

  var town = Town { rows }
  for fixture in fixtures {
    match fixture {
      :sign(mark, side, kind) => {
        post = town.marked(mark).center() + side.direction() * 7.0
        town.signs.push(Sign { kind, at: post.to_point() })
      }
      :bus(mark, side) => town.buses.push(parked_bus(town.marked(mark), side))
    }
  }

  town
}

fn parked_bus(tile: Tile, side: Side) -> Rectangle {
  center = tile.center() + side.direction() * 4.6
  if side is :east | :west {
    Rectangle.around(center, bus_width, bus_length)
  } else {
    Rectangle.around(center, bus_length, bus_width)
  }
}

fn Town.marked(self, mark: u8) -> Tile {
  for row, line in @rows {
    if line.find(mark) is some(column) { return Tile { column, row } }
  }

  panic("the map lacks one of its marks")
}

pub fn Town.start(self) -> Tile { @marked('S') }
pub fn Town.finish(self) -> Tile { @marked('F') }

pub fn Town.size(self) -> Vector {
  Vector { x: F64(@rows[0].size), y: F64(@rows.size) } * tile_size
}

// There are houses all round the map.
pub fn Town.ground(self, tile: Tile) -> Ground {
  if not (0 <= tile.row < @rows.size and 0 <= tile.column < @rows[tile.row].size) { return :house }
  match @rows[tile.row][tile.column] {
    '#' => :house
    ',' => :park
    '~' => :canal
    else => :street
  }
}

// The tiles that have this ground, on the map and up to `margin` tiles beyond it.
pub fn Town.tiles(self, ground: Ground, margin: Int = 0) -> List<Tile> {
  claim every tile in result { @ground(tile) == ground }
  claim every tile: Tile {
    if @is_within(tile, margin) and @ground(tile) == ground { result.has(tile) }
  }

  var found = List<Tile>()
  for row in -margin..@rows.size + margin {
    for column in -margin..@rows[0].size + margin {
      invariant every tile: Tile {
        is_passed = tile.row < row or (tile.row == row and tile.column < column)
        if @is_within(tile, margin) and @ground(tile) == ground and is_passed { found.has(tile) }
      }

      if @ground(Tile { column, row }) == ground { found.push(Tile { column, row }) }
    }
  }

  found
}

pub spec fn Town.is_within(self, tile: Tile, margin: Int) -> Bool {
  -margin <= tile.row < @rows.size + margin and -margin <= tile.column < @rows[0].size + margin
}

// The streets that lead off a tile.
pub fn Town.exits(self, tile: Tile) -> List<Tile> {
  tile.neighbors().filter(next => @ground(next) == :street)
}

pub fn Town.is_junction(self, tile: Tile) -> Bool { @exits(tile).size >= 3 }

// The houses that have a wall in the open. Light can't reach the others.
pub fn Town.fronts(self) -> List<Tile> {
  @tiles(:house, margin: 1).filter(tile => tile.neighbors().any(next => @ground(next) != :house))
}

// Everything that stops light.
pub fn Town.shades(self) -> List<Rectangle> { @fronts().map(tile => tile.bounds()) + @buses }

// The shades, as the court measures them.
pub fn Town.blockers(self) -> List<Blocker> {
  // Every bus stops light, and so does every house that's beside a street, a park or a canal.
  claim every bus in @buses { result.has(bus.to_blocker()) }
  claim every tile: Tile {
    if @ground(tile) != :house {
      every next in tile.neighbors() {
        if @ground(next) == :house { result.has(next.bounds().to_blocker()) }
      }
    }
  }

  // Nothing else does.
  claim every blocker in result {
    (any bus in @buses { blocker == bus.to_blocker() }) or any tile: Tile {
      @ground(tile) == :house and blocker == tile.bounds().to_blocker()
    }
  }

  @shades().map(shade => shade.to_blocker())
}

// Everything that a car at this point could be touching. The nearest comes first, so that the car
// is pushed out of a wall before it can catch on the corner of the house next door.
pub fn Town.obstacles_near(self, point: Vector) -> List<Rectangle> {
  here = Tile.under(point)
  var found = @buses
  for south in -1..=1 {
    for east in -1..=1 {
      tile = here.shifted(east, south)
      if @ground(tile) != :street { found.push(tile.bounds()) }
    }
  }

  found.sorted_by(obstacle => (obstacle.nearest_to(point) - point).length())
}
