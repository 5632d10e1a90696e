// The houses, in perspective from a point right above the car. They lean away from it.
import ../drive/plane { Rectangle, Vector }
import ../drive/routes { Route }
import ../drive/town { Town }
import ./paths { coordinates, polygon, rectangles }

// How much larger things look at the height of the roofs than on the ground.
const roof_scale = 1.14

// Walls beyond this are left out. The stage has their color as its background.
const visible_distance = 120.0

const roof_colors: List<Literal> = ["#1b1a3c", "#231a3a", "#16203d", "#2a1b37", "#181836"]

// Twenty roofs, which repeat across the town.
pub view RoofPattern() {
  <pattern id="roofs" width="80" height="64" patternUnits="userSpaceOnUse">
    for number in 0..20 {
      <g transform="translate({number % 5 * 16 + 8} {number / 5 * 16 + 8}) rotate({number * number % 7 * 90})">
        <rect
          x="-8"
          y="-8"
          width="16"
          height="16"
          fill={roof_colors[(number * 3 + number / 5 * 2) % 5]}
          stroke="#0c0c20"
          stroke-width="0.5"
        />
        <RoofDetails style={number % 3}/>
      </g>
    }
  </pattern>
}

view RoofDetails(style: Int) {
  match style {
    0 => {
      <path d="M-8-8-3 0h6l5-8z" fill="#ffffff0c"/>
      <path d="M-8 8-3 0h6l5 8zM3-5h1.5v2H3z" fill="#00000038"/>
    }
    1 => {
      <path d="M-8 0H8v8H-8zM-6-3h2v1.5h-2z" fill="#00000038"/>
      <path d="M1-5.5h1.6v2.4H1zM3.4-5.5H5v2.4H3.4z" fill="#8fa2ff22"/>
    }
    else => {
      <path d="M-6.8-6.8H6.8V6.8H-6.8z" fill="#00000030"/>
      <path d="M-5-5h4v3h-4zM1 3a2 2 0 1 0 0-.1z" fill="#ffffff10"/>
    }
  }
}

// Seen from above, a wall has the open air on its left.
data Wall { from: Vector, to: Vector }

pub view Houses(route: Route, eye: Vector) {
  live walls = walls_of(route.town())
  live roofs = roofs_of(route.town())
  live facing = @walls.filter(wall => wall.faces(eye))

  <path fill="#2d2c58" d={facades(@facing.filter(wall => wall.from.y == wall.to.y), eye)}/>
  <path fill="#24234a" d={facades(@facing.filter(wall => wall.from.x == wall.to.x), eye)}/>
  <path fill="#c98f58" d={@facing.map(wall => wall.lit_windows(eye)).join("")}/>
  <path
    fill="url(#roofs)"
    fill-rule="evenodd"
    d={@roofs}
    transform="translate({coordinates(eye * (1.0 - roof_scale))}) scale({roof_scale})"
  />
}

fn walls_of(town: Town) -> List<Wall> {
  var walls = List<Wall>()
  for house in town.fronts() {
    for next in house.neighbors() {
      if town.ground(next) == :house { continue }
      outward = (next.center() - house.center()) / 2.0
      middle = house.center() + outward
      walls.push(Wall {
        from: middle - outward.turned_right(),
        to: middle + outward.turned_right(),
      })
    }
  }

  walls
}

// One vast roof, with a hole for each tile that's open to the sky.
fn roofs_of(town: Town) -> Text {
  open = town.tiles(:street) + town.tiles(:park) + town.tiles(:canal)
  rectangles([Rectangle.around(Vector {}, 2000.0, 2000.0)])
    + rectangles(open.map(tile => tile.bounds()))
}

fn Wall.faces(self, eye: Vector) -> Bool {
  (@to - @from).turned_right().dot(eye - @from) < 0.0 and (eye - @from).length() < visible_distance
}

fn facades(walls: [Wall], eye: Vector) -> Text {
  walls
    .map(wall => wall.patch(eye, Rectangle { left: 0.0, top: 1.0, right: 1.0, bottom: 0.0 }))
    .join("")
}

// The wall's own position decides who's still awake, so no two neighbors look alike.
fn Wall.lit_windows(self, eye: Vector) -> Text {
  var path = ""
  for window in 0..10 {
    if ((@from.x * 0.7 + @from.y * 1.3 + F64(window * window)).sin()) < 0.35 { continue }
    (left, bottom) = (0.07 + F64(window % 5) * 0.19, 0.18 + F64(window / 5) * 0.42)
    path += @patch(eye, Rectangle { left, top: bottom + 0.24, right: left + 0.09, bottom })
  }

  path
}

// Draws a part of the wall, which is given in fractions of its length and its height.
fn Wall.patch(self, eye: Vector, part: Rectangle) -> Text {
  polygon(part.corners().map(corner => {
    foot = @from + (@to - @from) * corner.x
    foot + (foot - eye) * (corner.y * (roof_scale - 1.0))
  }))
}
