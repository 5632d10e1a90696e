// Everything that lies on the ground and never moves.
import ../drive/plane { Rectangle, Vector }
import ../drive/routes { Route }
import ../drive/town { Ground, Tile, Town, bus_length, bus_width }
import ./paths { coordinates, line, rectangles }

// The page draws these once, and every picture refers to them.
pub view GroundPatterns() {
  <pattern id="paving" width="2" height="2" patternUnits="userSpaceOnUse">
    <rect width="2" height="2" fill="#3a3f6b" stroke="#31355e" stroke-width="0.2"/>
  </pattern>
  <pattern id="lawn" width="16" height="16" patternUnits="userSpaceOnUse">
    <rect width="16" height="16" fill="#123a3a"/>
    <path d="M0 0h4v16H0zM8 0h4v16H8z" fill="#15413f"/>
    <path class="dots" d="M3 4h0M4.4 5h0M11 12h0M12.5 11.3h0" stroke="#1f5f50" stroke-width="2.4"/>
    <path
      class="dots"
      d="M2.6 3.7h0M4.6 5.2h0M3.7 4.1h0M11 12.3h0M12.6 11h0M10 3h0M5 13h0"
      stroke="#c987b5"
      stroke-width="0.45"
    />
  </pattern>
  <pattern id="water" width="16" height="8" patternUnits="userSpaceOnUse">
    <rect width="16" height="8" fill="#0f2c55"/>
    <path
      d="M1 2q1-.7 2 0t2 0M9 6q1-.7 2 0t2 0 2 0"
      fill="none"
      stroke="#2d5f9e"
      stroke-width="0.2"
    />
  </pattern>
  <pattern id="checks" width="3" height="3" patternUnits="userSpaceOnUse">
    <rect width="3" height="3" fill="#11121f"/>
    <path d="M0 0h1.5v3H3V1.5H0z" fill="#eceefc"/>
  </pattern>
}

pub view Streets(route: Route) {
  town = route.town()

  <path fill="url(#lawn)" d={area(town, :park)}/>
  <path fill="url(#water)" d={area(town, :canal)}/>
  <path class="railing" d={center_lines(town)}/>
  <path fill="url(#paving)" d={area(town, :street)}/>
  <path class="curb" d={center_lines(town)}/>
  <path class="asphalt" d={center_lines(town)}/>
  <path class="lane-line" d={lane_lines(town)}/>
  <path class="crosswalk" d={crosswalks(town)}/>
  <g transform={facing_exit(town, town.start())}><path class="start-box" d="M-1-2.5h5v5h-5"/></g>
  <g transform={facing_exit(town, town.finish())}>
    <rect x="3" y="-6" width="4.5" height="12" fill="url(#checks)"/>
  </g>
  for index, bus in town.buses key index { <Bus bounds={bus}/> }
}

fn area(town: Town, ground: Ground) -> Text {
  rectangles(town.tiles(ground).map(tile => tile.bounds()))
}

pub fn center_lines(town: Town) -> Text {
  var path = ""
  for tile in town.tiles(:street) {
    for next in [tile.shifted(1, 0), tile.shifted(0, 1)] {
      if town.ground(next) == :street { path += line([tile.center(), next.center()]) }
    }
  }

  path
}

fn lane_lines(town: Town) -> Text {
  var path = ""
  for tile in town.tiles(:street) {
    if town.exits(tile).size != 2 { continue }
    for next in town.exits(tile) {
      toward = next.center() - tile.center()
      path += line([tile.center() + toward * 0.15, tile.center() + toward * 0.35])
    }
  }

  path
}

// Crosswalks show where a turn counts as one.
fn crosswalks(town: Town) -> Text {
  var path = ""
  for tile in town.tiles(:street) {
    if not town.is_junction(tile) { continue }
    for next in town.exits(tile) {
      toward = next.center() - tile.center()
      (middle, across) = (tile.center() + toward * 0.48, toward.turned_right() * 0.325)
      path += line([middle - across, middle + across])
    }
  }

  path
}

fn facing_exit(town: Town, tile: Tile) -> Text {
  toward = town.exits(tile)[0].center() - tile.center()
  "translate({coordinates(tile.center())}) rotate({toward.angle().to_degrees()})"
}

view Bus(bounds: Rectangle) {
  degrees = if bounds.right - bounds.left > bounds.bottom - bounds.top { 0 } else { 90 }

  <g class="bus" transform="translate({coordinates(bounds.center())}) rotate({degrees})">
    <rect
      x={-bus_length / 2.0}
      y={-bus_width / 2.0}
      width={bus_length}
      height={bus_width}
      rx="0.4"
      fill="#2f9c8d"
    />
    <rect x="-5" y="-0.95" width="9.2" height="1.9" rx="0.3" fill="#b7d9d6"/>
    <path d="M4.5-1.1h.7v2.2h-.7zM-3.8-.5h1.4v1h-1.4zM.8-.5h1.4v1H.8z" fill="#1b3c4a"/>
  </g>
}
