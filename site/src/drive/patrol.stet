// The officer who follows the car, and reports what it does. The court decides what that costs.
import ../law/docket { Docket }
import ../law/signs { Deed }
import ./plane { Vector }
import ./tally { Conduct, Tally }
import ./town { Tile, Town }

// Speeding and sliding are reported each time that their counts reach these. That gives a driver
// who has just read a sign the time to obey it.
pub const speeding_patience = 75
pub const sliding_patience = 25

// The car is still in a junction until its center is this many meters past the edge.
const junction_margin = 2.0

pub type Patrol {
  pub readonly tile: Tile,
  pub readonly came_from: Tile,
  pub readonly speeding: Tally = Tally(speeding_patience),
  pub readonly sliding: Tally = Tally(sliding_patience),
}

pub fn Patrol.new(start: Tile) -> Patrol { Patrol { tile: start, came_from: start } }

pub fn Patrol.check_speed(edit self, kmh: Int, docket: Docket) -> Deed? {
  is_breach = docket.price_of(:drove(kmh)) is not none
  conduct = Conduct { term: docket.term(:speed), is_breach }
  if @speeding.fills(conduct) { :drove(kmh) } else { none }
}

pub fn Patrol.check_slide(edit self, is_sliding: Bool, docket: Docket) -> Deed? {
  is_breach = is_sliding and docket.price_of(:slid) is not none
  conduct = Conduct { term: docket.term(:sliding), is_breach }
  if @sliding.fills(conduct) { :slid } else { none }
}

// A turn is made on leaving a junction. It goes by the streets, and not by where the nose points.
pub fn Patrol.check_turn(edit self, position: Vector, town: Town) -> Deed? {
  next = Tile.under(position)
  if next == @tile { return none }

  is_junction = town.is_junction(@tile)
  is_clear = @tile.distance_to(position) >= junction_margin
  if is_junction and not is_clear { return none }

  turn = if is_junction { turn_through(@came_from, @tile, next) } else { none }
  @came_from = @tile
  @tile = next
  turn
}

pub fn turn_through(from: Tile, junction: Tile, to: Tile) -> Deed? {
  rightward =
    (junction.center() - from.center()).turned_right().dot(to.center() - junction.center())
  if rightward > 0.0 { :turned_right } else if rightward < 0.0 { :turned_left } else { none }
}
