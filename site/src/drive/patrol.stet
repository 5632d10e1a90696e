// The officer who follows the car, and reports what it does. The court decides what that costs.
import ../law/docket { Docket }
import ../law/signs { Deed }
import ./stopwatch { Stopwatch }
import ./town { Tile, Town }

// Speeding and sliding are reported each time that they've gone on for this many ticks. That gives
// a driver who has just read a sign the time to obey it.
pub const speeding_patience = 75
pub const sliding_patience = 25

pub type Patrol {
  pub readonly tile: Tile,
  pub readonly came_from: Tile,
  pub readonly speeding: Stopwatch = Stopwatch(),
  pub readonly sliding: Stopwatch = Stopwatch(),
}

pub fn Patrol.new(start: Tile) -> Patrol { Patrol { tile: start, came_from: start } }

pub fn Patrol.check_speed(edit self, kmh: Int, docket: Docket) -> Deed? {
  broken = docket.sign_against(:drove(kmh))
  if @speeding.runs_out(broken, speeding_patience) { :drove(kmh) } else { none }
}

pub fn Patrol.check_slide(edit self, is_sliding: Bool, docket: Docket) -> Deed? {
  broken = if is_sliding { docket.sign_against(:slid) } else { none }
  if @sliding.runs_out(broken, sliding_patience) { :slid } else { none }
}

// A turn is made on leaving a junction. It goes by the streets, and not by where the nose points.
pub fn Patrol.check_turn(edit self, next: Tile, town: Town) -> Deed? {
  if next == @tile { return none }

  turn = if town.is_junction(@tile) { turn_through(@came_from, @tile, next) } else { none }
  @came_from = @tile
  @tile = next
  turn
}

pub fn turn_through(from: Tile, junction: Tile, to: Tile) -> Deed? {
  rightward =
    (junction.center() - from.center()).turned_right().dot(to.center() - junction.center())
  if rightward > 0.0 { :turned_right } else if rightward < 0.0 { :turned_left } else { none }
}
