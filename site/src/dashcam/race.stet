// How a drive stands against a ghost's.
import ../drive/score { final_time }
import ../drive/town { Tile }
import ./footage { Footage, Frame }

// The gap that the player's latest tick sets, in hundredths of a second and above zero if they're
// behind. There's none unless the tick brought them to a new tile, which the ghost reaches too.
pub fn new_gap(player: [Frozen<Frame>], ghost: [Frozen<Frame>]) -> Int? {
  latest = player[player.size - 1]
  tile = tile_in(latest)

  // Most ticks stay in the tile of the one before, so the search goes backward.
  earlier = player[..player.size - 1]
  if earlier.is_empty() or earlier.find_last_where(frame => tile_in(frame) == tile) is not none {
    return none
  }

  arrival = try ghost.first_where(frame => tile_in(frame) == tile)
  final_time(latest.docket) - final_time(arrival.docket)
}

fn tile_in(frame: Frozen<Frame>) -> Tile { Tile.under(frame.car.pose.position) }
