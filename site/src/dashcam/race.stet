// How a drive stands against a ghost's.
import ../drive/score { final_time }
import ../drive/town { Tile }
import ./footage { Footage, Frame }

// The gap that the player's latest tick sets, in hundredths of a second and above zero if they're
// behind. There's none unless the tick brought them to a new tile, which the ghost reaches too.
pub fn new_gap(player: [Frozen<Frame>], ghost: [Frozen<Frame>]) -> Int? {
  require player.size > 0
  spec now = player.size - 1
  spec here = tile_in(player[now])
  spec is_new = now > 0 and every tick in 0..now { tile_in(player[tick]) != here }
  claim (result is not none) == (is_new and any frame in ghost { tile_in(frame) == here })
  claim every tick, frame in ghost {
    is_arrival = tile_in(frame) == here
      and every before in 0..tick { tile_in(ghost[before]) != here }
    if is_new and is_arrival { result == time_so_far(player[now]) - time_so_far(frame) }
  }

  latest = player[player.size - 1]
  tile = tile_in(latest)

  // Most ticks stay in the tile of the one before, so the search goes backward.
  earlier = player[..player.size - 1]
  if earlier.is_empty() or earlier.find_last_where(frame => tile_in(frame) == tile) is not none {
    return none
  }

  arrival = try ghost.first_where(frame => tile_in(frame) == tile)
  final_time(latest.docket) - final_time(arrival.docket)
}

// A tick is 0.02 seconds, and each dollar of fines so far is 0.1.
spec fn time_so_far(frame: Frozen<Frame>) -> Int { 2 * frame.docket.now + 10 * frame.docket.total }

fn tile_in(frame: Frozen<Frame>) -> Tile { Tile.under(frame.car.pose.position) }
