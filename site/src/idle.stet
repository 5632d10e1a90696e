// Every tick is kept, so a drive mustn't run all night with nobody at the wheel.
import ./drive/car { Controls }
import ./law/court { ticks_per_second }

const longest_idle = 20 * ticks_per_second

var idle_ticks = 0

pub fn reset() { @idle_ticks = 0 }

// Counts a tick in which these were held. Returns whether it's time to pause, and then starts
// again.
pub fn count_tick(controls: Controls) -> Bool {
  @idle_ticks = if controls == Controls {} { @idle_ticks + 1 } else { 0 }
  if @idle_ticks < longest_idle { return false }

  reset()
  true
}
