// The current drive: the player's, or the lawyer's beside the menu. A replay leaves it as it was.
import ./dashcam/footage { Footage, Instant }
import ./drive/car { Controls, tick_seconds }
import ./drive/lawyer { recording_of }
import ./drive/recording { play_back }

pub var footage = Footage(:avenue)
pub live route = @footage.outing.route
pub live trip = @footage.outing.trip
pub live frame = @footage.frames[@footage.last_tick()].value

// The drive as it stood before its clock started: at the start line, or where the wheel was taken.
pub var beginning = Footage(:avenue)

// Taking the wheel is the only way for recorded keys to get into the current drive.
pub live is_taken_over = @footage.has_recorded_keys

pub live lawyers_controls = play_back(recording_of(@route))
pub live lawyers_drive = Footage.of(@route, @lawyers_controls)

// The time since the latest tick. The screen's frames don't line up with ticks, so the car is drawn
// partway between its last two poses.
var spare_seconds = 0.0

pub live instant = if @footage.last_tick() == @beginning.last_tick() {
  // It would otherwise hop back from where a replay showed it.
  Instant { tick: @footage.last_tick(), fraction: 0.0 }
} else {
  Instant { tick: @footage.last_tick() - 1, fraction: @spare_seconds / tick_seconds }
}

pub fn begin_at(take so_far: Footage) {
  @beginning = so_far
  @footage = so_far
  @spare_seconds = 0.0
}

// Lets some time pass, and returns how many ticks are now due.
pub fn pass(seconds: F64) -> Int {
  @spare_seconds += seconds
  var due = 0
  while @spare_seconds >= tick_seconds {
    @spare_seconds -= tick_seconds
    due += 1
  }

  due
}

pub fn step(controls: Controls) { @footage.step(controls) }
