// What the stage and the dashboard draw: an open replay, or else the current drive.
import ./current
import ./dashcam/footage { Instant }
import ./game
import ./ghost
import ./input
import ./replay

live footage = replay.footage else current.footage
live tick = if replay.is_open { replay.tick } else { current.footage.last_tick() }
pub live frame = @footage.frames[@tick].value
pub live tire_marks = @footage.tire_marks(@tick)
pub live pedals = if replay.is_open { @frame.controls } else { input.controls }

live instant = if replay.is_open {
  Instant { tick: replay.tick, fraction: replay.fraction }
} else {
  current.instant
}

pub live pose = @footage.pose_at(@instant)
pub live camera = @footage.camera_at(@instant)

pub live race = if game.mode == :menu or replay.is_open or current.is_taken_over {
  none
} else if game.phase == :ready {
  ghost.next_race
} else {
  ghost.race
}

pub live ghost_pose = @race?.footage.pose_at(@instant)
