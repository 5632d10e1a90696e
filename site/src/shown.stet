// What the stage and the dashboard draw: an open replay, or else the current drive.
import ./backdrop
import ./current
import ./dashcam/footage { Instant }
import ./game
import ./ghost
import ./input
import ./replay

live footage = replay.footage else current.footage
live tick = if replay.is_open { replay.tick } else { current.footage.last_tick() }
pub live frame = @footage.frames[@tick].value
pub live tire_marks = @footage.tire_marks(@tick)
pub live pedals = if replay.is_open { @frame.controls } else { input.controls }

live instant = if replay.is_open {
  Instant { tick: replay.tick, fraction: replay.fraction }
} else {
  current.instant
}

pub live pose = @footage.pose_at(@instant)
pub live camera = @footage.camera_at(@instant)

// They're off only at the start line, where the menu's car may be standing too.
pub live has_lights_on = if game.screen == :menu {
  backdrop.is_moving
} else {
  game.screen != :start_line
}

pub live race = match game.screen {
  :start_line => ghost.next_race
  :driving | :paused | :ticket => ghost.race
  :menu | :takeover | :replay => none
}

pub live ghost_pose = @race?.footage.pose_at(@instant)
