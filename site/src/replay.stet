// The replay that's being watched. It has its own footage, and can't reach the game's.
import ./dashcam/footage { Footage }
import ./drive/car { tick_seconds }
import ./effects
import ./frames { on_each_frame }
import ./sound

pub table Speed | label: Str      | mark: Str | rate: F64 {
  full          | "Full speed"    | "1×"      | 1.0
  quarter       | "Quarter speed" | "¼×"      | 0.25
}

pub var footage: Footage? = none
pub live is_open = @footage is not none
pub live last_tick = @footage?.last_tick() else 0
pub var is_lawyers = false

pub var tick = 0
pub live is_at_finish = @tick == @last_tick
pub var is_playing = false
pub var speed = Speed.full

// It waits while the timeline is held, or it would run out from under the pointer.
var is_held = false

// How far the picture has got toward the next tick. A still picture is of the tick itself.
pub var fraction = 0.0

pub fn open(footage: Footage, from_tick: Int = 0, is_lawyers: Bool = false) {
  @footage = footage
  @is_lawyers = is_lawyers
  @speed = :full
  jump_to(from_tick)
  play()
}

pub fn close() {
  pause()
  @footage = none
  @is_lawyers = false
  effects.clear()
}

pub fn pause() {
  @is_playing = false
  @fraction = 0.0
}

pub fn play_or_pause() {
  if @is_playing { return pause() }

  if @is_at_finish { jump_to(0) }
  play()
}

fn play() {
  @is_playing = true
  @is_held = false
}

pub fn set_held(is_held: Bool) { @is_held = is_held }

pub fn set_speed(speed: Speed) { @speed = speed }

pub fn step(ticks: Int) {
  pause()
  jump_to(@tick + ticks)
}

// A jump stops at either end of the drive.
pub fn jump_to(tick: Int) {
  @tick = tick.clamp(0, @last_tick)
  @fraction = 0.0
  effects.clear()
  if @is_at_finish { pause() }
}

task roll {
  run while @is_playing and not @is_held

  await on_each_frame(seconds => advance(seconds))
}

fn advance(seconds: F64) {
  @fraction += seconds / tick_seconds * @speed.rate
  while @fraction >= 1.0 {
    @fraction -= 1.0
    play_tick()
  }
}

fn play_tick() {
  @tick += 1
  frame = @footage?.frames[@tick].value else panic("no replay is open")
  effects.announce(frame.docket)
  sound.play_tick(frame)
  if @is_at_finish { pause() }
}
