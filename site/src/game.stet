// The trip that's on the screen, and the loop that moves it on.
import ./current
import ./dashcam/footage { Footage, Instant }
import ./drive/lawyer { recording_of }
import ./drive/recording { play_back }
import ./drive/car { Controls, tick_seconds }
import ./drive/routes { Route }
import ./effects
import ./frames { on_each_frame }
import ./ghost
import ./input
import ./law/court { ticks_per_second }
import ./records
import ./replay
import ./sound

// The lawyer drives beside the menu.
pub type Mode = menu | playing
pub type Phase = ready | driving | paused | finished

pub var mode = Mode.menu
pub var phase = Phase.ready

pub live is_waiting = @phase == :ready and current.is_taken_over
pub live is_at_start_line = @phase == :ready and not current.is_taken_over and not replay.is_open

const longest_idle = 20 * ticks_per_second
var idle_ticks = 0

live controls = if @mode == :playing {
  input.controls
} else {
  current.lawyers_controls.get(current.trip.court.docket.now) else Controls {}
}

task open_on_the_menu { open_menu() }

pub fn open_menu(backdrop: Route = :avenue) {
  line_up(backdrop, :menu)
  if not Window.matches_media("(prefers-reduced-motion: reduce)") { go() }
}

pub fn play(chosen: Route) {
  records.open(chosen)
  line_up(chosen, :playing)
}

pub fn watch_lawyer() { replay.open(current.lawyers_drive, is_lawyers: true) }

pub fn watch_best_drive() { replay.open(records.kept_drive else return) }

pub fn watch_dashcam(from_tick: Int = 0) { replay.open(current.footage, from_tick: from_tick) }

pub fn take_wheel() {
  watched = replay.footage else return
  if replay.is_at_finish { return }
  if replay.tick == 0 { return play(current.route) }

  wait_at(watched.until(replay.tick))
}

// A drive that's under way goes back to where it began, which may be where the wheel was taken.
pub fn start_over() {
  if @phase is :driving | :paused { wait_at(current.beginning) } else { play(current.route) }
}

fn line_up(chosen: Route, new_mode: Mode) {
  @mode = new_mode
  wait_at(Footage(chosen))
}

// The car stands at the end of this footage until the clock is started.
fn wait_at(take so_far: Footage) {
  current.begin_at(so_far)
  @phase = :ready
  @idle_ticks = 0
  replay.close()
  effects.clear()
  input.wait_for_fresh_press()
}

pub fn go() {
  if @phase == :ready and @mode != :menu { ghost.start() }
  if @phase == :paused { input.count_all_that_are_down() }
  if @phase is :ready | :paused { @phase = :driving }
}

// The clock starts with the first touch of a pedal.
pub fn hold(holder: input.Holder, control: input.Control) {
  if replay.is_open { return }

  input.hold(holder, control)
  if @phase == :ready and control is :gas | :brake { go() }
}

pub fn pause() {
  if @phase == :driving and @mode != :menu { @phase = :paused }
}

task drive {
  run while @phase == :driving

  await on_each_frame(seconds => advance(seconds))
}

fn advance(seconds: F64) {
  for _ in 0..current.pass(seconds) { tick() }
  if current.trip.is_finished { finish() }
}

fn finish() {
  @phase = :finished
  match @mode {
    :menu => open_menu(backdrop: current.route.next() else :avenue)
    :playing => {
      effects.clear()
      records.enter(current.footage)
    }
  }
}

fn tick() {
  if current.trip.is_finished { return }

  current.step(@controls)
  if @mode != :menu { ghost.follow() }
  effects.announce(current.frame.docket)
  if @mode != :menu { sound.play_tick(current.frame) }
  pause_if_abandoned()
}

// Every tick is kept, so a trip mustn't run all night with nobody at the wheel.
fn pause_if_abandoned() {
  @idle_ticks = if @controls == Controls {} { @idle_ticks + 1 } else { 0 }
  if @idle_ticks < longest_idle { return }

  @idle_ticks = 0
  pause()
}

// A key that's let go in another window is never reported.
task pause_when_away {
  loop {
    await Window.wait_for(["blur", "visibilitychange"])
    input.release_all()
    pause()
    replay.pause()
  }
}
