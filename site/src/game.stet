// The trip that's on the screen, and the loop that moves it on.
import storage
import ./dashcam/footage { Footage }
import ./drive/lawyer { recording_of }
import ./drive/recording { play_back }
import ./drive/best_times { BestTimes }
import ./drive/score { final_time }
import ./drive/car { Controls, tick_seconds }
import ./drive/routes { Route }
import ./effects
import ./input
import ./law/court { ticks_per_second }
import ./sound

// The lawyer drives beside the menu, and when the player asks to watch.
pub type Mode = menu | playing | watching
pub type Phase = ready | driving | paused | finished

pub var mode = Mode.menu
pub var phase = Phase.ready

var footage = Footage(:avenue)
pub live route = @footage.outing.route
pub live trip = @footage.outing.trip

pub live frame = @footage.frames[@footage.last_tick()]
pub live tire_marks = @footage.tire_marks(@footage.last_tick())

live saved = storage.slot("best-times", BestTimes {})
pub live best_times = @saved.value
pub var is_new_best = false

const longest_idle = 20 * ticks_per_second
var idle_ticks = 0

// The screen's frames don't line up with ticks, so the car is drawn partway between its last two
// poses.
var spare_seconds = 0.0

pub live pose = @footage.pose_after(@footage.last_tick() - 1, @spare_seconds / tick_seconds)
pub live camera = @pose.position + @frame.traces.camera_lead

live lawyers_controls = play_back(recording_of(@route))

pub live controls = if @mode == :playing {
  input.controls
} else {
  @lawyers_controls.get(@trip.court.docket.now) else Controls {}
}

task open_on_the_menu { open_menu() }

pub fn open_menu(backdrop: Route = :avenue) {
  line_up(backdrop, :menu)
  if not Window.matches_media("(prefers-reduced-motion: reduce)") { go() }
}

pub fn play(chosen: Route) { line_up(chosen, :playing) }

pub fn watch() {
  line_up(@route, :watching)
  go()
}

fn line_up(chosen: Route, new_mode: Mode) {
  @mode = new_mode
  @footage = Footage(chosen)
  @spare_seconds = 0.0
  @phase = :ready
  @idle_ticks = 0
  effects.clear()
  input.release_all()
}

pub fn go() {
  if @phase is :ready | :paused { @phase = :driving }
}

// The clock starts with the first touch of a pedal.
pub fn hold(holder: input.Holder, control: input.Control) {
  input.hold(holder, control)
  if @phase == :ready and control is :gas | :brake { go() }
}

pub fn pause() {
  if @phase == :driving and @mode != :menu { @phase = :paused }
  input.release_all()
}

task drive {
  run while @phase == :driving

  var last_frame = await Window.next_frame()
  loop {
    now = await Window.next_frame()

    // After a long gap between frames, the game picks up where it was.
    @spare_seconds += min(now - last_frame, 100.0) / 1000.0
    last_frame = now
    while @spare_seconds >= tick_seconds {
      @spare_seconds -= tick_seconds
      tick()
    }

    if @trip.is_finished { finish() }
  }
}

fn finish() {
  @phase = :finished
  match @mode {
    :menu => open_menu(backdrop: @route.next() else :avenue)
    :watching => play(@route)
    :playing => {
      (driven, time) = (@route, final_time(@trip.court.docket))
      @is_new_best = @saved.change(it => it.enter(driven, time))
    }
  }
}

fn tick() {
  if @trip.is_finished { return }

  @footage.step(@controls)
  effects.announce(@frame.docket)
  if @mode != :menu { sound.play_tick(@frame) }
  pause_if_abandoned()
}

// Every tick is kept, so a trip mustn't run all night with nobody at the wheel.
fn pause_if_abandoned() {
  @idle_ticks = if @controls == Controls {} { @idle_ticks + 1 } else { 0 }
  if @idle_ticks < longest_idle { return }

  @idle_ticks = 0
  pause()
}

// A key that's let go in another window is never reported.
task pause_when_away {
  loop {
    await Window.wait_for(["blur", "visibilitychange"])
    pause()
  }
}
