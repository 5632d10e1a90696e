// Which screen the page is on, and each way from one to another.
import ./backdrop
import ./current
import ./dashcam/footage { Footage }
import ./drive/routes { Route }
import ./effects
import ./ghost
import ./idle
import ./input
import ./records
import ./replay
import ./screen { Screen }

// The screen apart from any replay, which covers it and then goes back to it.
var base = Screen.menu
pub live screen = if replay.is_open { Screen.replay } else { @base }

task open_on_the_menu { open_menu() }

pub fn open_menu() {
  backdrop.begin()
  switch_to(:menu)
}

pub fn play(route: Route) {
  records.open(route)
  wait_at(Footage(route))
}

pub fn watch_lawyer() { replay.open(current.lawyers_drive, is_lawyers: true) }

pub fn watch_best_drive() { replay.open(records.kept_drive else return) }

pub fn watch_dashcam(from_tick: Int = 0) { replay.open(current.footage, from_tick: from_tick) }

pub fn take_wheel() {
  watched = replay.footage else return
  if replay.is_at_finish { return }

  if replay.tick == 0 { play(current.route) } else { wait_at(watched.until(replay.tick)) }
}

// A drive that's under way goes back to where it began, which may be where the wheel was taken.
pub fn start_over() {
  if @screen is :driving | :paused { wait_at(current.beginning) } else { play(current.route) }
}

// The car waits at the end of this footage until the clock is started.
fn wait_at(take so_far: Footage) {
  current.begin_at(so_far)
  switch_to(if current.is_taken_over { :takeover } else { :start_line })
  input.begin_wait()
  idle.reset()
}

fn switch_to(next: Screen) {
  @base = next
  replay.close()
  effects.clear()
}

pub fn press(holder: input.Holder, control: input.Control, is_repeat: Bool = false) {
  input.press(holder, control, is_repeat, @screen)
  if @screen.is_waiting() and input.has_fresh_press { start_clock() }
}

fn start_clock() {
  ghost.start()
  @base = :driving
}

pub fn pause() {
  if @screen == :driving { @base = :paused }
}

pub fn resume() {
  if @screen != :paused { return }

  input.end_pause()
  @base = :driving
}

pub fn finish() {
  switch_to(:ticket)
  records.enter(current.footage)
  count_first_second()
}

// The ticket's first second runs from the finish, so it doesn't come again after a replay.
pub live has_just_finished = count_first_second.running

action count_first_second() {
  restart if running

  await sleep(1s)
}

// A key that's let go in another window is never reported.
task pause_when_away {
  loop {
    await Window.wait_for(["blur", "visibilitychange"])
    input.release_all()
    pause()
    replay.pause()
  }
}
