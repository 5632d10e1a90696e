// The loop that moves the current drive on, fifty ticks a second.
import ./backdrop
import ./current
import ./effects
import ./frames { on_each_frame }
import ./game
import ./ghost
import ./idle
import ./input
import ./sound

// It draws nothing, and runs for as long as it's on the page.
pub view Ticker() {
  task drive {
    run while game.screen == :driving or (game.screen == :menu and backdrop.is_moving)

    await on_each_frame(seconds => advance(seconds))
  }
}

fn advance(seconds: F64) {
  is_menu = game.screen == :menu
  for _ in 0..current.pass(seconds) {
    if current.trip.is_finished { break }
    if is_menu { backdrop.tick() } else { tick_player() }
  }

  if not current.trip.is_finished { return }
  if is_menu { backdrop.begin_next_route() } else { game.finish() }
}

fn tick_player() {
  current.step(input.controls)
  ghost.follow()
  effects.announce(current.frame.docket)
  sound.play_tick(current.frame)
  if idle.count_tick(input.controls) { game.pause() }
}
