// What each key does.
import browser
import widgets/shortcuts
import ../current
import ../game
import ../input { Control }
import ../replay

// These are the keys' places, so WASD has the same shape on any keyboard.
pub table control_for(code: Str) -> Control? {
  "ArrowLeft" or "KeyA"  => :left
  "ArrowRight" or "KeyD" => :right
  "ArrowUp" or "KeyW"    => :gas
  "ArrowDown" or "KeyS"  => :brake
  "Space"                => :slide
  else                   => none
}

// The window hears the driving keys on every screen, even in a dialog.
pub fn listen() {
  window.on_keydown(event => press_driving_key(event), capture: true)
  window.on_keyup(event => input.release(:key(event.code)), capture: true)

  // A key that's let go under the browser's menu, or under a Mac's Command key, is never reported.
  window.on_contextmenu(event => if not event.default_prevented { input.release_keys() })
  window.on_keyup(event => if event.key == "Meta" { input.release_keys() }, capture: true)
}

fn press_driving_key(event: KeyboardEvent) {
  // With one of these it's the browser's key. The shortcuts' listener leaves those alone too.
  if event.ctrl_key or event.alt_key or event.meta_key { return }

  control = control_for(event.code) else return
  if game.screen.is_waiting() or game.screen == :driving { event.prevent_default() }
  game.press(:key(event.code), control, is_repeat: event.repeat)
}

type Shortcut = start_over | pause

const start_over = shortcuts.Command { id: Shortcut.start_over, label: "Start over", keys: "r" }
const pause = shortcuts.Command { id: Shortcut.pause, label: "Pause or resume", keys: "escape" }
const commands = [start_over, pause]

type ReplayShortcut = play_or_pause | step_back | step_forward | take_wheel | start_over | back

const replay_commands: List<shortcuts.Command<ReplayShortcut>> = [
  shortcuts.Command { id: :play_or_pause, label: "Play or pause", keys: "space" },
  shortcuts.Command { id: :step_back, label: "Step back", keys: "left" },
  shortcuts.Command { id: :step_forward, label: "Step forward", keys: "right" },
  shortcuts.Command { id: :take_wheel, label: "Take the wheel", keys: "t" },
  shortcuts.Command { id: :start_over, label: "Start a new drive", keys: "r" },
  shortcuts.Command { id: :back, label: "Back", keys: "escape" },
]

var listener = shortcuts.Listener()

pub fn press_shortcut(event: KeyEvent) {
  match game.screen {
    :menu => {}
    :replay => press_in_replay(event)
    else => press_at_wheel(event)
  }
}

fn press_at_wheel(event: KeyEvent) {
  // On some layouts, R is in a driving key's place.
  if control_for(event.code) is not none { return }

  if event.repeat {
    ignore_repeat(event)
  } else if @listener.press(event, commands) is some(shortcut) {
    match shortcut {
      :start_over => game.start_over()
      :pause => game.pause()
    }
  }
}

// An arrow that's held goes on stepping.
fn press_in_replay(event: KeyEvent) {
  if event.repeat and event.key is not "ArrowLeft" | "ArrowRight" {
    ignore_repeat(event)
  } else if @listener.press(event, replay_commands) is some(shortcut) {
    match shortcut {
      :play_or_pause => replay.play_or_pause()
      :step_back => replay.step(-1)
      :step_forward => replay.step(1)
      :take_wheel => game.take_wheel()
      :start_over => game.play(current.route)
      :back => replay.close()
    }
  }
}

pub fn press_in_dialog(event: KeyEvent) {
  if event.repeat {
    ignore_repeat(event)
  } else if @listener.press(event, [start_over]) is not none {
    game.start_over()
  }
}

// A key that's still down as a dialog opens or closes mustn't act on whatever gets the focus.
fn ignore_repeat(event: KeyEvent) {
  if event.key is " " | "Enter" | "Escape" { event.prevent_default() }
}

pub view ShortcutList() {
  <shortcuts.Sheet commands={commands}/>
}
