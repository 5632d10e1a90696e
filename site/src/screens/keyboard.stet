// What each key does.
import widgets/shortcuts
import ../current
import ../game
import ../input { control_for }
import ../replay

type Shortcut = start_over | pause

const start_over = shortcuts.Command { id: Shortcut.start_over, label: "Start over", keys: "r" }
const pause = shortcuts.Command { id: Shortcut.pause, label: "Pause or resume", keys: "escape" }
const commands = [start_over, pause]

type ReplayShortcut = play_or_pause | step_back | step_forward | take_wheel | start_over | back

const replay_commands: List<shortcuts.Command<ReplayShortcut>> = [
  shortcuts.Command { id: :play_or_pause, label: "Play or pause", keys: "space" },
  shortcuts.Command { id: :step_back, label: "Step back", keys: "left" },
  shortcuts.Command { id: :step_forward, label: "Step forward", keys: "right" },
  shortcuts.Command { id: :take_wheel, label: "Take the wheel", keys: "t" },
  shortcuts.Command { id: :start_over, label: "Start a new drive", keys: "r" },
  shortcuts.Command { id: :back, label: "Back", keys: "escape" },
]

var listener = shortcuts.Listener()

pub fn press(event: KeyEvent) {
  if game.screen == :menu or event.ctrl or event.alt or event.meta { return }

  if game.screen == :replay {
    press_in_replay(event)
  } else if control_for(event.code) is some(control) {
    event.prevent_default()

    // A waiting car needs a fresh press, which a repeat isn't.
    if not (event.repeat and game.screen.is_waiting()) { game.hold(:key(event.code), control) }
  } else if event.repeat {
    ignore_repeat(event)
  } else if @listener.press(event, commands) is some(shortcut) {
    match shortcut {
      :start_over => game.start_over()
      :pause => game.pause()
    }
  }
}

// An arrow that's held goes on stepping.
fn press_in_replay(event: KeyEvent) {
  if event.repeat and event.key is not "ArrowLeft" | "ArrowRight" {
    ignore_repeat(event)
  } else if @listener.press(event, replay_commands) is some(shortcut) {
    match shortcut {
      :play_or_pause => replay.play_or_pause()
      :step_back => replay.step(-1)
      :step_forward => replay.step(1)
      :take_wheel => game.take_wheel()
      :start_over => game.play(current.route)
      :back => replay.close()
    }
  }
}

pub fn press_in_dialog(event: KeyEvent) {
  if event.repeat {
    ignore_repeat(event)
  } else if @listener.press(event, [start_over]) is not none {
    game.start_over()
  }
}

// A key that's still down as a dialog opens or closes mustn't act on whatever gets the focus.
fn ignore_repeat(event: KeyEvent) {
  if event.key is " " | "Enter" | "Escape" { event.prevent_default() }
}

pub view ShortcutList() {
  <shortcuts.Sheet commands={commands}/>
}
