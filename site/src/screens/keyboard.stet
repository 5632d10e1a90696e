// What each key does.
import widgets/shortcuts
import ../game
import ../input { control_for }

type Shortcut = start_over | pause

const start_over = shortcuts.Command { id: Shortcut.start_over, label: "Start over", keys: "r" }
const pause = shortcuts.Command { id: Shortcut.pause, label: "Pause or resume", keys: "escape" }
const commands = [start_over, pause]

var listener = shortcuts.Listener()

pub fn press(event: KeyEvent) {
  if game.mode == :menu or event.ctrl or event.alt or event.meta { return }

  if control_for(event.code) is some(control) {
    event.prevent_default()
    game.hold(:key(event.code), control)
  } else if event.repeat {
    ignore_repeat(event)
  } else if @listener.press(event, commands) is some(shortcut) {
    match shortcut {
      :start_over => game.play(game.route)
      :pause => game.pause()
    }
  }
}

pub fn press_in_dialog(event: KeyEvent) {
  if event.repeat {
    ignore_repeat(event)
  } else if @listener.press(event, [start_over]) is not none {
    game.play(game.route)
  }
}

// A key that's still down as a dialog opens or closes mustn't act on whatever gets the focus.
fn ignore_repeat(event: KeyEvent) {
  if event.key is " " | "Enter" | "Escape" { event.prevent_default() }
}

pub fn release(event: KeyEvent) { input.release(:key(event.code)) }

pub view ShortcutList() {
  <shortcuts.Sheet commands={commands}/>
}
