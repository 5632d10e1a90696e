// A browser sends no click for a tap that shares the screen with another finger, and on a phone
// there's usually one on a pedal. So the page sends those clicks itself, for every button.
import browser

// The button that each finger landed on, since the screen was last clear.
var landings = Map<Int, HTMLButtonElement?>()

// These are on the window, since a press never leaves a dialog.
pub fn listen() {
  window.on_pointerdown(event => land(event), capture: true)
  window.on_pointerup(event => lift(event), capture: true)
}

fn land(event: browser.PointerEvent) {
  if event.pointer_type != "touch" { return }

  // A finger is primary if it's the only one down.
  if event.is_primary { @landings = Map() }
  @landings[event.pointer_id] = button_under(event)
}

fn lift(event: browser.PointerEvent) {
  if event.pointer_type != "touch" or @landings.size < 2 { return }

  landing = @landings.get(event.pointer_id) else return
  if button_under(event) is some(button) and button.is_same_node(landing) { click(button) }
}

fn button_under(event: browser.PointerEvent) -> HTMLButtonElement? {
  document.element_from_point(event.client_x, event.client_y)?.closest("button")
}

action click(button: HTMLButtonElement) {
  overlap if running

  await button.click()
}
