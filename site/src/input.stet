// Which of the car's controls the player is holding.
import browser
import ./drive/car { Controls }

pub type Control = left | right | gas | brake | slide

// These are the keys' places, so WASD has the same shape on any keyboard.
pub table control_for(code: Str) -> Control? {
  "ArrowLeft" or "KeyA"  => :left
  "ArrowRight" or "KeyD" => :right
  "ArrowUp" or "KeyW"    => :gas
  "ArrowDown" or "KeyS"  => :brake
  "Space"                => :slide
  else                   => none
}

// Two things can hold one control, and it's held until both let go.
pub type Holder = key(code: Text) | pointer(id: Int)

var pressed = Map<Holder, Control>()

// A gas or a brake that was down before the car began to wait doesn't count, and isn't in here.
var fresh = Set<Holder>()

pub live controls = Controls {
  steering: (if is_held(:right) { 1 } else { 0 }) - (if is_held(:left) { 1 } else { 0 }),
  gas: is_held(:gas),
  brake: is_held(:brake),
  slide: is_held(:slide),
}

fn is_held(control: Control) -> Bool {
  needs_fresh_press = control is :gas | :brake
  @pressed.any(
    (holder, other) => other == control and (@fresh.has(holder) or not needs_fresh_press)
  )
}

pub fn hold(holder: Holder, control: Control) {
  @pressed[holder] = control
  @fresh.add(holder)
}

pub fn wait_for_fresh_press() { @fresh = Set() }
pub fn count_all_that_are_down() { @fresh = Set.of(@pressed.keys()) }

fn release(holder: Holder) {
  _ = @pressed.swap_remove(holder)
  _ = @fresh.swap_remove(holder)
}

fn release_keys() {
  for holder in @pressed.keys() {
    if holder is :key(_) { release(holder) }
  }
}

pub fn release_all() {
  @pressed = Map()
  @fresh = Set()
}

// The window hears a key on any screen, even in a dialog, and a finger whose pedal has gone.
pub fn listen() {
  window.on_keydown(event => note_key(event), capture: true)
  window.on_keyup(event => release(:key(event.code)), capture: true)
  window.on_pointerup(event => release(:pointer(event.pointer_id)), capture: true)
  window.on_pointercancel(event => release(:pointer(event.pointer_id)), capture: true)

  // A key that's let go under the browser's menu, or under a Mac's Command key, is never reported.
  window.on_contextmenu(event => if not event.default_prevented { release_keys() })
  window.on_keyup(event => if event.key == "Meta" { release_keys() }, capture: true)
}

fn note_key(event: KeyboardEvent) {
  if event.ctrl_key or event.alt_key or event.meta_key { return }
  if control_for(event.code) is some(control) { @pressed[:key(event.code)] = control }
}
