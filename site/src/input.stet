// Which of the car's controls the player is holding.
import ./drive/car { Controls }

pub type Control = left | right | gas | brake | slide

// These are the keys' places, so WASD has the same shape on any keyboard.
pub table control_for(code: Str) -> Control? {
  "ArrowLeft" or "KeyA"  => :left
  "ArrowRight" or "KeyD" => :right
  "ArrowUp" or "KeyW"    => :gas
  "ArrowDown" or "KeyS"  => :brake
  "Space"                => :slide
  else                   => none
}

// Two things can hold one control, and it's held until both let go.
pub type Holder = key(code: Text) | pointer(id: Int)

var held = Map<Holder, Control>()

pub live controls = Controls {
  steering: (if is_held(:right) { 1 } else { 0 }) - (if is_held(:left) { 1 } else { 0 }),
  gas: is_held(:gas),
  brake: is_held(:brake),
  slide: is_held(:slide),
}

fn is_held(control: Control) -> Bool { @held.any((_, other) => other == control) }

pub fn hold(holder: Holder, control: Control) { @held[holder] = control }
pub fn release(holder: Holder) { _ = @held.swap_remove(holder) }
pub fn release_all() { @held = Map() }
