// Which of the car's controls the player is holding, and which of those count.
//
// Slide and steering count whenever they're down. The gas and the brake only count after a fresh
// press, so that a waiting car isn't started by one that's left over from before.
import ./drive/car { Controls }
import ./screen { Screen }

pub type Control = left | right | gas | brake | slide

// Two things can hold one control, and it's held until both let go.
pub type Holder = key(code: Text) | pointer(id: Int)

data Hold { control: Control, is_fresh: Bool }

var holds = Map<Holder, Hold>()

pub live controls = Controls {
  steering: (if counts(:right) { 1 } else { 0 }) - (if counts(:left) { 1 } else { 0 }),
  gas: counts(:gas),
  brake: counts(:brake),
  slide: counts(:slide),
}

// Whether there's a fresh press of the gas or the brake, which is what a waiting car waits for.
pub live has_fresh_press = @controls.gas or @controls.brake

fn counts(control: Control) -> Bool {
  needs_fresh_press = control is :gas | :brake
  @holds.any((_, hold) => hold.control == control and (hold.is_fresh or not needs_fresh_press))
}

// A key's repeat is a fresh press only once the clock is running.
pub fn press(holder: Holder, control: Control, is_repeat: Bool, screen: Screen) {
  is_fresh = screen == :driving or (screen.is_waiting() and not is_repeat)
  was_fresh = @holds.get(holder)?.is_fresh else false
  @holds[holder] = Hold { control, is_fresh: is_fresh or was_fresh }
}

// Nothing that's down as the car begins to wait is fresh, and all that's down as a pause ends is.
pub fn begin_wait() { set_all_fresh(false) }
pub fn end_pause() { set_all_fresh(true) }

fn set_all_fresh(is_fresh: Bool) {
  for holder in @holds.keys() {
    if edit @holds.get(holder) is some(hold) { hold.is_fresh = is_fresh }
  }
}

pub fn release(holder: Holder) { _ = @holds.swap_remove(holder) }
pub fn release_keys() { @holds.retain((holder, _) => holder is not :key(_)) }
pub fn release_all() { @holds = Map() }
