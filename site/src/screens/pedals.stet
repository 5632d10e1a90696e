// The car's controls on the screen. Fingers can hold them, and they light up for whoever is
// driving, so they also show which keys the lawyer presses.
import browser
import icons { Icon }
import ../game
import ../input { Control }
import ../shown

// The window hears a pointer let go wherever it has got to, even if its pedal has gone.
pub fn listen() {
  window.on_pointerup(event => input.release(:pointer(event.pointer_id)), capture: true)
  window.on_pointercancel(event => input.release(:pointer(event.pointer_id)), capture: true)
}

pub view Pedals() {
  held = shown.pedals

  <div
    class="pedals"
    class.replayed={game.screen == :replay}
    role="group"
    aria-label="Controls"
    on.contextmenu={event.prevent_default()}
  >
    <Pedal control={:left} label="Left" is_held={held.steering < 0}>
      <Icon name={icons.arrow_left}/>
    </Pedal>
    <Pedal control={:right} label="Right" is_held={held.steering > 0}>
      <Icon name={icons.arrow_right}/>
    </Pedal>
    <Pedal control={:brake} label="Brake" is_held={held.brake}>
      <Icon name={icons.arrow_down}/>
    </Pedal>
    <Pedal control={:slide} label="Slide" is_held={held.slide}>
      <span class="for-keys">"Space"</span>
      <span class="for-fingers"><Icon name={icons.wind}/></span>
    </Pedal>
    <Pedal control={:gas} label="Gas" is_held={held.gas}><Icon name={icons.arrow_up}/></Pedal>
  </div>
}

view Pedal(control: Control, label: Str, is_held: Bool, children: view()) {
  <button
    class="plain pedal-{control.name}"
    class.held={is_held}
    tabindex="-1"
    aria-label={label}
    on.pointerdown={
      if event.button == 0 and game.screen != :replay { game.press(:pointer(event.id), control) }
    }
  >
    children()
    <small>{label}</small>
  </button>
}
