// The lawyer drives one route after another beside the menu.
import ./current
import ./dashcam/footage { Footage }
import ./drive/car { Controls }
import ./drive/routes { Route }

// For someone who has asked for less motion, the car stays at the start line.
pub var is_moving = false

pub fn begin(route: Route = :avenue) {
  current.begin_at(Footage(route))
  @is_moving = not Window.matches_media("(prefers-reduced-motion: reduce)")
}

pub fn begin_next_route() { begin(route: current.route.next() else :avenue) }

pub fn tick() {
  current.step(current.lawyers_controls.get(current.footage.last_tick()) else Controls {})
}
