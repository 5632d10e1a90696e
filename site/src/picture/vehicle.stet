// The car and its headlights, and the ghost of another.
import ../drive/car { Pose }
import ../drive/routes { Route }
import ./beam_shape { beam_outline, reach }
import ./paths { coordinates, polygon }

// The light never fades to nothing, since the driver has to see just where it ends.
pub view BeamGradient() {
  <radialGradient id="beam" gradientUnits="userSpaceOnUse" cx="0" cy="0" r={reach}>
    <stop offset="0" stop-color="#fffbe6" stop-opacity="0.95"/>
    <stop offset="0.3" stop-color="#ffe08f" stop-opacity="0.62"/>
    <stop offset="1" stop-color="#ffbe5c" stop-opacity="0.2"/>
  </radialGradient>
}

pub view Headlights(route: Route, pose: Pose) {
  live shades = route.town().shades()
  live lamp = pose.lamp()

  <path
    class="beam"
    fill="url(#beam)"
    transform="translate({coordinates(@lamp)})"
    d={polygon(beam_outline(pose, @shades).map(point => point - @lamp))}
  />
}

pub view Vehicle(pose: Pose) {
  <g class="car" transform={placing(pose)}>
    <ellipse cx="-2.9" rx="1.3" ry="1.7" fill="#ff3040" opacity="0.18"/>
    <path d="M-2.1-1.5h1.1v3h-1.1zM.5-1.5h1.1v3H.5z" fill="#08080f"/>
    <rect x="-2.7" y="-1.3" width="4.8" height="2.6" rx="1" fill="#ff8a4c"/>
    <rect x="-2" y="-1.02" width="2.9" height="2.04" rx="0.7" fill="#1b2244"/>
    <rect x="-1.55" y="-0.95" width="1.75" height="1.9" rx="0.4" fill="#fff1dc"/>
    <path d="M1.85-.75h0M1.85.75h0" stroke="white" stroke-width="0.65" stroke-linecap="round"/>
    <path d="M-2.65-.95v.5M-2.65.45v.5" stroke="#ff2438" stroke-width="0.3"/>
  </g>
}

// It's see-through and cold in color, and its beam is a dashed outline that lights nothing.
pub view Ghost(route: Route, pose: Pose, has_lights_on: Bool) {
  live shades = route.town().shades()

  if has_lights_on {
    <path class="ghost-beam" d={polygon(beam_outline(pose, @shades))}/>
  }
  <g class="ghost-car" transform={placing(pose)}>
    <rect x="-2.7" y="-1.3" width="4.8" height="2.6" rx="1"/>
    <rect x="-2" y="-1.02" width="2.9" height="2.04" rx="0.7"/>
  </g>
}

fn placing(pose: Pose) -> Text {
  "translate({coordinates(pose.position)}) rotate({pose.heading.to_degrees().to_fixed(1)})"
}
