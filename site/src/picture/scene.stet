// The town at one moment, for an <svg> whose units are meters.
import ../drive/car { Pose }
import ../drive/routes { Route }
import ./houses { Houses, RoofPattern }
import ./streets { GroundPatterns, Streets }

// The patterns and gradients that every scene on the page shares.
pub view Paints() {
  <svg width="0" height="0" style.position="absolute" aria-hidden="true">
    <defs>
      <GroundPatterns/>
      <RoofPattern/>
    </defs>
  </svg>
}

pub view Scene(route: Route, pose: Pose) {
  <Streets route={route}/>
  <Houses route={route} eye={pose.lamp()}/>
}
