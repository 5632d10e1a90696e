// The town at one moment, for an <svg> whose units are meters.
import ../drive/car { Pose }
import ../drive/routes { Route }
import ./houses { Houses, RoofPattern }
import ./signpost { GlareGradient }
import ./vehicle { BeamGradient, Headlights, Vehicle }
import ./streets { GroundPatterns, Streets }

// The patterns and gradients that every scene on the page shares.
pub view Paints() {
  <svg width="0" height="0" style.position="absolute" aria-hidden="true">
    <defs>
      <GroundPatterns/>
      <RoofPattern/>
      <BeamGradient/>
      <GlareGradient/>
    </defs>
  </svg>
}

// The caller draws the signs on top. `children` is whatever lies on the road, under the car.
pub view Scene(route: Route, pose: Pose, has_lights_on: Bool = true, children: view()) {
  // The ground goes over the houses, which would otherwise lean across the next street.
  <Houses route={route} eye={pose.position}/>
  <Streets route={route}/>
  children()
  if has_lights_on { <Headlights route={route} pose={pose}/> }
  <Vehicle pose={pose}/>
}
