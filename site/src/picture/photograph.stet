// The evidence: the street at the moment that a sign was read.
import ../drive/car { Pose }
import ../drive/plane { Vector }
import ../drive/routes { Route }
import ../law/court { reading_ticks }
import ../law/sight { Beam }
import ../law/signs { Sign }
import ./paths { view_box }
import ./scene { Scene }
import ./signpost { Signpost }

pub view Photograph(route: Route, beam: Beam, sign: Sign) {
  pose = Pose.behind(beam)
  post = Vector.from_point(sign.at)

  // The frame is as tight as it can be, with both the car and the sign in it.
  apart = post - pose.position
  height = max((apart.x.abs() + 18.0) / 1.5, apart.y.abs() + 16.0)

  <svg
    class="photograph"
    viewBox={view_box(post - apart / 2.0, height * 1.5, height)}
    role="img"
    aria-label="Your headlights on “{sign.kind.title}”"
  >
    <Scene route={route} pose={pose}/>
    <Signpost sign={sign} look_length={reading_ticks}/>
  </svg>
}
