// A sign as it stands in the street.
import ../drive/plane { Vector }
import ../law/court { reading_ticks }
import ../law/signs { Sign }
import ./paths { coordinates }
import ./sign_face { SignFace }

pub view GlareGradient() {
  <radialGradient id="glare">
    <stop offset="0.3" stop-color="#fff6d8" stop-opacity="0.8"/>
    <stop offset="1" stop-color="#ffd772" stop-opacity="0"/>
  </radialGradient>
}

// `look_length` is how many ticks the beam has been on the sign. A ring closes as it's read.
pub view Signpost(sign: Sign, look_length: Int, is_read: Bool = false, is_passed: Bool = false) {
  <g
    class="signpost {sign.kind.color.name}"
    class.lit={look_length > 0}
    transform="translate({coordinates(Vector.from_point(sign.at))}) scale(0.062)"
  >
    <circle class="glare" r="125" fill="url(#glare)"/>
    <circle cx="7" cy="10" r="52" fill="#00000055"/>
    <SignFace kind={sign.kind}/>
    if 0 < look_length < reading_ticks {
      <circle
        class="ring"
        r="70"
        transform="rotate(-90)"
        pathLength={reading_ticks}
        stroke-dasharray="{look_length} {reading_ticks}"
      />
    }
    if look_length >= reading_ticks { <circle class="burst" r="70"/> }
    if is_read {
      <g class="tag" transform="translate(0 64) rotate(-8)">
        <rect x="-48" y="-17" width="96" height="34" rx="6"/>
        <text y="10">"READ"</text>
      </g>
    } else if is_passed {
      <text class="excuse" y="98">"What sign?"</text>
    }
  </g>
}
