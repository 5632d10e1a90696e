// The face of each sign, drawn 100 units wide around the origin.
import ../law/signs { Kind, speed_limit }

// A sign as a small picture of its own, to go beside text.
pub view SignIcon(kind: Kind) {
  <svg class="sign-icon" viewBox="-52 -52 104 104" role="img" aria-label={kind.title}>
    <SignFace kind={kind}/>
  </svg>
}

pub view SignFace(kind: Kind) {
  <g class="face {kind.color.name}">
    match kind.color {
      :red => <circle class="plate" r="44"/>
      :white => <circle class="plate" r="48"/>
      :blue => <rect class="plate" x="-44" y="-44" width="88" height="88" rx="12"/>
    }
    if kind is :no_left | :no_right | :no_sliding | :no_blue {
      <path
        class="slash"
        d="M-30-30 30 30"
        transform={if kind == :no_right { "scale(-1 1)" } else { "scale(1)" }}
      />
    }
    if kind.color == :white {
      <path class="stripes" d="M25-39-39 25M32-32-32 32M39-25-25 39"/>
    }
    <Emblem kind={kind}/>
  </g>
}

view Emblem(kind: Kind) {
  match kind {
    :limit_20 | :limit_30 | :limit_50 => if speed_limit(kind) is some(limit) {
      <text y="16" font-size="46">"{limit}"</text>
    }
    :end_of_limit => <text class="outlined" y="10" font-size="29">"km/h"</text>
    :end_of_all => <text class="outlined" y="13" font-size="36">"ALL"</text>
    :expressway => <path d="M-11-32h8v22h-14zM11-32h-8v22h14zM-31-6h62v8h-62zM-21 6h18v27h-26zM21 6h-18v27h26z"/>
    :no_left | :left_allowed => <LeftArrow/>
    :no_right | :right_allowed => <g transform="scale(-1 1)"><LeftArrow/></g>
    :no_sliding | :sliding_allowed => <SlidingCar/>
    :no_blue => <BlueEye/>
    :library => <path d="M-3-17q-13-10-29-6v42q16-4 29 6zM3-17q13-10 29-6v42q-16-4-29 6z"/>
    :parking => <text y="25" font-size="70">"P"</text>
    :do_not_read => <g font-size="15.5">
      <text y="-9">"DO NOT"</text>
      <text y="9" font-size="21">"READ"</text>
      <text y="21" font-size="10.5">"THIS SIGN"</text>
    </g>
  }
}

view LeftArrow() {
  <path d="M20 27V-1q0-17-17-17H-8v-11l-21 17 21 17V-6H2q6 0 6 6v27z"/>
}

view SlidingCar() {
  <path
    transform="rotate(12)"
    fill-rule="evenodd"
    d="M-23 3v-17l4-3 4-12h24l4 12 4 3V3h-8v-5h-24v5zM-13-17H7l-2-8h-16z"
  />
  <path class="skids" d="M-17 5c-12 9 14 10 2 21M12 10c-12 8 14 9 2 19"/>
}

view BlueEye() {
  <rect class="little-blue" x="-25" y="-25" width="50" height="50" rx="6"/>
  <path fill="white" d="M-21 0q21-24 42 0-21 24-42 0z"/>
  <circle r="8"/>
}
