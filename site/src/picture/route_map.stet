// A route from above, with a dot for each sign.
import ../drive/plane { Vector }
import ../drive/routes { Route }
import ./paths { coordinates, view_box }
import ./streets { center_lines }

pub view RouteMap(route: Route, children: view()) {
  town = route.town()
  size = town.size()

  <svg
    class="route-map"
    viewBox={view_box(size / 2.0, size.x + 16.0, size.y + 16.0)}
    aria-hidden="true"
  >
    <path d={center_lines(town)}/>
    <rect
      x="-3"
      y="-3"
      width="6"
      height="6"
      fill="url(#checks)"
      transform="translate({coordinates(town.finish().center())}) scale(3.5)"
    />
    for index, sign in town.signs key index {
      post = Vector.from_point(sign.at)
      <circle class="dot-{sign.kind.color.name}" cx={post.x} cy={post.y} r="5.5"/>
    }
    children()
  </svg>
}
