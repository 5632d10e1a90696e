// A trip on one of the routes. The page draws the route and scores the trip, so they have to match.
import ./car { Controls }
import ./routes { Route }
import ./trip { Trip }

pub type Outing { pub readonly route: Route, pub readonly trip: Trip }
  claim identical(@trip.town.value, @route.town())

pub fn Outing.new(route: Route) -> Outing {
  claim result.route == route and identical(result.trip, Trip(route.town()))

  Outing { route, trip: Trip(route.town()) }
}

pub fn Outing.step(edit self, controls: Controls) {
  claim @route == old @route and identical(@trip, stepped(old @trip, controls))

  @trip.step(controls)
}

// A claim can't make a call that edits, so it names the trip's next step by this.
pub fn stepped(trip: Trip, controls: Controls) -> Trip {
  var next = trip
  next.step(controls)
  next
}
