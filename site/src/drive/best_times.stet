// The player's best final time on each route.
import json { Json }
import ./routes { Route }

// The times are kept by name, so that the routes can be put in another order.
pub data BestTimes { hundredths: Map<Text, Int> = Map() }
pub BestTimes is Json

pub fn BestTimes.on(self, route: Route) -> Int? { @hundredths.get(route.name) }

// Returns whether the time is a new best.
pub fn BestTimes.enter(edit self, route: Route, time: Int) -> Bool {
  claim @on(route) == min(time, (old self).on(route) else time)
  claim result == (@on(route) != (old self).on(route))
  claim every other: Route { other == route or @on(other) == (old self).on(other) }

  // No best time is ever lost, or made worse.
  claim every name, before in old @hundredths {
    @hundredths.get(name) is some(after) and after <= before
  }

  if @on(route) is some(best) and best <= time { return false }
  @hundredths[route.name] = time
  true
}

// The first route that hasn't been finished, or else the first of all.
pub fn BestTimes.next_route(self) -> Route {
  Route.all.first_where(route => @on(route) is none) else :avenue
}
