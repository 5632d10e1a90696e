import ./recording { play_back }
import ./score { final_time, time_for_three_stars }
import ./trip { Trip }

test "every route can be driven with no fine, and for three stars with a tenth to spare" {
  route = each(Route.all)
  var trip = Trip(route.town())
  for controls in play_back(recording_of(route)) { trip.step(controls) }
  expect trip.is_finished and trip.court.docket.total == 0
  expect final_time(trip.court.docket) == [2400, 2392, 3690, 3368, 4328, 5072][Int(route)]
  expect final_time(trip.court.docket) * 11 / 10 <= time_for_three_stars(route)
}
