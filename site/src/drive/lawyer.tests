import ./score { final_time, time_for_three_stars }
import ./trials { trip_after }

test "every route can be driven with no fine, and for three stars with a tenth to spare" {
  route = each(Route.all)
  trip = trip_after(route.town(), recording_of(route))
  expect trip.is_finished and trip.court.docket.total == 0
  expect final_time(trip.court.docket) == [2400, 2392, 3690, 3368, 4328, 5072][Int(route)]
  expect final_time(trip.court.docket) * 11 / 10 <= time_for_three_stars(route)
}
