test "the search for a lawyer's line finds a way past a sign without reading it" {
  town = Town("S...a.F", [:sign('a', :south, :limit_20)])
  var trip = Trip(town)
  for controls in play_back(find_line(town, 20)) { trip.step(controls) }
  expect trip.is_finished and trip.court.docket.readings.is_empty()
}
