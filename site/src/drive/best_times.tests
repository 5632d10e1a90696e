test "only a faster time is a new best" {
  var best = BestTimes {}
  expect best.enter(:avenue, 3000) and best.enter(:canal, 5000)
  expect not best.enter(:avenue, 3000) and not best.enter(:avenue, 3001)
  expect best.enter(:avenue, 2999)
  expect best.on(:avenue) == 2999 and best.next_route() == :shortcuts
}

// The claims and the saved type would both allow a route to be renamed, and its time to be lost.
test "every route finds the time that a browser has already saved for it" {
  saved = `{"hundredths":{"canal":5,"avenue":1,"courthouse":6,"fine_print":3,"shortcuts":2,"blue_laws":4}}`
  best = json.decode<BestTimes>(saved)
  expect Route.all.filter_map(route => best.on(route)) == [1, 2, 3, 4, 5, 6]
}
