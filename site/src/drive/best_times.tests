test "only a faster time is a new best" {
  var best = BestTimes {}
  expect best.enter(:avenue, 3000) and best.enter(:canal, 5000)
  expect not best.enter(:avenue, 3000) and not best.enter(:avenue, 3001)
  expect best.enter(:avenue, 2999)
  expect best.on(:avenue) == 2999 and best.next_route() == :shortcuts
}
