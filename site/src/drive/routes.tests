import ../law/signs { Kind }

test "every kind of sign stands somewhere" {
  kind = each(Kind.all)
  expect Route.all.any(route => route.town().signs.any(sign => sign.kind == kind))
}

// The law treats every such sign as the same one.
test "no route has two signs that say not to read them" {
  expect each(Route.all).town().signs.count(sign => sign.kind == :do_not_read) <= 1
}

// In an open square, crossing from tile to tile would count as turning.
test "every street is one tile wide" {
  town = each(Route.all).town()
  for tile in town.tiles(:street) {
    square = [tile.shifted(1, 0), tile.shifted(0, 1), tile.shifted(1, 1)]
    expect square.any(corner => town.ground(corner) != :street)
  }
}
