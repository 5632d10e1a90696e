import ../law/sight { Beam }
import ../law/signs { Kind }
import ./plane { Rectangle, Vector }
import ./town { Tile }
import ./trials { trip_after }

test "every kind of sign stands somewhere" {
  kind = each(Kind.all)
  expect Route.all.any(route => route.town().signs.any(sign => sign.kind == kind))
}

// The law treats every such sign as the same one.
test "no route has two signs that say not to read them" {
  expect each(Route.all).town().signs.count(sign => sign.kind == :do_not_read) <= 1
}

// Two signs in one place would look like one, and yet be read and fined as two.
test "every sign stands by itself, on a street and clear of the buses" {
  town = each(Route.all).town()
  for sign in town.signs {
    post = Vector.from_point(sign.at)
    expect town.signs.count(other => other.at == sign.at) == 1
    expect town.ground(Tile.under(post)) == :street
    expect town.buses.all(bus => bus.nearest_to(post) != post)
  }
}

// The proof that only a house or a bus keeps a sign dark takes this for granted.
test "no house or bus has a negative size" {
  expect each(Route.all).town().blockers().all(it => it.left <= it.right and it.top <= it.bottom)
}

test "no sign is lit through one of the inner houses that the court isn't given" {
  town = each(Route.all).town()
  given = town.blockers()
  houses = town.tiles(:house, margin: 3).map(tile => tile.bounds().to_blocker())
  lamps =
    town.tiles(:street).flat_map(tile => Rectangle.around(tile.center(), 15.6, 15.6).corners())
  for sign in town.signs {
    beams = lamps
      .map(lamp => Beam {
        lamp: lamp.to_point(),
        aim: (Vector.from_point(sign.at) - lamp).to_point(),
      })
      .filter(beam => beam.lights(sign.at, given))
    expect not beams.is_empty() and beams.all(beam => beam.lights(sign.at, houses))
  }
}

// In an open square, crossing from tile to tile would count as turning.
test "every street is one tile wide" {
  town = each(Route.all).town()
  for tile in town.tiles(:street) {
    square = [tile.shifted(1, 0), tile.shifted(0, 1), tile.shifted(1, 1)]
    expect square.any(corner => town.ground(corner) != :street)
  }
}

fn signs_read(route: Route, recording: Str) -> List<Kind> {
  trip_after(route.town(), recording).court.docket.readings.map(reading => reading.sign.kind)
}

test "as the advice says, hugging a bus shades the sign" {
  expect signs_read(:shortcuts, "G100 GR3 G16 GL3 G98").is_empty()
  expect signs_read(:shortcuts, "G100 GL3 G16 GR3 G98") == [:no_left]
}

test "as the advice says, a side street has a sign that lifts the limit" {
  expect signs_read(:fine_print, "G170") == [:limit_20]
  expect signs_read(:fine_print, "G50 S90 SL20 S70") == [:limit_20, :end_of_limit]
}

test "as the advice says, a beam that's turned away reads a sign across the canal" {
  expect signs_read(:canal, "G160 GSR16 S400").has(:limit_50)
}
