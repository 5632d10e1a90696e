import test_tabs { BrowserTab, css }
import ../drive/plane { Rectangle, Vector }
import ../drive/routes { Route }
import ../drive/town { Ground }
import ../player { drive, numbers_in, start_line }

with test_tabs

// One filled path of the stage, in meters.
data Layer { fill: Text, polygons: List<List<Vector>> }

// Reads back the ground, the walls and the roofs, from the bottom up.
fn layers_of(tab: BrowserTab) -> List<Layer> {
  var layers = List<Layer>()
  for number in 1..=tab.count(css(".stage > path")) {
    path = css(".stage > path:nth-of-type({number})")
    fill = tab.attribute(path, "fill") else continue
    if fill == "url(#beam)" { continue }

    [x, y, scale] = numbers_in(tab.attribute(path, "transform") else "0 0 1")
      else panic("expected a translation and a scale")
    polygons = (tab.attribute(path, "d") else "").split('z').list().map(outline => {
      numbers_in(outline)
        .chunks(2)
        .map(pair => Vector { x: x + pair[0] * scale, y: y + pair[1] * scale })
    })

    layers.push(Layer { fill, polygons })
  }

  layers
}

// A ray from the point crosses the edges an odd number of times if it starts inside.
fn Layer.covers(self, point: Vector) -> Bool {
  var is_inside = false
  for corners in @polygons {
    for at, from in corners {
      to = corners[(at + 1) % corners.size]
      if (from.y > point.y) == (to.y > point.y) { continue }
      crossing = from.x + (to.x - from.x) * (point.y - from.y) / (to.y - from.y)
      if crossing > point.x { is_inside = not is_inside }
    }
  }

  is_inside
}

fn fill_at(layers: [Layer], point: Vector) -> Text? {
  layers.last_where(layer => layer.covers(point))?.fill
}

test "the next street's Parking sign is seen to stand on its pavement" {
  tab = start_line(route: "Blue Laws")
  drive(tab, "G330")
  post = Vector.from_point(Route.blue_laws.town().signs[3].at)
  expect fill_at(layers_of(tab), post) == "url(#paving)"
}

test "on any route, no house is drawn over a sign's post, or any corner of the open ground" {
  set_time_limit(5m)
  route = each(Route.all)
  (tab, town) = (start_line(route: route.title), route.town())
  grounds: [(Ground, Str); 3] = [
    (:street, "url(#paving)"), (:park, "url(#lawn)"), (:canal, "url(#water)"),
  ]
  for leg in ["G1", "G150", "GR20 GL20 G150"] {
    drive(tab, leg)
    layers = layers_of(tab)
    for sign in town.signs {
      expect fill_at(layers, Vector.from_point(sign.at)) == "url(#paving)"
    }

    for (ground, fill) in grounds {
      for tile in town.tiles(ground) {
        for corner in Rectangle.around(tile.center(), 15.8, 15.8).corners() {
          expect fill_at(layers, corner) == fill
        }
      }
    }
  }
}
