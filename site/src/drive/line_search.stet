// Searches for a fast line through a route. The page doesn't use this, but the recordings in
// lawyer.stet came from it. After changing a route or the car, make a new one with
//
//     stet eval site/src/drive/line_search.stet --for 10m 'best_line(:canal)'
import ../law/signs { Subject }
import ./plane { Vector }
import ./recording { play_back }
import ./routes { Route }
import ./town { Tile, Town }
import ./trip { Trip }

// The keys change at most every 6 ticks, so a quick pair of hands could drive the same line.
const ticks_per_move = 6
const moves: List<Text> = ["G", "GL", "GR", "GS", "GSL", "GSR"]

// A point to head for, and the distance from there to the finish.
data Waypoint { at: Vector, remaining: F64 }

data Attempt { trip: Trip, words: List<(Text, Int)> = [] }

pub fn best_line(route: Route) -> Text { find_line(route.town(), 600) }

// Tries every move from each attempt, and goes on with only the `width` most promising.
pub fn find_line(town: Town, width: Int) -> Text {
  waypoints = waypoints_of(town)
  var attempts: List<Attempt> = [Attempt { trip: Trip(town) }]
  while not attempts[0].trip.is_finished {
    longer = attempts.flat_map(attempt => moves.map(move => attempt.after(move)))
    costs = longer.map(attempt => attempt.cost(waypoints))
    var seen = Set<List<Int>>()
    attempts.clear()
    for index in List.filled_by(longer.size, index => index).sorted_by(index => costs[index]) {
      situation = longer[index].situation()
      if attempts.size < width and not seen.has(situation) { attempts.push(longer[index]) }
      seen.add(situation)
    }
  }

  attempts[0].words.map(((move, ticks)) => "{move}{ticks}").join(" ")
}

fn Attempt.after(self, move: Str) -> Attempt {
  var next = self
  for controls in play_back("{move}{ticks_per_move}") { next.trip.step(controls) }
  if next.words.last()?.0 != move { next.words.push((move, 0)) }
  next.words[next.words.size - 1].1 += ticks_per_move
  next
}

// Roughly how far the attempt is from the finish, with its troubles counted in meters too.
fn Attempt.cost(self, waypoints: Map<Tile, Waypoint>) -> F64 {
  (car, docket) = (@trip.car, @trip.court.docket)
  waypoint = waypoints.get(Tile.under(car.pose.position)) else panic("the car left the streets")
  toward = waypoint.at - car.pose.position
  progress = car.velocity.dot(toward) / toward.length()
  bans = Subject.all
    .filter_map(subject => docket.in_force(subject))
    .count(index => docket.readings[index].sign.kind.color == :red)

  // A line with few key presses and no needless slides is easier to learn from.
  sliding_ticks = @words.filter(word => word.0.has('S')).sum(word => word.1)
  fuss = F64(@words.size) * 0.3 + F64(sliding_ticks) * 0.015
  waypoint.remaining + toward.length() - 0.6 * progress + F64(docket.total * 2 + bans * 60) + fuss
}

// Only one attempt is kept from each situation, so that they don't all make the same mistake.
fn Attempt.situation(self) -> List<Int> {
  (pose, velocity) = (@trip.car.pose, @trip.car.velocity)
  parts = [pose.position.x / 3.0, pose.position.y / 3.0, pose.heading * 3.0, velocity.angle() * 5.0]
  parts.map(part => part.round().to_int_clamped()) + [@trip.court.docket.readings.size]
}

// Spreads back from the finish. Each tile heads for the far edge of the next one.
fn waypoints_of(town: Town) -> Map<Tile, Waypoint> {
  goal = Waypoint { at: town.finish().center(), remaining: 0.0 }
  var waypoints = Map<Tile, Waypoint>(), queue = Deque<(Tile, Waypoint)>()
  waypoints[town.finish()] = goal
  queue.push_back((town.finish(), goal))
  while queue.pop_front() is some((tile, way_out)) {
    for before in town.exits(tile) {
      if waypoints.has(before) { continue }
      waypoints[before] = way_out
      edge = (before.center() + tile.center()) / 2.0
      queue.push_back(
        (before, Waypoint { at: edge, remaining: way_out.remaining + (way_out.at - edge).length() })
      )
    }
  }

  waypoints
}
