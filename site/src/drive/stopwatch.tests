// The ticks in which a stopwatch with a patience of 3 runs out. A dot is a lawful tick, and a digit
// is one over the limit of 20 or 50.
fn reports(ticks: Str) -> List<Int> {
  var stopwatch = Stopwatch(), found = List<Int>()
  for at, mark in ticks.bytes {
    broken: Kind? = match mark {
      '2' => :limit_20
      '5' => :limit_50
      else => none
    }

    if stopwatch.runs_out(broken, 3) { found.push(at + 1) }
  }

  found
}

test reports {
  "......"  => []
  "2222222" => [3, 6]
  "22.22.2" => []
  "22.222"  => [6]
  "225552"  => [5]
}
