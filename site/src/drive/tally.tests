// The ticks in which a tally with a patience of 3 fills. An x is a breach and a dot is a lawful
// tick. A bar isn't a tick, and begins a new term.
fn reports(marks: Str) -> List<Int> {
  var tally = Tally(3), found = List<Int>(), tick = 0
  for first_reading, ticks in marks.split('|').list() {
    term = Term { kind: :limit_20, first_reading }
    for mark in ticks.bytes {
      tick += 1
      if tally.fills(Conduct { term, is_breach: mark == 'x' }) { found.push(tick) }
    }
  }

  found
}

test reports {
  "......"    => []
  "xxxxxxx"   => [3, 6]
  "xx.xx.x"   => [5]
  "xx.xxx"    => [5]
  "x.x.x.x."  => []
  "xx....xxx" => [9]
  "xxx.xxx"   => [3, 7]
  "xx|xxx|x"  => [5]
  "xx|.xx"    => []
}
