// A drive written down as words. "G30 SL6" is 30 ticks of gas, and then 6 of sliding while
// steering left. The other letters are R for right and B for brake.
import ./car { Controls }

// The controls for each tick.
pub fn play_back(recording: Str) -> List<Controls> {
  var ticks = List<Controls>()
  for word in recording.words() {
    digits = word.bytes.filter(byte => byte.is_digit()).utf8_lossy()
    count = digits.to_int() else panic("a word has no count of ticks")
    steering = if word.has('L') { -1 } else if word.has('R') { 1 } else { 0 }
    ticks.grow_by(count, Controls {
      steering,
      gas: word.has('G'),
      brake: word.has('B'),
      slide: word.has('S'),
    })
  }

  ticks
}

expect play_back("G2\nSL1")
  == [Controls { gas: true }, Controls { gas: true }, Controls { slide: true, steering: -1 }]
