// Follows the beam from tick to tick. A *look* is an unbroken run of ticks with the beam on a sign.
import ./sight { Beam, Blocker, Point }
import ./signs { Sign }

pub type Gaze {
  pub readonly signs: List<Sign>,
  pub readonly blockers: List<Blocker>,
  // Where the beam was in each tick so far. The ticket's photographs come from here.
  pub readonly beams: List<Beam> = [],
  // For each sign, how many ticks the look at it has lasted so far. That's 0 if it's dark.
  pub readonly look_lengths: List<Int>,
}
  claim @look_lengths.size == @signs.size
  claim every index, sign in @signs {
    is_look_length(@beams, @blockers, sign.at, @look_lengths[index])
  }

// Whether the target was lit in every one of the `ticks` that end with the tick `until`.
pub spec fn was_lit_throughout(
  beams: [Beam],
  blockers: [Blocker],
  target: Point,
  ticks: Int,
  until: Int,
) -> Bool {
  0 <= ticks <= until <= beams.size
    and every at in until - ticks..until { beams[at].lights(target, blockers) }
}

// Whether the look at the target has now lasted for `ticks`, and no longer.
pub spec fn is_look_length(beams: [Beam], blockers: [Blocker], target: Point, ticks: Int) -> Bool {
  was_lit_throughout(beams, blockers, target, ticks, beams.size)
    and (ticks == beams.size or not beams[beams.size - ticks - 1].lights(target, blockers))
}

// The signs whose looks have now lasted for just `ticks`, in the order they're listed.
pub spec fn Gaze.signs_looked_at_for(self, ticks: Int) -> [Sign] {
  @signs.filter(sign => is_look_length(@beams, @blockers, sign.at, ticks))
}

// Whether the tick `until` was just this many ticks into a look at the sign.
pub spec fn Gaze.look_had_lasted(self, sign: Sign, ticks: Int, until: Int) -> Bool {
  was_lit_throughout(@beams, @blockers, sign.at, ticks, until)
    and not was_lit_throughout(@beams, @blockers, sign.at, 1, until - ticks)
}

pub fn Gaze.new(take signs: List<Sign>, take blockers: List<Blocker>) -> Gaze {
  look_lengths = List.filled(signs.size, 0)
  Gaze { signs, blockers, look_lengths }
}

pub fn Gaze.shine(edit self, beam: Beam) {
  claim @beams == old @beams + [beam]

  @look_lengths = List.filled_by(@signs.size, index => if beam.lights(@signs[index].at, @blockers) {
    @look_lengths[index] + 1
  } else {
    0
  })

  @beams.push(beam)
}

// The spec function goes back over the beams. This is the code that runs, and goes by the counts.
pub fn Gaze.find_signs_looked_at_for(self, ticks: Int) -> List<Sign> {
  claim result == @signs_looked_at_for(ticks)

  var found = List<Sign>()
  for index, sign in @signs {
    if @look_lengths[index] == ticks { found.push(sign) }
  }

  found
}
