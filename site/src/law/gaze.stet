// Follows the beam from tick to tick, and knows how long it has rested on each sign.
import ./sight { Beam, Blocker, Point }
import ./signs { Sign }

pub type Gaze {
  pub readonly signs: List<Sign>,
  pub readonly blockers: List<Blocker>,
  // Where the beam was in each tick so far. The ticket's photographs come from here.
  pub readonly beams: List<Beam> = [],
  // For each sign, the number of ticks in a row that it's been lit, up to now.
  pub readonly rests: List<Int>,
}
  claim @rests.size == @signs.size
  claim every index, sign in @signs { is_whole_rest(@beams, @blockers, sign.at, @rests[index]) }

// Whether the target was lit in every one of the `ticks` that end with the tick `until`.
pub spec fn was_lit(
  beams: [Beam],
  blockers: [Blocker],
  target: Point,
  ticks: Int,
  until: Int,
) -> Bool {
  0 <= ticks <= until <= beams.size
    and every at in until - ticks..until { beams[at].lights(target, blockers) }
}

// Whether the target has been lit for the last `ticks`, and no longer.
pub spec fn is_whole_rest(beams: [Beam], blockers: [Blocker], target: Point, ticks: Int) -> Bool {
  was_lit(beams, blockers, target, ticks, beams.size)
    and (ticks == beams.size or not beams[beams.size - ticks - 1].lights(target, blockers))
}

// The signs that have been lit for the last `ticks` and no longer, in the order they're listed.
pub spec fn Gaze.signs_lit_for(self, ticks: Int) -> [Sign] {
  @signs.filter(sign => is_whole_rest(@beams, @blockers, sign.at, ticks))
}

// Whether the tick `until` was just this many ticks into a look at the sign.
pub spec fn Gaze.was_lit_for(self, sign: Sign, ticks: Int, until: Int) -> Bool {
  was_lit(@beams, @blockers, sign.at, ticks, until)
    and not was_lit(@beams, @blockers, sign.at, 1, until - ticks)
}

pub fn Gaze.new(take signs: List<Sign>, take blockers: List<Blocker>) -> Gaze {
  rests = List.filled(signs.size, 0)
  Gaze { signs, blockers, rests }
}

pub fn Gaze.shine(edit self, beam: Beam) {
  claim @beams == old @beams + [beam]

  @rests = List.filled_by(@signs.size, index => if beam.lights(@signs[index].at, @blockers) {
    @rests[index] + 1
  } else {
    0
  })

  @beams.push(beam)
}

// The signs on which the beam has now rested for exactly this long.
pub fn Gaze.lit_for(self, ticks: Int) -> List<Sign> {
  claim result == @signs_lit_for(ticks)
  claim every sign in result {
    @signs.has(sign) and is_whole_rest(@beams, @blockers, sign.at, ticks)
  }

  claim every sign in @signs {
    if is_whole_rest(@beams, @blockers, sign.at, ticks) { result.has(sign) }
  }

  var found = List<Sign>()
  for index, sign in @signs {
    if @rests[index] == ticks { found.push(sign) }
  }

  found
}
