// Hears a drive one tick at a time. This is the only way for a sign to get onto a drive's docket.
import ./docket { Docket, Fine, Reading, begins_with }
import ./gaze { Gaze, was_lit_throughout }
import ./sight { Beam, Blocker }
import ./signs { Deed, Sign }

pub const ticks_per_second = 50

// A sign is read once a look at it has lasted for 0.3 seconds.
pub const reading_ticks = 15

// Nobody can know what "Do not read this sign" says without reading it, so the first reading is
// innocent. The offense is to keep the beam on it for this long, or to come back and read it again.
// A look that does both is fined only once.
const staring_ticks = 2 * reading_ticks

pub type Court { pub readonly gaze: Gaze, pub readonly docket: Docket = Docket() }
  // A sign applies only after a long enough look at it, with nothing in between.
  claim every reading in @docket.readings {
    was_lit_throughout(@gaze.beams, @gaze.blockers, reading.sign.at, reading_ticks, reading.tick)
  }
  claim @docket.now == @gaze.beams.size
  // Each reading is of one of the court's own signs, and its look began just 15 ticks before.
  claim every reading in @docket.readings {
    @gaze.signs.has(reading.sign)
      and not was_lit_throughout(
        @gaze.beams,
        @gaze.blockers,
        reading.sign.at,
        1,
        reading.tick - reading_ticks,
      )
  }
  claim every tick in 0..=@docket.now {
    if @docket.has_fine(:read_it_anyway, tick) { was_read_anyway(@gaze, @docket, tick) }
  }

// Whether this was the 15th tick of a look at "Do not read this sign", or the 30th of one that
// wasn't fined in its 15th.
spec fn was_read_anyway(gaze: Gaze, docket: Docket, tick: Int) -> Bool {
  any sign in gaze.signs {
    is_unfined_stare =
      gaze.look_had_lasted(sign, 30, tick) and not docket.has_fine(:read_it_anyway, tick - 15)
    sign.kind == :do_not_read and (gaze.look_had_lasted(sign, 15, tick) or is_unfined_stare)
  }
}

pub fn Court.new(signs: [Sign], blockers: [Blocker]) -> Court {
  claim result.gaze.signs == signs and result.gaze.blockers == blockers
  claim result.docket.now == 0 and result.docket.readings.is_empty()

  Court { gaze: Gaze(signs, blockers) }
}

// Takes down one tick: where the beam was, and what the car did.
pub fn Court.hear(edit self, beam: Beam, deeds: [Deed]) {
  // The court sees forbidden reading for itself, so a report of it would be charged twice.
  proved require every deed in deeds { deed.subject() is not :blue_signs | :this_sign }
  claim @gaze.beams == old @gaze.beams + [beam]
  claim @gaze.signs == old @gaze.signs and @gaze.blockers == old @gaze.blockers

  // A sign is read in the 15th tick of a look, and a tie goes to the sign that's listed later.
  claim @docket.adds_readings(old @docket, @gaze.signs_looked_at_for(15))

  // What's reported and what's read are judged by the signs that were in force before this tick.
  claim @docket.adds_fines(old @docket, deeds + reading_deeds(@gaze, old @docket))
  claim @docket.fines_only(old @docket, deeds + reading_deeds(@gaze, old @docket))

  // Under "No reading blue signs", each blue sign that's read costs $35, exactly once.
  claim if (old @docket).in_force(:blue_signs) is some(ban)
      and @docket.readings[ban].sign.kind == :no_blue {
    @docket.readings[ban].fines
      == old @docket.readings[ban].fines + blue_signs_read(@gaze)
        .map(sign => Fine { deed: :read_blue(sign.kind), tick: @docket.now, dollars: 35 })
  }

  // Nothing that's been read or fined is ever forgotten.
  claim begins_with(@docket.readings, old @docket.readings)

  @gaze.shine(beam)
  read = @gaze.find_signs_looked_at_for(reading_ticks)
  proof the_ban_fines_each_blue_sign(@docket, deeds, @gaze, @docket.now + 1)
  @docket.record(deeds + find_reading_deeds(@gaze, @docket, read), read)

  // The past is as it was, so only this tick's fine needs a look to account for it.
  prove every tick in 0..@docket.now {
    @docket.has_fine(:read_it_anyway, tick) == (old @docket).has_fine(:read_it_anyway, tick)
  }

  prove every tick in 0..@docket.now {
    if was_read_anyway(old @gaze, old @docket, tick) { was_read_anyway(@gaze, @docket, tick) }
  }

  prove if @docket.has_fine(:read_it_anyway, @docket.now) {
    reading_deeds(@gaze, old @docket).has(:read_it_anyway)
  }

  prove if reading_deeds(@gaze, old @docket).has(:read_it_anyway) {
    was_read_anyway(@gaze, @docket, @docket.now)
  }
}

pub spec fn blue_signs_read(gaze: Gaze) -> [Sign] {
  gaze.signs_looked_at_for(15).filter(sign => sign.kind.color == :blue)
}

// What the beam did in the latest tick that a sign could forbid.
// A look's 30th tick doesn't count if its 15th was fined.
pub spec fn reading_deeds(gaze: Gaze, docket: Docket) -> [Deed] {
  is_read = any sign in gaze.signs_looked_at_for(15) { sign.kind == :do_not_read }
  is_stared_at = any sign in gaze.signs_looked_at_for(30) { sign.kind == :do_not_read }
  is_read_anyway =
    is_read or (is_stared_at and not docket.has_fine(:read_it_anyway, gaze.beams.size - 15))

  blue_signs_read(gaze).map(sign => Deed.read_blue(sign.kind))
    + if is_read_anyway { [Deed.read_it_anyway] } else { [] }
}

// This is the code that runs. It's kept apart from the spec function, so that one slip can't change
// both.
fn find_reading_deeds(gaze: Gaze, docket: Docket, read: [Sign]) -> List<Deed> {
  proved require read == gaze.signs_looked_at_for(15)
  claim result == reading_deeds(gaze, docket)

  var deeds = List<Deed>()
  for sign in read {
    if sign.kind.color == :blue { deeds.push(:read_blue(sign.kind)) }
  }

  was_fined = docket.has_fine(:read_it_anyway, gaze.beams.size - (staring_ticks - reading_ticks))
  stared_at = if was_fined { List<Sign>() } else { gaze.find_signs_looked_at_for(staring_ticks) }
  if (read + stared_at).any(sign => sign.kind == :do_not_read) { deeds.push(:read_it_anyway) }
  deeds
}

// The beam at the moment that one of the docket's signs was read.
pub fn Court.evidence(self, index: Int) -> Beam {
  require 0 <= index < @docket.readings.size
  claim result == @gaze.beams[@docket.readings[index].tick - 1]
  claim result.lights(@docket.readings[index].sign.at, @gaze.blockers)

  @gaze.beams[@docket.readings[index].tick - 1]
}

// However long a look lasts, it's one reading. To be read again, a sign has to go dark first.
pub proof fn one_look_is_one_reading(court: Court, first: Reading, second: Reading) {
  require court.docket.readings.has(first) and court.docket.readings.has(second)
  require first.sign == second.sign and first.tick < second.tick
  claim any at in first.tick..second.tick - reading_ticks {
    not court.gaze.beams[at].lights(first.sign.at, court.gaze.blockers)
  }
}

// However long a look at a town's one "Do not read this sign" lasts, it's never fined twice.
pub proof fn one_look_is_fined_once(court: Court, sign: Sign, first: Int, second: Int) {
  require every other in court.gaze.signs { other.kind != :do_not_read or other == sign }
  require 0 <= first < second
  require court.docket.has_fine(:read_it_anyway, first)
    and court.docket.has_fine(:read_it_anyway, second)
  claim any at in first..second {
    not court.gaze.beams[at].lights(sign.at, court.gaze.blockers)
  }
}

proof fn the_ban_fines_each_blue_sign(docket: Docket, deeds: [Deed], gaze: Gaze, tick: Int) {
  require every deed in deeds { deed.subject() != :blue_signs }
  require tick == gaze.beams.size
  claim if docket.in_force(:blue_signs) is some(ban)
      and docket.readings[ban].sign.kind == :no_blue {
    (deeds + reading_deeds(gaze, docket)).flat_map(deed => docket.fine_due(ban, deed, tick))
      == blue_signs_read(gaze).map(sign => Fine { deed: :read_blue(sign.kind), tick, dollars: 35 })
  }

  if docket.in_force(:blue_signs) is some(ban) and docket.readings[ban].sign.kind == :no_blue {
    prove deeds.flat_map(deed => docket.fine_due(ban, deed, tick)) == []
    each_blue_sign_is_one_fine(docket, ban, blue_signs_read(gaze), tick)
  }
}

proof fn each_blue_sign_is_one_fine(docket: Docket, ban: Int, blue: [Sign], tick: Size) {
  require docket.in_force(:blue_signs) == ban and docket.readings[ban].sign.kind == :no_blue
  claim blue
      .map(sign => Deed.read_blue(sign.kind))
      .flat_map(deed => docket.fine_due(ban, deed, tick))
    == blue.map(sign => Fine { deed: :read_blue(sign.kind), tick, dollars: 35 })

  if blue.size > 0 {
    each_blue_sign_is_one_fine(docket, ban, blue[..blue.size - 1], tick)
  }
}
