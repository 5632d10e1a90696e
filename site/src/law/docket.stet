// The court's record of one drive: the signs that were read, in order, and the fines under each.
import ./signs { Deed, Kind, Sign, Subject, governs, penalty }

pub data Fine { deed: Deed, tick: Int, dollars: Int }

// A fine is kept inside the reading that it cites, so it can't name two signs, or none.
pub data Reading { sign: Sign, tick: Int, fines: List<Fine> = [] }

// One kind of sign's unbroken time in force. Reading that kind again doesn't begin a new term.
pub data Term { kind: Kind, first_reading: Int }

pub type Docket {
  pub readonly now: Int = 0,
  pub readonly readings: List<Reading> = [],
  pub readonly total: Int = 0,
}
  // The fines add up exactly.
  claim @total == @readings.sum(reading => reading.fines.sum(fine => fine.dollars))
  // Each fine cites the sign that was in force at the time, and is what that sign asks.
  claim every cited, reading in @readings {
    every fine in reading.fines {
      was_in_force(@readings, cited, fine.deed.subject(), fine.tick)
        and penalty(reading.sign.kind, fine.deed) == fine.dollars
        and fine.tick <= @now
    }
  }
  // The readings are in the order that they happened.
  claim every later, reading in @readings {
    reading.tick <= @now and every earlier in 0..later { @readings[earlier].tick <= reading.tick }
  }

// Whether this is the last reading about the subject that came before the tick.
spec fn was_in_force(readings: [Reading], index: Int, subject: Subject, tick: Int) -> Bool {
  0 <= index < readings.size
    and readings[index].tick < tick
    and governs(readings[index].sign.kind, subject)
    and every later in index + 1..readings.size {
      readings[later].tick >= tick or not governs(readings[later].sign.kind, subject)
    }
}

pub fn Docket.new() -> Docket { Docket {} }

// The position of the reading that's now in force for the subject.
pub fn Docket.in_force(self, subject: Subject) -> Int? {
  claim if result is some(index) { governs(@readings[index].sign.kind, subject) }
  claim every later in (result else -1) + 1..@readings.size {
    not governs(@readings[later].sign.kind, subject)
  }

  @readings.find_last_where(reading => governs(reading.sign.kind, subject))
}

// Whether a reading is still the last word on anything.
pub fn Docket.is_in_force(self, index: Int) -> Bool {
  claim result == any subject: Subject { was_in_force(@readings, index, subject, @now + 1) }

  Subject.all.any(subject => @in_force(subject) == index)
}

// What the deed would cost now, or none if it's allowed.
pub fn Docket.price_of(self, deed: Deed) -> Int? {
  index = try @in_force(deed.subject())
  penalty(@readings[index].sign.kind, deed)
}

// The term of the sign that's now in force for the subject.
pub fn Docket.term(self, subject: Subject) -> Term? { @term_of(try @in_force(subject), subject) }

// The term that a reading about the subject belongs to.
fn Docket.term_of(self, index: Int, subject: Subject) -> Term {
  require 0 <= index < @readings.size
  claim result.kind == @readings[index].sign.kind
  claim began_term(@readings, result.first_reading, index, subject)

  kind = @readings[index].sign.kind
  var first_reading = index
  for earlier in reverse 0..index {
    other = @readings[earlier].sign.kind
    if other == kind { first_reading = earlier } else if governs(other, subject) { break }
  }

  Term { kind, first_reading }
}

// Whether two readings are of one kind of sign, with no other kind on the subject between them.
spec fn is_unbroken(readings: [Reading], first: Int, last: Int, subject: Subject) -> Bool {
  0 <= first <= last < readings.size
    and readings[first].sign.kind == readings[last].sign.kind
    and every at in first..last {
      readings[at].sign.kind == readings[last].sign.kind
        or not governs(readings[at].sign.kind, subject)
    }
}

spec fn began_term(readings: [Reading], first: Int, last: Int, subject: Subject) -> Bool {
  is_unbroken(readings, first, last, subject)
    and every earlier in 0..first { not is_unbroken(readings, earlier, last, subject) }
}

// A term lasts until a different kind of sign on its subject is read, and no longer.
pub proof fn only_a_different_sign_ends_a_term(before: Docket, after: Docket, subject: Subject) {
  require begins_with(after.readings, before.readings)
  claim (after.term(subject) == before.term(subject))
    == every at in before.readings.size..after.readings.size {
      kind = after.readings[at].sign.kind
      if governs(kind, subject) { before.term(subject)?.kind == kind }
    }
}

// The tick since which a fined reading's kind of sign had been in force, if that's an earlier one.
pub fn Docket.earlier_warning(self, cited: Int) -> Int? {
  require 0 <= cited < @readings.size
  claim every fine in @readings[cited].fines {
    any first in 0..=cited {
      since = @readings[first].tick
      began_term(@readings, first, cited, fine.deed.subject())
        and result == if since < @readings[cited].tick { some(since) } else { none }
    }
  }

  reading = @readings[cited]
  fine = try reading.fines.first()
  since = @readings[@term_of(cited, fine.deed.subject()).first_reading].tick
  if since < reading.tick { since } else { none }
}

pub fn Docket.has_fine(self, deed: Deed, tick: Int) -> Bool {
  @readings.any(reading => reading.fines.any(fine => fine.deed == deed and fine.tick == tick))
}

// Takes down the next tick: what was done in it, and which signs were read.
pub fn Docket.record(edit self, deeds: [Deed], read: [Sign]) {
  claim @adds_readings(old self, read)
  claim @adds_fines(old self, deeds)
  claim @total == old @total + deeds.sum(deed => (old self).price_of(deed) else 0)
  claim @fines_only(old self, deeds)

  // No reading and no fine is ever struck out, moved or altered.
  claim begins_with(@readings, old @readings)

  @now += 1
  for at, deed in deeds {
    invariant @total == old @total + deeds[..at].sum(done => (old self).price_of(done) else 0)
    invariant begins_with(@readings, old @readings)
    invariant @adds_fines(old self, deeds[..at])
    invariant @fines_only(old self, deeds)

    @judge(deed)
  }

  for sign in read {
    invariant @now == old @now + 1

    @read(sign)
  }
}

// Whether this is `before` a tick later, with a new reading for just these signs, in this order.
pub spec fn Docket.adds_readings(self, before: Docket, read: [Sign]) -> Bool {
  @now == before.now + 1
    and @readings.size == before.readings.size + read.size
    and every at, sign in read {
      @readings[before.readings.size + at] == Reading { sign, tick: @now }
    }
}

// Whether each reading of `before` has the fines that it had, and then just those for the deeds.
pub spec fn Docket.adds_fines(self, before: Docket, deeds: [Deed]) -> Bool {
  before.readings.size <= @readings.size and every cited, reading in before.readings {
    @readings[cited].fines
      == reading.fines + deeds.flat_map(deed => before.fine_due(cited, deed, @now))
  }
}

// A deed earns one fine under a reading that's in force and forbids it, and none under any other.
pub spec fn Docket.fine_due(self, cited: Int, deed: Deed, tick: Int) -> [Fine] {
  if @in_force(deed.subject()) != cited { return [] }
  dollars = penalty(@readings[cited].sign.kind, deed) else return []
  [Fine { deed, tick, dollars }]
}

// Whether every fine that `before` didn't have is for one of the deeds, and is dated now.
pub spec fn Docket.fines_only(self, before: Docket, deeds: [Deed]) -> Bool {
  every cited, reading in @readings {
    every fine in reading.fines {
      cited < before.readings.size
        and (before.readings[cited].fines.has(fine)
          or (fine.tick == @now
            and deeds.has(fine.deed)
            and before.in_force(fine.deed.subject()) == cited))
    }
  }
}

// Whether the earlier readings are all still there with their fines, though they may have more.
pub spec fn begins_with(readings: [Reading], earlier: [Reading]) -> Bool {
  earlier.size <= readings.size and every at, reading in earlier {
    readings[at].sign == reading.sign
      and readings[at].tick == reading.tick
      and reading.fines.size <= readings[at].fines.size
      and readings[at].fines[..reading.fines.size] == reading.fines
  }
}

// Fines the deed, if the sign that's in force forbids it.
fn Docket.judge(edit self, deed: Deed) {
  // A tick's deeds are judged before its signs are read, so no sign reaches back in time.
  proved require every reading in @readings { reading.tick < @now }
  claim @total == old @total + ((old self).price_of(deed) else 0)

  // Ignorance is a complete defense.
  claim if every reading in old @readings { reading.sign.kind.color != :red } {
    identical(self, old self)
  }

  cited = @in_force(deed.subject()) else return
  dollars = penalty(@readings[cited].sign.kind, deed) else return
  @readings[cited].fines.push(Fine { deed, tick: @now, dollars })
  @total += dollars
}

fn Docket.read(edit self, sign: Sign) {
  claim @readings == old @readings + [Reading { sign, tick: @now }]

  // The sign that's read later wins, and it changes nothing that it isn't about.
  claim every subject: Subject {
    if governs(sign.kind, subject) {
      @in_force(subject) == old @readings.size
    } else {
      @in_force(subject) == (old self).in_force(subject)
    }
  }

  @readings.push(Reading { sign, tick: @now })
}
