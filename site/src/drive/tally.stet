// Keeps count of something that goes on for a while against a sign, such as speeding.
import ../law/docket { Term }
import ../law/signs { Kind }

// What was in force in one tick, and whether the driver broke it.
pub data Conduct { term: Term?, is_breach: Bool }

// It goes by the sign's term and not by its latest reading, or a driver could put off every fine by
// flicking the beam on and off a sign.
pub type Tally {
  pub readonly patience: Int,
  term: Term? = none,
  count: Int = 0,
  pub readonly history: ProofOnly<List<Conduct>> = proof_only([]),
}
  claim 0 <= @count < @patience and @count == count_left(@history, @patience)
  claim if @history.size > 0 { @history[@history.size - 1].term == @term }
  claim @count <= breaches(@history, @term)

// What the count reached in the latest tick. A breach adds one, any other tick takes one off, and a
// new term starts from zero.
spec fn count_reached(history: [Conduct], patience: Int) -> Int {
  latest = history.last() else return 0
  earlier = history[..history.size - 1]
  is_same_term = earlier.last() is some(previous) and previous.term == latest.term
  before = if is_same_term { count_reached(earlier, patience) } else { 0 }
  carried = if before == patience { 0 } else { before }
  if latest.is_breach { carried + 1 } else { max(carried - 1, 0) }
}

spec fn count_left(history: [Conduct], patience: Int) -> Int {
  reached = count_reached(history, patience)
  if reached == patience { 0 } else { reached }
}

pub spec fn Tally.has_just_filled(self) -> Bool { count_reached(@history, @patience) == @patience }

// In how many of the term's ticks its sign was broken.
spec fn breaches(history: [Conduct], term: Term?) -> Int {
  history.count(conduct => conduct.is_breach and conduct.term == term)
}

// Whether this kind of sign was broken in the tick `until`, and by then in `ticks` of that term.
pub spec fn was_broken(history: [Conduct], kind: Kind, ticks: Int, until: Int) -> Bool {
  latest = history.get(until - 1) else return false
  latest.is_breach
    and latest.term?.kind == kind
    and breaches(history[..until], latest.term) >= ticks
}

pub fn Tally.new(patience: Int) -> Tally {
  require patience > 0

  Tally { patience }
}

// Counts a tick, and returns whether it's time to report the deed.
pub fn Tally.fills(edit self, conduct: Conduct) -> Bool {
  claim @history == old @history + [conduct] and @patience == old @patience
  claim result == @has_just_filled()
  claim if result and conduct.term is some(term) {
    was_broken(@history, term.kind, @patience, @history.size)
  }

  if conduct.term != @term { @count = 0 }
  @term = conduct.term
  @count = if conduct.is_breach { @count + 1 } else { max(@count - 1, 0) }
  @history = proof_only(@history + [conduct])

  is_full = @count == @patience
  if is_full { @count = 0 }
  is_full
}
