// Times something that goes on for a while against a sign, such as speeding.
import ../law/signs { Kind }

// It goes by the kind of sign and not by the reading, or a driver could put off every fine by
// flicking the beam on and off a sign.
pub type Stopwatch {
  against: Kind? = none,
  ticks: Int = 0,
  // For each tick so far, the kind of sign that was being broken, if any was.
  pub readonly history: ProofOnly<List<Kind?>> = proof_only([]),
}
  claim @ticks == streak(@history, @against)
  claim if @history.size > 0 { @history[@history.size - 1] == @against }

// For how many ticks in a row, up to the latest, the history has said this.
pub spec fn streak(history: [Kind?], broken: Kind?) -> Int {
  claim 0 <= result <= history.size
  claim every at in history.size - result..history.size { history[at] == broken }
  claim result == history.size or history[history.size - result - 1] != broken

  if history.size == 0 or history[history.size - 1] != broken { return 0 }
  1 + streak(history[..history.size - 1], broken)
}

// Whether the latest tick ends another whole stretch of breaking one kind of sign without a pause.
pub spec fn Stopwatch.ends_stretch(self, ticks: Int) -> Bool {
  ticks > 0 and @history.last() is some(some(kind)) and streak(@history, kind) % ticks == 0
}

// Whether this kind of sign was broken in every one of the `ticks` that end with the tick `until`.
pub spec fn was_broken(history: [Kind?], kind: Kind, ticks: Int, until: Int) -> Bool {
  0 <= ticks <= until <= history.size and every at in until - ticks..until { history[at] == kind }
}

pub fn Stopwatch.new() -> Stopwatch { Stopwatch {} }

// Counts a tick, and returns whether it's time to report the deed.
pub fn Stopwatch.runs_out(edit self, broken: Kind?, patience: Int) -> Bool {
  require patience > 0
  claim @history == old @history + [broken]
  claim result == @ends_stretch(patience)

  @ticks = if broken == @against { @ticks + 1 } else { 1 }
  @against = broken
  @history = proof_only(@history + [broken])
  broken is not none and @ticks % patience == 0
}
