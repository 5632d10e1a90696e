// The screen's frames, which move a drive or a replay on.

// After a longer gap between frames, the game picks up where it was, and doesn't rush to catch up.
const longest_gap_ms = 100.0

// Calls `advance` in every frame with the seconds since the last, until its caller is stopped.
pub fn on_each_frame(advance: fn(F64)) {
  var last_frame = await Window.next_frame()
  loop {
    now = await Window.next_frame()
    advance(min(now - last_frame, longest_gap_ms) / 1000.0)
    last_frame = now
  }
}
