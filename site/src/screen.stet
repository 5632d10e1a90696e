// The screens that the page can show. game.stet says which one it's on.
pub type Screen =
  // The lawyer drives beside it.
  | menu
  // The car waits, with the briefing round it.
  | start_line
  // The car waits where the wheel was taken in a replay.
  | takeover
  | driving
  | paused
  | ticket
  // It's opened from the start line or the ticket, and goes back there.
  | replay

pub fn Screen.is_waiting(self) -> Bool { self is :start_line | :takeover }
