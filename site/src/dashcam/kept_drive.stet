// A finished drive as it's saved. The same controls always give the same trip, so those are enough.
import crc { crc32 }
import json { Json }
import ../drive/car { Controls }
import ../drive/routes { Route }
import ./footage { Footage, controls_in }

// `keys` has a letter for each tick. With counts, as in a recording, a few damaged digits could ask
// for a drive that takes years to check. A wrong key needn't change the final time, and so there's
// a checksum too.
pub data KeptDrive { keys: Text, checksum: u32, hundredths: Int }
pub KeptDrive is Json { is_saved = true }

pub fn KeptDrive.of(footage: Footage) -> KeptDrive {
  claim result.keys.bytes == controls_in(footage.frames).map(letter_for)
  claim result.checksum == crc32(0, result.keys) and result.hundredths == footage.final_time()

  var keys = ""
  for frame in footage.frames[1..] { keys.push(letter_for(frame.controls)) }
  KeptDrive { keys, checksum: crc32(0, keys), hundredths: footage.final_time() }
}

// Gives none unless it's whole, and reaches the finish with its last key and in its final time.
pub fn KeptDrive.footage_on(self, route: Route) -> Footage? {
  claim if result is some(footage) {
    footage.outing.route == route
      and footage.outing.trip.is_finished
      and footage.final_time() == @hundredths
      and controls_in(footage.frames).map(letter_for) == @keys.bytes
  }

  ticks = @keys.bytes.filter_map(controls_for)
  if crc32(0, @keys) != @checksum { return none }

  footage = Footage.of(route, ticks)
  is_whole = footage.outing.trip.is_finished and footage.last_tick() == @keys.size
  if is_whole and footage.final_time() == @hundredths { footage } else { none }
}

// A finished drive that's kept comes back with the same controls, and so with the same frames.
pub proof fn a_kept_drive_comes_back(footage: Footage) {
  require footage.outing.trip.is_finished
  claim if KeptDrive.of(footage).footage_on(footage.outing.route) returns found {
    found is some(restored) and controls_in(restored.frames) == controls_in(footage.frames)
  }

  ticks = controls_in(footage.frames)
  letters_read_back(ticks)
  if Footage.of(
    footage.outing.route,
    KeptDrive.of(footage).keys.bytes.filter_map(controls_for),
  ) returns again {
    // It can't finish any sooner the second time, since no earlier frame was at the finish.
    prove footage.frames[again.last_tick()].value.shows(again.outing.trip)
  }
}

proof fn letters_read_back(ticks: [Controls]) {
  claim ticks.map(letter_for).filter_map(controls_for) == ticks

  if ticks.size > 0 { letters_read_back(ticks[..ticks.size - 1]) }
}

pub fn restore(saved: Str, route: Route) -> Footage? {
  (try json.try_decode<KeptDrive>(saved)).footage_on(route)
}

// A tie keeps the older drive.
pub fn is_worth_keeping(driven: Footage, kept: Footage?) -> Bool {
  older = kept else return true
  driven.final_time() < older.final_time()
}

fn letter_for(controls: Controls) -> u8 {
  pedals = (if controls.gas { 4 } else { 0 }) + (if controls.brake { 2 } else { 0 })
  'a' + u8((controls.steering + 1) * 8 + pedals + (if controls.slide { 1 } else { 0 }))
}

fn controls_for(letter: u8) -> Controls? {
  if letter is not 'a'..='x' { return none }

  number = Int(letter - 'a')
  Controls {
    steering: number / 8 - 1,
    gas: number / 4 % 2 == 1,
    brake: number / 2 % 2 == 1,
    slide: number % 2 == 1,
  }
}
