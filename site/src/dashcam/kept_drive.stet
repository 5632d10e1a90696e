// A finished drive as it's saved. The same controls always give the same trip, so those are enough.
import crc { crc32 }
import json { Json }
import ../drive/car { Controls }
import ../drive/routes { Route }
import ./footage { Footage }

// `keys` has a letter for each tick. With counts, as in a recording, a few damaged digits could ask
// for a drive that takes years to check. A wrong key needn't change the final time, and so there's
// a checksum too.
pub data KeptDrive { keys: Text, checksum: u32, hundredths: Int }
pub KeptDrive is Json { is_saved = true }

pub fn KeptDrive.of(footage: Footage) -> KeptDrive {
  var keys = ""
  for frame in footage.frames[1..] { keys.push(letter_for(frame.controls)) }
  KeptDrive { keys, checksum: crc32(0, keys), hundredths: footage.final_time() }
}

// Gives none unless it's whole, and reaches the finish with its last key and in its final time.
pub fn KeptDrive.footage_on(self, route: Route) -> Footage? {
  ticks = @keys.bytes.filter_map(controls_for)
  if crc32(0, @keys) != @checksum { return none }

  footage = Footage.of(route, ticks)
  is_whole = footage.outing.trip.is_finished and footage.last_tick() == @keys.size
  if is_whole and footage.final_time() == @hundredths { footage } else { none }
}

pub fn restore(saved: Str, route: Route) -> Footage? {
  (try json.try_decode<KeptDrive>(saved)).footage_on(route)
}

// A tie keeps the older drive.
pub fn is_worth_keeping(driven: Footage, kept: Footage?) -> Bool {
  older = kept else return true
  driven.final_time() < older.final_time()
}

fn letter_for(controls: Controls) -> u8 {
  pedals = (if controls.gas { 4 } else { 0 }) + (if controls.brake { 2 } else { 0 })
  'a' + u8((controls.steering + 1) * 8 + pedals + (if controls.slide { 1 } else { 0 }))
}

fn controls_for(letter: u8) -> Controls? {
  if letter is not 'a'..='x' { return none }

  number = Int(letter - 'a')
  Controls {
    steering: number / 8 - 1,
    gas: number / 4 % 2 == 1,
    brake: number / 2 % 2 == 1,
    slide: number % 2 == 1,
  }
}
