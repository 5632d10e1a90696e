// The drive that the player is racing. It's only ever drawn, and the trip never hears of it.
import json { Json }
import storage
import ./current
import ./dashcam/footage { Footage }
import ./dashcam/race { new_gap }
import ./records

pub table Rival | label: Str {
  best          | "Your best"
  lawyer        | "Lawyer"
  nobody        | "None"
}

pub Rival is Json

live saved = storage.slot("ghost", Rival.best, shows_notice: false)
pub live choice = @saved.value

pub fn choose(rival: Rival) { @saved.set(rival) }

pub fn drive_of(rival: Rival) -> Footage? {
  match rival {
    :best => records.kept_drive
    :lawyer => current.lawyers_drive
    :nobody => none
  }
}

// The gap is in hundredths of a second, and above zero if the player is behind.
pub data Race { rival: Rival, footage: Footage, gap: Int = 0 }

// The race that would begin if the clock started now.
pub live next_race = drive_of(@choice).map(footage => Race { rival: @choice, footage })

// Once the clock has started, a new best drive or another tab's choice doesn't change the ghost.
pub var race: Race? = none

pub fn start() {
  @race = if current.is_taken_over { none } else { @next_race }
}

// Brings the gap up to date with the player's latest tick. Their footage isn't a parameter, since
// the page would then copy all of it in every tick.
pub fn follow() {
  if edit @race is some(race)
      and new_gap(current.footage.frames, race.footage.frames) is some(gap) {
    race.gap = gap
  }
}
