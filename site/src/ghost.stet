// The drive that the player is racing. It's only ever drawn, and the trip never hears of it.
import json { Json }
import storage
import ./dashcam/footage { Footage }
import ./dashcam/race { new_gap }
import ./game
import ./records
import ./replay

pub table Rival | label: Str {
  best          | "Your best"
  lawyer        | "Lawyer"
  nobody        | "None"
}

pub Rival is Json

live saved = storage.slot("ghost", Rival.best, shows_notice: false)
pub live choice = @saved.value

pub fn choose(rival: Rival) { @saved.set(rival) }

pub fn drive_of(rival: Rival) -> Footage? {
  match rival {
    :best => records.kept_drive
    :lawyer => game.lawyers_drive
    :nobody => none
  }
}

// The gap is in hundredths of a second, and above zero if the player is behind.
pub data Race { rival: Rival, footage: Footage, gap: Int = 0 }

// Once the clock has started, a new best drive or another tab's choice doesn't change the ghost.
var started: Race? = none

pub live race = if game.mode == :menu or replay.is_open or game.is_taken_over {
  none
} else if game.phase == :ready {
  drive_of(@choice).map(footage => Race { rival: @choice, footage })
} else {
  @started
}

pub live pose = @race?.footage.pose_at(game.instant)

pub fn start() { @started = @race }

// Brings the gap up to date with the player's latest tick. Their footage isn't a parameter, since
// the page would then copy all of it in every tick.
pub fn follow() {
  if edit @started is some(race)
      and new_gap(game.footage.frames, race.footage.frames) is some(gap) {
    race.gap = gap
  }
}
