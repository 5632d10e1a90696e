// The drive that the player is racing. It's only ever drawn, and the trip never hears of it.
import json { Json }
import storage
import ./dashcam/footage { Footage }
import ./game
import ./kept
import ./replay

pub table Rival | label: Str {
  best          | "Your best"
  lawyer        | "Lawyer"
  nobody        | "None"
}

pub Rival is Json

live saved = storage.slot("ghost", Rival.best)
pub live choice = @saved.value

pub fn choose(rival: Rival) { @saved.set(rival) }

pub fn drive_of(rival: Rival) -> Footage? {
  match rival {
    :best => kept.drive
    :lawyer => game.lawyers_drive
    :nobody => none
  }
}

// Once the clock has started, a new best drive or another tab's choice doesn't change the ghost.
var raced: Footage? = none

live drive = if game.mode == :menu or replay.is_open {
  none
} else if game.phase == :ready {
  drive_of(@choice)
} else {
  @raced
}

pub live pose = @drive.map(footage => footage.pose_at(game.instant))

pub fn start() { @raced = @drive }
