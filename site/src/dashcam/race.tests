import ../drive/lawyer { recording_of }
import ../drive/recording { play_back }
import ../drive/routes { Route }
import ../player { careless_drive }

// Each tick in which the gap changes, and what it becomes.
fn gaps(route: Route, recording: Str, ghosts_recording: Str) -> List<(Int, Int)> {
  player = Footage.of(route, play_back(recording))
  ghost = Footage.of(route, play_back(ghosts_recording))
  var changes = List<(Int, Int)>()
  for tick in 0..=player.last_tick() {
    gap = new_gap(player.frames[..tick + 1], ghost.frames) else continue
    if gap != (changes.last()?.1 else 0) { changes.push((tick, gap)) }
  }

  changes
}

test "a ghost's fines count against it" {
  changes = gaps(:avenue, recording_of(:avenue), careless_drive)
  expect changes[0] == (277, -600) and changes.last()?.1 == -3844
}

// The slide costs the lawyer a little speed, and so the player is a tick ahead at 192 m.
test "the player's fines count against them, along with the time lost on the road" {
  changes = gaps(:avenue, careless_drive, recording_of(:avenue))
  expect changes[..4] == [(277, 600), (349, 1200), (457, 1198), (552, 1226)]
  expect changes.last()?.1 == 3844
}

test "going back to a tile doesn't change the gap, and a fine waits for the next new one" {
  expect gaps(:avenue, "G100 B250 G300", recording_of(:avenue))[..2] == [(477, 688), (621, 1288)]
}

test "a ghost that went back is timed from its first arrival" {
  expect gaps(:avenue, "G200", "G100 B250 G300")[0].1 == -688
}

test "a tile that the ghost never reaches doesn't change the gap" {
  expect gaps(:shortcuts, "G450", recording_of(:shortcuts)).last() == (241, -4)
}

test "a drive is never ahead of itself or behind" {
  recording = each(careless_drive, "G100 B250 G300", "B100 G50", "")
  expect gaps(:avenue, recording, recording).is_empty()
}
