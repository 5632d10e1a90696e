import ../drive/lawyer { recording_of }
import ../drive/recording { play_back }
import ../player { careless_drive }

fn filmed(recording: Str) -> Footage { Footage.of(:avenue, play_back(recording)) }

test "a drive comes back with every frame as it was" {
  set_time_limit(2m)
  route = each(Route.all)
  footage = Footage.of(route, play_back(recording_of(route)))
  expect restore(json.encode(KeptDrive.of(footage)), route)?.frames == footage.frames
}

// The saved type would allow the letters to change their meanings, and every drive to be lost.
test "each set of controls has the letter that browsers have already saved it as" {
  ticks = play_back("L1 LS1 LB1 LG1 LGBS1 1 G1 GS1 R1 RG1 RGBS1")
  expect ticks.map(letter_for).utf8_lossy() == "abcehimnqux"
  expect "abcehimnqux".bytes.filter_map(controls_for) == ticks
}

fn KeptDrive.with_keys(self, keys: Str) -> KeptDrive {
  KeptDrive { ..self, keys, checksum: crc32(0, keys) }
}

test "a drive that doesn't replay to the finish in its saved time is absent" {
  kept = KeptDrive.of(filmed(careless_drive))
  expect kept.footage_on(:avenue)?.final_time() == 6244 and kept.footage_on(:canal) is none
  damaged = each(
    KeptDrive { ..kept, hundredths: 6242 },
    KeptDrive { ..kept, hundredths: Int.min_value() },
    KeptDrive { ..kept.with_keys(kept.keys[..1221]), hundredths: 6242 },
    KeptDrive { ..kept.with_keys(""), hundredths: 0 },
    kept.with_keys("{kept.keys}m"),
    kept.with_keys("é{kept.keys}"),
  )
  expect damaged.footage_on(:avenue) is none
}

test "a drive with a wrong key is absent, even if it would finish in the same time" {
  kept = KeptDrive.of(filmed(careless_drive))
  keys = "{kept.keys[..1221]}u"
  expect kept.with_keys(keys).footage_on(:avenue) is not none
  expect KeptDrive { ..kept, keys }.footage_on(:avenue) is none
}

test "saved nonsense restores no drive" (saved: Text, kept: KeptDrive) {
  expect restore(saved, :avenue) is none
  expect kept.with_keys(kept.keys).footage_on(:avenue) is none
}

test "only a lower final time replaces a kept drive, whatever the time on the road" {
  (careless, late) = (filmed(careless_drive), filmed("100 {recording_of(:avenue)}"))
  expect late.last_tick() > careless.last_tick()
  expect is_worth_keeping(careless, none) and is_worth_keeping(late, careless)
  expect not is_worth_keeping(careless, late) and not is_worth_keeping(careless, careless)
}
