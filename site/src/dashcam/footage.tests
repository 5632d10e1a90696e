import ../drive/lawyer { recording_of }
import ../drive/recording { play_back }
import ../player { careless_drive }

test "each frame shows the trip as it stood after that tick, and the finish is the last" {
  (route, recording) = each(
    (Route.avenue, careless_drive),
    (Route.canal, recording_of(:canal)),
    (Route.courthouse, "G654 GR44 G99 GR44 G130 GL44 G130 GR44 B60 20"),
  )
  ticks = play_back(recording)
  footage = Footage.of(route, ticks)
  var trip = Trip(route.town())
  for tick, frame in footage.frames {
    expect frame.car == trip.car and frame.docket == trip.court.docket
    expect frame.look_lengths == trip.court.gaze.look_lengths
      and frame.is_finished == trip.is_finished
    expect frame.docket.now == tick and frame.controls == (ticks.get(tick - 1) else Controls {})
    if ticks.get(tick) is some(controls) { trip.step(controls) }
  }

  expect footage.last_tick() == trip.court.docket.now
}

test "a tick has the tire marks that it had when it was the latest, which are the newest 150" {
  ticks = play_back("G160 GSL20 GS120 G50 SR25 S90")
  whole = Footage.of(:avenue, ticks)
  tick = each(0, 160, 200, 290, 465)
  expect whole.tire_marks(tick) == Footage.of(:avenue, ticks[..tick]).tire_marks(tick)

  sideways = whole.frames[..tick + 1].count(frame => frame.car.is_sideways())
  expect whole.tire_marks(tick).bytes.count(byte => byte == 'M') == 2 * min(sideways, 150)
  expect whole.frames.count(frame => frame.car.is_sideways()) > 150
}

// The cuts fall in a look, a count of speeding, a turn and a slide, and at both ends.
test "a drive that's cut short goes on as it would have with the same keys" {
  (route, recording, tick) = each(
    (Route.avenue, careless_drive, 0),
    (Route.avenue, careless_drive, 184),
    (Route.avenue, careless_drive, 259),
    (Route.avenue, careless_drive, 1221),
    (Route.canal, "G380 GSR20 GS70", 408),
    (Route.courthouse, "G654 GR44 G99 GR44 G130", 830),
  )
  ticks = play_back(recording)
  other_keys = play_back("B20 GSL15 GS70 G100")
  keys = each(ticks[tick..], other_keys[..])
  var resumed = Footage.of(route, ticks).until(tick)
  expect resumed.last_tick() == tick
  for controls in keys { resumed.step(controls) }
  unbroken = Footage.of(route, ticks[..tick] + keys)
  expect resumed.frames.map(frame => frame.value) == unbroken.frames.map(frame => frame.value)
  expect resumed.skids == unbroken.skids
}
