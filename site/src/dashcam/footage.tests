import ../drive/lawyer { recording_of }
import ../drive/recording { play_back }
import ../player { careless_drive }

test "each frame shows the trip as it stood after that tick, and the finish is the last" {
  (route, recording) = each(
    (Route.avenue, careless_drive),
    (Route.canal, recording_of(:canal)),
    (Route.courthouse, "G654 GR44 G99 GR44 G130 GL44 G130 GR44 B60 20"),
  )
  ticks = play_back(recording)
  footage = Footage.of(route, ticks)
  var trip = Trip(route.town())
  for tick, frame in footage.frames {
    expect frame.car == trip.car and frame.docket == trip.court.docket
    expect frame.rests == trip.court.gaze.rests and frame.is_finished == trip.is_finished
    expect frame.docket.now == tick and frame.controls == (ticks.get(tick - 1) else Controls {})
    if ticks.get(tick) is some(controls) { trip.step(controls) }
  }

  expect footage.last_tick() == trip.court.docket.now
}

test "a tick has the tire marks that it had when it was the latest, which are the newest 150" {
  ticks = play_back("G160 GSL20 GS120 G50 SR25 S90")
  whole = Footage.of(:avenue, ticks)
  tick = each(0, 160, 200, 290, 465)
  expect whole.tire_marks(tick) == Footage.of(:avenue, ticks[..tick]).tire_marks(tick)

  sideways = whole.frames[..tick + 1].count(frame => frame.car.is_sideways())
  expect whole.tire_marks(tick).bytes.count(byte => byte == 'M') == 2 * min(sideways, 150)
  expect whole.frames.count(frame => frame.car.is_sideways()) > 150
}
