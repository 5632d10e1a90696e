// The trip that's on the screen, and the loop that moves it on.
import ./drive/car { Pose, tick_seconds }
import ./drive/plane { Vector }
import ./drive/routes { Route }
import ./drive/trip { Trip }
import ./input

pub type Phase = ready | driving | paused | finished

pub var phase = Phase.ready
pub var route = Route.avenue
pub var trip = Trip(Route.avenue.town())

// Frames don't line up with ticks, so the car is drawn partway between its last two poses.
var last_pose: Pose? = none
var spare_seconds = 0.0

pub live pose =
  (@last_pose else @trip.car.pose).toward(@trip.car.pose, @spare_seconds / tick_seconds)

// The camera looks where the car is going, which is often not where it's pointing.
var camera_lead = Vector {}
pub live camera = @pose.position + @camera_lead

pub fn line_up(chosen: Route) {
  @route = chosen
  @trip = Trip(chosen.town())
  @last_pose = none
  @spare_seconds = 0.0
  @camera_lead = @trip.car.pose.forward() * 25.0
  @phase = :ready
  input.release_all()
}

pub fn go() {
  if @phase is :ready | :paused { @phase = :driving }
}

pub fn pause() {
  if @phase == :driving { @phase = :paused }
}

task drive {
  run while @phase == :driving

  var last_frame = await Window.next_frame()
  while not @trip.is_finished {
    now = await Window.next_frame()

    // After a long gap between frames, the game picks up where it was.
    @spare_seconds += min(now - last_frame, 100.0) / 1000.0
    last_frame = now
    while @spare_seconds >= tick_seconds {
      @spare_seconds -= tick_seconds
      tick()
    }
  }

  @phase = :finished
}

fn tick() {
  @last_pose = @trip.car.pose
  @trip.step(@route.town(), input.controls)
  @camera_lead += (@trip.car.velocity * 1.25 - @camera_lead) * 0.035
}

// A key that's let go in another window is never reported.
task pause_when_away {
  loop {
    await Window.wait_for(["blur", "visibilitychange"])
    input.release_all()
    pause()
  }
}
