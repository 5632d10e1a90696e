// A drive, with a frame for each of its ticks. The page only ever draws frames, so it can show an
// earlier tick as quickly as the latest, and just as it was.
import ../drive/car { Car, Controls, Pose }
import ../drive/outing { Outing, stepped }
import ../drive/plane { Vector }
import ../drive/routes { Route }
import ../drive/score { final_time }
import ../drive/trip { Trip }
import ../law/docket { Docket }
import ./traces { Traces, skid }

const longest_skid = 150

// How things stood at the end of one tick, and the controls that were held in it.
pub data Frame {
  controls: Controls,
  car: Car,
  look_lengths: List<Int>,
  docket: Docket,
  is_finished: Bool,
  traces: Traces,
}

fn Frame.of(trip: Trip, controls: Controls, traces: Traces) -> Frame {
  Frame {
    controls,
    car: trip.car,
    look_lengths: trip.court.gaze.look_lengths,
    docket: trip.court.docket,
    is_finished: trip.is_finished,
    traces,
  }
}

// The first frame is the start line, so a frame's position is its tick. The frames are frozen, or
// else the page would copy them all in every tick.
pub type Footage {
  pub readonly outing: Outing,
  pub readonly frames: List<Frozen<Frame>>,
  // Whether it began with recorded keys, whoever's they were, and not with the player at the wheel.
  // The lawyer's drive has them, and so does a kept one, and any that's cut short for a takeover.
  pub readonly has_recorded_keys: Bool,
  skids: List<Text> = [],
}
  claim @frames.size == @outing.trip.court.docket.now + 1
  // The trip comes from its route and its controls, and from nothing else.
  claim identical(some(@outing.trip), driven(@outing.route, controls_in(@frames)))
  // Each frame shows the trip as it stood in that tick.
  claim every tick, frame in @frames {
    driven(@outing.route, controls_in(@frames)[..tick]) is some(trip) and frame.value.shows(trip)
  }
  // Nothing is filmed after the finish.
  claim every tick in 0..@frames.size - 1 { not @frames[tick].is_finished }

pub spec fn controls_in(frames: [Frozen<Frame>]) -> [Controls] {
  frames[1..].map(frame => frame.controls)
}

// The trip that these controls make from the start line.
pub spec fn driven(route: Route, ticks: [Controls]) -> Trip? {
  latest = ticks.last() else return lined_up(route)
  moved_on(try driven(route, ticks[..ticks.size - 1]), latest)
}

// These are optional so that a proof can read a call that panics as none.
fn lined_up(route: Route) -> Trip? { Trip(route.town()) }
fn moved_on(trip: Trip, controls: Controls) -> Trip? { stepped(trip, controls) }

pub spec fn Frame.shows(self, trip: Trip) -> Bool {
  identical(@car, trip.car)
    and @look_lengths == trip.court.gaze.look_lengths
    and identical(@docket, trip.court.docket)
    and @is_finished == trip.is_finished
}

pub fn Footage.new(route: Route) -> Footage {
  claim result.outing.route == route and result.frames.size == 1
  claim not result.has_recorded_keys

  outing = Outing(route)
  start = Frame.of(outing.trip, Controls {}, Traces(outing.trip.car))
  Footage { outing, frames: [Frozen.of(start)], has_recorded_keys: false }
}

// Drives the route with these controls, one for each tick.
pub fn Footage.of(route: Route, ticks: [Controls]) -> Footage {
  claim result.outing.route == route and result.has_recorded_keys
  claim result.last_tick() <= ticks.size
  claim controls_in(result.frames) == ticks[..result.last_tick()]
  claim result.outing.trip.is_finished or result.last_tick() == ticks.size

  var footage = Footage { ..Footage(route), has_recorded_keys: true }
  for controls in ticks { footage.step(controls) }
  footage
}

// The drive as it stood in a tick, ready to go on. A frame doesn't hold all of a trip, such as its
// count of speeding, so the drive is driven again up to there.
pub fn Footage.until(self, tick: Int) -> Footage {
  require 0 <= tick <= @last_tick()
  claim result.outing.route == @outing.route and result.last_tick() == tick
  claim controls_in(result.frames) == controls_in(@frames)[..tick]

  // It's the whole trip of that tick, so the same keys go on to do just what they would have.
  claim identical(some(result.outing.trip), driven(@outing.route, controls_in(@frames)[..tick]))

  // Taking the wheel sheds no fine, sign or time, and can't pass for a drive from the start line.
  claim @frames[tick].value.shows(result.outing.trip)
  claim result.has_recorded_keys

  ticks = @frames[1..tick + 1].map(frame => frame.controls)
  again = Footage.of(@outing.route, ticks)

  // It can't finish any sooner the second time, since no earlier frame was at the finish.
  prove identical(ticks, controls_in(@frames)[..tick])
  prove @frames[again.last_tick()].value.shows(again.outing.trip)
  again
}

// Driving a footage's controls again gives the same trip, and the same frames on the way.
pub proof fn the_same_controls_film_the_same_drive(first: Footage, second: Footage) {
  require first.outing.route == second.outing.route
  require controls_in(first.frames) == controls_in(second.frames)
  claim identical(first.outing.trip, second.outing.trip)
  claim every tick, frame in first.frames {
    again = second.frames[tick]
    identical(again.car, frame.car)
      and again.look_lengths == frame.look_lengths
      and identical(again.docket, frame.docket)
  }
}

pub fn Footage.last_tick(self) -> Int { @frames.size - 1 }
pub fn Footage.final_time(self) -> Int { final_time(@outing.trip.court.docket) }

// Moves the drive on by one tick, unless it's over.
pub fn Footage.step(edit self, controls: Controls) {
  claim @outing.route == old @outing.route and @has_recorded_keys == old @has_recorded_keys
  claim if old @outing.trip.is_finished {
    identical(self, old self)
  } else {
    controls_in(@frames) == controls_in(old @frames) + [controls]
      and identical(@frames[..@frames.size - 1], old @frames)
  }

  if @outing.trip.is_finished { return }

  @outing.step(controls)
  (before, trip) = (@frames[@frames.size - 1], @outing.trip)
  if trip.car.is_sideways() { @skids.push(skid(before.car.pose, trip.car.pose)) }
  frame = Frame.of(trip, controls, before.traces.after(trip.car, trip.court.gaze.signs))
  @frames.push(Frozen.of(frame))

  spec ticks = controls_in(@frames)
  prove identical(ticks[..ticks.size - 1], controls_in(old @frames))
  prove identical(some(@outing.trip), moved_on(old @outing.trip, controls))
  prove identical(some(@outing.trip), driven(@outing.route, ticks))
}

// A time that's partway from a tick to the next.
pub data Instant { tick: Int, fraction: F64 }

pub fn Footage.pose_at(self, instant: Instant) -> Pose {
  (from, to) = (@frame_near(instant.tick), @frame_near(instant.tick + 1))
  from.car.pose.toward(to.car.pose, instant.fraction)
}

pub fn Footage.camera_at(self, instant: Instant) -> Vector {
  from = @frame_near(instant.tick).traces.camera_lead
  to = @frame_near(instant.tick + 1).traces.camera_lead
  @pose_at(instant).position + from + (to - from) * instant.fraction
}

// Before its first tick the car is at the start line, and after its last it stays where it is.
fn Footage.frame_near(self, tick: Int) -> read Frame { @frames[tick.clamp(0, @last_tick())].value }

// The path data for the tire marks that were on the road in a tick.
pub fn Footage.tire_marks(self, tick: Int) -> Text {
  count = @frames[tick].traces.skid_count
  @skids[max(0, count - longest_skid)..count].join("")
}
