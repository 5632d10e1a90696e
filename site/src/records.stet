// The best times and drives that the browser keeps, and what the latest finish added to them. Each
// drive has a key of its own, apart from the times, so that losing one loses nothing else.
import json
import storage
import ./dashcam/footage { Footage }
import ./dashcam/kept_drive { KeptDrive, is_worth_keeping, restore }
import ./drive/best_times { BestTimes }
import ./drive/routes { Route }

// What came of a finished drive's time, or of the drive itself. A time that the browser refuses
// still holds for the visit, and a drive doesn't.
pub type Saving = no_better | saved | refused

pub type Outcome = taken_over | entered(time: Saving, drive: Saving)

// Each finish replaces all of this, so a ticket can't show a part of an earlier one's.
pub var outcome: Outcome? = none

live times = storage.slot("best-times", BestTimes {}, shows_notice: false)
pub live best_times = @times.value

const key_prefix = "best-drive/"

fn key_for(route: Route) -> Text { "{key_prefix}{route.name}" }

fn read_drives() -> List<Text?> { Route.all.map(route => Storage.get(:local, key_for(route))) }

var drive_texts = read_drives()
live other_tabs = storage.watch(key_prefix, on.outside_change: @drive_texts = read_drives())

// Restoring a drive means driving it again. So only one route's is restored, and only when that
// route or its text changes.
var opened = Route.avenue
live opened_text = @drive_texts[Int(@opened)]
pub live kept_drive = restore(@opened_text else "", @opened)

// Makes `kept_drive` this route's.
pub fn open(route: Route) { @opened = route }

pub fn enter(finished: Footage) {
  @outcome = if finished.has_recorded_keys { :taken_over } else { save(finished) }
}

pub fn save(finished: Footage) -> Outcome {
  // The time is saved first, so that the drive can't take its room.
  time = save_time(finished.outing.route, finished.final_time())
  :entered(time, save_drive(finished))
}

fn save_time(route: Route, time: Int) -> Saving {
  is_new_best = @times.change(it => it.enter(route, time))
  if not is_new_best { return :no_better }

  if @times.has_failed { :refused } else { :saved }
}

fn save_drive(finished: Footage) -> Saving {
  route = finished.outing.route
  open(route)

  // Another tab may only just have kept a faster one.
  @drive_texts = read_drives()
  if not is_worth_keeping(finished, @kept_drive) { return :no_better }

  is_saved = Storage.set(:local, key_for(route), json.encode(KeptDrive.of(finished)))
  @drive_texts = read_drives()
  if is_saved { :saved } else { :refused }
}
