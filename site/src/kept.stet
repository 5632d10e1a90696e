// The drive that the browser keeps for each route. Each has a key of its own, apart from the best
// times, so that losing one loses nothing else.
import json
import storage
import ./dashcam/footage { Footage }
import ./dashcam/kept_drive { KeptDrive, is_worth_keeping, restore }
import ./drive/routes { Route }
import ./game

const key_prefix = "best-drive/"

fn key_for(route: Route) -> Text { "{key_prefix}{route.name}" }

fn read_all() -> List<Text?> { Route.all.map(route => Storage.get(:local, key_for(route))) }

var texts = read_all()
live other_tabs = storage.watch(key_prefix, on.outside_change: @texts = read_all())

// Restoring a drive means driving it again, so that's only done when its text or the route changes.
live text = @texts[Int(game.route)]
pub live drive = restore(@text else "", game.route)

// Whether the last drive should have been kept, and the browser refused.
pub var has_failed = false

// Keeps the drive that has just been finished, unless the route has one that's as fast.
pub fn offer(driven: Footage) {
  @texts = read_all()
  @has_failed = false
  if not is_worth_keeping(driven, @drive) { return }

  @has_failed = not Storage.set(:local, key_for(game.route), json.encode(KeptDrive.of(driven)))
  @texts = read_all()
}
