// What's shown over the road during a trip: the buttons, the map, the briefing and the pause.
import icons { Icon }
import widgets/dialog
import ../current
import ../drive/routes { Route, advice }
import ../drive/score { time_for_three_stars }
import ../game
import ../picture/paths { coordinates }
import ../picture/route_map { RouteMap }
import ../replay
import ../shown
import ../sound
import ./highway_code { HighwayCode }
import ./keyboard { ShortcutList, press_in_dialog }
import ./pedals { Pedals }
import ./rivals { Rivals }
import ./wording { seconds }

pub view Overlay() {
  <nav aria-label="Game">
    <button class="icon" aria-label="All routes" on.click={game.open_menu()}>
      <Icon name={icons.layout_grid}/>
    </button>
    <button class="icon" aria-label="Start over" on.click={game.start_over()}>
      <Icon name={icons.rotate_ccw}/>
    </button>
    if game.screen != :replay {
      <button
        class="icon"
        aria-label="Pause"
        disabled={game.screen.is_waiting()}
        on.click={game.pause()}
      >
        <Icon name={icons.pause}/>
      </button>
    }
    <button
      class="icon"
      aria-label={if sound.is_muted { "Turn the sound on" } else { "Turn the sound off" }}
      on.click={sound.toggle()}
    >
      <Icon name={if sound.is_muted { icons.volume_x } else { icons.volume_2 }}/>
    </button>
  </nav>
  <div class="minimap">
    <RouteMap route={current.route}>
      if shown.ghost_pose is some(pose) {
        <circle class="ghost-here" r="8" transform="translate({coordinates(pose.position)})"/>
      }
      <circle class="here" r="8" transform="translate({coordinates(shown.pose.position)})"/>
    </RouteMap>
  </div>
  <Pedals/>
  match game.screen {
    :start_line => <Briefing route={current.route}/>
    :takeover => <div class="prompt"><strong>"Hold the gas to go on"</strong></div>
    :paused => <Recess/>
    :replay if replay.is_lawyers => <LawyersPrompt/>
    else => {}
  }
}

view LawyersPrompt() {
  <div class="prompt">
    <p>"Your lawyer is driving."</p>
    <button class="primary" on.click={game.play(current.route)}>"My turn"</button>
  </div>
}

view Briefing(route: Route) {
  <div class="briefing">
    <small>
      "Route {Int(route) + 1} of {Route.all.size} · ★★★ in {seconds(time_for_three_stars(route))}"
    </small>
    <h1>{route.title}</h1>
    <p>{advice(route)}</p>
    <div class="ways-to-start">
      <strong>"Hold the gas to start"</strong>
      <button on.click={game.watch_lawyer()}>"Watch your lawyer"</button>
    </div>
  </div>
  <Rivals/>
}

view Recess() {
  <dialog.Dialog
    class="recess"
    aria-label="Paused"
    on.close={game.resume()}
    on.keydown={press_in_dialog(event)}
  >
    <h2>"Court is in recess"</h2>
    <button class="primary" autofocus on.click={game.resume()}>"Resume"</button>
    if current.is_taken_over { <button on.click={game.start_over()}>"Start over"</button> }
    <HighwayCode/>
    <button on.click={game.open_menu()}>"Leave this route"</button>
    <ShortcutList/>
  </dialog.Dialog>
}
