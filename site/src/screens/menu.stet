// The title, and the routes to choose from.
import ../drive/routes { Route }
import ../drive/score { stars_for }
import ../game
import ../picture/route_map { RouteMap }
import ../picture/sign_face { SignIcon }
import ../records
import ./highway_code { HighwayCode }
import ./wording { seconds, star_marks }

pub view Menu() {
  <section class="menu" aria-label="Menu">
    <header>
      <span class="logo" aria-hidden="true"><SignIcon kind={:do_not_read}/></span>
      <h1>"Do Not Read This Sign"</h1>
    </header>
    <p class="pitch">
      "In this town, ignorance of the law is a complete defense. A sign binds you only once your headlights have read it. "
      <strong>"So slide sideways, and keep looking away."</strong>
    </p>
    <div class="actions">
      <button class="primary" autofocus on.click={game.play(records.best_times.next_route())}>
        "Drive"
      </button>
      <HighwayCode/>
    </div>
    <ol class="routes">
      for route in Route.all {
        <li><RouteCard route={route}/></li>
      }
    </ol>
  </section>
}

view RouteCard(route: Route) {
  <button class="plain" on.click={game.play(route)}>
    <span class="map"><RouteMap route={route}/></span>
    <strong>{route.title}</strong>
    <small class="best">
      if records.best_times.on(route) is some(time) {
        <span class="stars">{star_marks(stars_for(route, time))}</span> " {seconds(time)}"
      } else {
        "No record"
      }
    </small>
  </button>
}
