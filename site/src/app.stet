import ./drive/routes { Route }
import ./drive/trip { Trip }
import ./picture/scene { Paints, Scene }
import ./screens/highway_code { HighwayCode }

view Page() {
  var shows_code = false

  <main class="dark">
    <h1>"Do Not Read This Sign"</h1>
    <button on.click={@shows_code = true}>"Highway code"</button>
    <Paints/>
    <svg viewBox="-30 50 180 100" role="img" aria-label="The town">
      <Scene route={:shortcuts} pose={Trip(Route.shortcuts.town()).car.pose}/>
    </svg>
    if @shows_code { <HighwayCode on.close={@shows_code = false}/> }
  </main>
}
