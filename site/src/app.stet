import ./screens/highway_code { HighwayCode }

view Page() {
  var shows_code = false

  <main class="dark">
    <h1>"Do Not Read This Sign"</h1>
    <button on.click={@shows_code = true}>"Highway code"</button>
    if @shows_code { <HighwayCode on.close={@shows_code = false}/> }
  </main>
}
