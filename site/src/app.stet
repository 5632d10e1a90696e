import ./game
import ./input { control_for }
import ./picture/scene { Paints }
import ./screens/dashboard { Dashboard }
import ./screens/highway_code { HighwayCode }
import ./screens/stage { Stage }
import ./screens/ticket { Ticket }

fn press(event: KeyEvent) {
  if event.ctrl or event.alt or event.meta { return }
  control = control_for(event.code) else return
  event.prevent_default()
  input.hold(:key(event.code), control)
  game.go()
}

view Page() {
  var shows_code = false

  <main class="dark" on.keydown={press(event)} on.keyup={input.release(:key(event.code))}>
    <Paints/>
    <div class="windshield"><Stage/></div>
    <Dashboard/>
    if game.phase == :finished { <Ticket/> }
    <button on.click={@shows_code = true}>"Highway code"</button>
    if @shows_code { <HighwayCode on.close={@shows_code = false}/> }
  </main>
}
