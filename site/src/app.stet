// A driving game in which a road sign binds you only once your headlights have read it.
import ./game
import ./input { control_for }
import ./picture/scene { Paints }
import ./screens/dashboard { Dashboard }
import ./screens/menu { Menu }
import ./screens/stage { Stage }
import ./screens/ticket { Ticket }

fn press(event: KeyEvent) {
  if game.mode != :playing or event.ctrl or event.alt or event.meta { return }
  control = control_for(event.code) else return
  event.prevent_default()
  game.hold(:key(event.code), control)
}

view Page() {
  <main class="dark" on.keydown={press(event)} on.keyup={input.release(:key(event.code))}>
    <Paints/>
    if game.mode == :menu { <Menu/> }
    <div class="cockpit" inert={game.mode == :menu}>
      <div class="windshield">
        <Stage/>
      </div>
      <Dashboard/>
    </div>
    if game.phase == :finished { <Ticket/> }
  </main>
}
