// A driving game in which a road sign binds you only once your headlights have read it.
import storage
import ./game
import ./ghost
import ./picture/scene { Paints }
import ./records
import ./screens/dashboard { Dashboard }
import ./screens/fingers
import ./screens/keyboard
import ./screens/menu { Menu }
import ./screens/notices { Notices }
import ./screens/overlay { Overlay }
import ./screens/pedals
import ./screens/stage { Stage }
import ./screens/ticket { Ticket }
import ./screens/transport { Transport }
import ./sound
import ./ticker { Ticker }

// Only finishing a drive saves a time or a drive, so no replay and no ghost can.
claim never uses Storage.set except [records.save, ghost.choose, sound.toggle]

// Nor can a replay do so by handing over the wheel, whoever's drive it shows.
claim before records.save(driven) { not driven.has_recorded_keys }

// Stet's own notice of a failed save would lie over the controls, so nothing may ask for it.
claim before storage.slot(shows_notice: shows_notice) { not shows_notice }

view Page() {
  <main
    class="dark"
    on.mount={
      keyboard.listen()
      pedals.listen()
      fingers.listen()
    }
    on.keydown={keyboard.press_shortcut(event)}
  >
    <Ticker/>
    <Paints/>
    if game.screen == :menu { <Menu/> }
    <div class="cockpit" inert={game.screen == :menu}>
      <div class="windshield">
        <Stage/>
        if game.screen != :menu { <Overlay/> }
      </div>
      <Dashboard/>
      if game.screen == :replay { <Transport/> }
    </div>
    if game.screen == :ticket { <Ticket/> }
    <Notices/>
  </main>
}
