// The live view of the town, which follows the car.
import ../effects
import ../game
import ../ghost
import ../law/court { reading_ticks }
import ../picture/paths { view_box }
import ../picture/scene { Scene }
import ../picture/signpost { Signpost }
import ../picture/vehicle { Ghost }
import ../replay

pub view Stage() {
  live read_signs = game.frame.docket.readings.map(reading => reading.sign)

  <svg
    class="stage"
    class.replayed={replay.is_open}
    viewBox={view_box(game.camera, 88.0, 96.0)}
    role="img"
    aria-label="The town at night"
  >
    <Scene route={game.route} pose={game.pose} has_lights_on={not game.is_at_start_line}>
      <path class="skids" d={game.tire_marks}/>
      if ghost.pose is some(pose) {
        <Ghost route={game.route} pose={pose} has_lights_on={not game.is_at_start_line}/>
      }
    </Scene>
    for index, sign in game.route.town().signs key index {
      <Signpost
        sign={sign}
        rest={min(game.frame.rests[index], reading_ticks)}
        is_read={@read_signs.has(sign)}
        is_passed={game.frame.traces.passed.has(sign)}
      />
    }
  </svg>
  <div class="darkness"></div>

  // A new key makes a new element, so the lights flash again for each fine.
  if effects.flash is some(tick) { <div class="police-lights" key={tick}></div> }
}
