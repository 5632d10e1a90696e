// The live view of the town, which follows the car.
import ../current
import ../effects
import ../game
import ../law/court { reading_ticks }
import ../picture/paths { view_box }
import ../picture/scene { Scene }
import ../picture/signpost { Signpost }
import ../picture/vehicle { Ghost }
import ../shown

pub view Stage() {
  live read_signs = shown.frame.docket.readings.map(reading => reading.sign)

  <svg
    class="stage"
    class.replayed={game.screen == :replay}
    viewBox={view_box(shown.camera, 88.0, 96.0)}
    role="img"
    aria-label="The town at night"
  >
    <Scene route={current.route} pose={shown.pose} has_lights_on={shown.has_lights_on}>
      <path class="skids" d={shown.tire_marks}/>
      if shown.ghost_pose is some(pose) {
        <Ghost route={current.route} pose={pose} has_lights_on={shown.has_lights_on}/>
      }
    </Scene>
    for index, sign in current.route.town().signs key index {
      <Signpost
        sign={sign}
        look_length={min(shown.frame.look_lengths[index], reading_ticks)}
        is_read={@read_signs.has(sign)}
        is_passed={shown.frame.traces.passed.has(sign)}
      />
    }
  </svg>
  <div class="darkness"></div>

  // A new key makes a new element, so the lights flash again for each fine.
  if effects.flash is some(tick) { <div class="police-lights" key={tick}></div> }
}
