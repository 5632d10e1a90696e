// A replay's controls.
import icons { Icon }
import ../drive/score { time_of }
import ../game
import ../law/docket { Docket }
import ../replay { Speed }
import ./wording { seconds }

pub view Transport() {
  <section class="transport" aria-label="Replay">
    <button on.click={replay.close()}>"Back"</button>
    <button class="wheel" disabled={replay.is_at_finish} on.click={game.take_wheel()}>
      "Take the wheel"
    </button>
    <div class="keys">
      <button class="icon" aria-label="Step back" on.click={replay.step(-1)}>
        <Icon name={icons.step_back}/>
      </button>
      <button
        class="icon primary"
        aria-label={if replay.is_playing { "Pause" } else { "Play" }}
        on.click={replay.play_or_pause()}
      >
        <Icon name={if replay.is_playing { icons.pause } else { icons.play }}/>
      </button>
      <button class="icon" aria-label="Step forward" on.click={replay.step(1)}>
        <Icon name={icons.step_forward}/>
      </button>
    </div>
    <Timeline/>
    <div class="segmented" role="group" aria-label="Speed">
      for speed in Speed.all {
        <button
          aria-label={speed.label}
          aria-pressed={replay.speed == speed}
          on.click={replay.set_speed(speed)}
        >
          {speed.mark}
        </button>
      }
    </div>
  </section>
}

view Timeline() {
  <div class="timeline">
    <input
      type="range"
      aria-label="Timeline"
      aria-valuetext={seconds(time_of(replay.tick))}
      min="0"
      max={replay.last_tick}
      value={replay.tick}
      on.input={replay.jump_to(value)}
      on.pointerdown={replay.set_held(event.button == 0)}
      on.pointerup={replay.set_held(false)}
      on.pointercancel={replay.set_held(false)}
    />
    <Marks/>
  </div>
}

// Readings are marked above the line, in their signs' colors, and fines below it.
view Marks() {
  docket = (replay.footage else return).outing.trip.court.docket

  <div class="marks" aria-hidden="true">
    for index, reading in docket.readings key index {
      <span
        class="reading {reading.sign.kind.color.name}"
        style.left="{percent_of(docket, reading.tick)}%"
      ></span>
      for number, fine in reading.fines key number {
        <span class="fine" style.left="{percent_of(docket, fine.tick)}%"></span>
      }
    }
  </div>
}

fn percent_of(docket: Docket, tick: Int) -> F64 { F64(tick * 100) / F64(docket.now) }
