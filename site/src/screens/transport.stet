// A replay's controls.
import icons { Icon }
import ../replay { Speed }

pub view Transport() {
  <section class="transport" aria-label="Replay">
    <button on.click={replay.close()}>"Back"</button>
    <div class="keys">
      <button class="icon" aria-label="Step back" on.click={replay.step(-1)}>
        <Icon name={icons.step_back}/>
      </button>
      <button
        class="icon primary"
        aria-label={if replay.is_playing { "Pause" } else { "Play" }}
        on.click={replay.play_or_pause()}
      >
        <Icon name={if replay.is_playing { icons.pause } else { icons.play }}/>
      </button>
      <button class="icon" aria-label="Step forward" on.click={replay.step(1)}>
        <Icon name={icons.step_forward}/>
      </button>
    </div>
    <div class="segmented" role="group" aria-label="Speed">
      for speed in Speed.all {
        <button
          aria-label={speed.label}
          aria-pressed={replay.speed == speed}
          on.click={replay.set_speed(speed)}
        >
          {speed.mark}
        </button>
      }
    </div>
  </section>
}
