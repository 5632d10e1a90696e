// Every sound is a short note, even the engine's, so that nothing drones on when the ticks stop.
import browser
import storage
import ./dashcam/footage { Frame }
import ./drive/car { Car }
import ./law/court { reading_ticks }

live muted = storage.slot("muted", false, shows_notice: false)
pub live is_muted = @muted.value

pub fn toggle() { @muted.set(not @is_muted) }

// A browser allows sound only after a click or a key press, so this is made for the first note.
var audio: AudioContext? = none

pub fn play_tick(frame: Frame) {
  if @is_muted { return }

  if frame.docket.now % 3 == 0 { play_car(frame.car) }
  play_court(frame)
  if frame.is_finished { play_tune([523.0, 659.0, 784.0, 1047.0]) }
}

fn play_car(car: Car) {
  play_note(60.0 + F64(car.kmh()), volume: 0.07, seconds: 0.2)
  if car.is_sideways() {
    play_note(900.0 + F64(car.kmh()) * 3.0, volume: 0.012, seconds: 0.2)
  }
}

fn play_court(frame: Frame) {
  // A rising chirp warns that a sign is being read.
  for look_length in frame.look_lengths {
    if look_length < reading_ticks and look_length % 3 == 1 {
      play_note(500.0 + F64(look_length) * 40.0, volume: 0.08, seconds: 0.06)
    }
  }

  now = frame.docket.now
  for reading in frame.docket.readings {
    if reading.fines.last()?.tick == now { play_tune([880.0, 660.0, 880.0, 660.0]) }
    if reading.tick == now {
      play_tune(if reading.sign.kind.color == :red { [311.0, 220.0] } else { [784.0, 1175.0] })
    }
  }
}

fn play_tune(frequencies: [F64]) {
  for beat, frequency in frequencies { play_note(frequency, delay: F64(beat) * 0.12) }
}

fn play_note(frequency: F64, volume: F64 = 0.2, seconds: F64 = 0.4, delay: F64 = 0.0) {
  if @audio is none and window.supports("AudioContext") { @audio = AudioContext() }
  context = @audio else return
  start = context.current_time + delay
  tone = OscillatorNode(context, frequency: frequency, type: :triangle)
  envelope = GainNode(context, gain: 0)
  envelope.gain.set_value_at_time(0, start)
  envelope.gain.linear_ramp_to_value_at_time(volume, start + 0.01)
  envelope.gain.exponential_ramp_to_value_at_time(0.001, start + seconds)
  tone.connect(envelope)
  envelope.connect(context.destination)
  tone.start(start)
  tone.stop(start + seconds)
}
