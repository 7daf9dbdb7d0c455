// The sound of the alarm. It's behind a port so that a test can count the chimes.
import browser

const notes: [F64; 3] = [659.25, 783.99, 1046.5]

pub port Speaker {
  // A browser allows sound only after a tap, so a tap's handler has to call this first.
  prepare()
  chime()
}

var context: AudioContext? = none

pub data BrowserSpeaker {}

pub BrowserSpeaker is Speaker {
  fn prepare(self) { open_context() }

  fn chime(self) { play_notes() }
}

// A phone may suspend the sound, as it does for a call, so both of these resume it. If the browser
// refuses, or waits for a tap, the next chime or tap tries again.

action open_context() {
  restart if running

  if window.supports("AudioContext") and @context is none { @context = AudioContext() }
  audio = @context else return
  await audio.resume() catch _ {}
}

action play_notes() {
  restart if running

  audio = @context else return
  await audio.resume() catch _ { return }
  for i, frequency in notes { play(audio, frequency, audio.current_time + F64(i) * 0.22) }
}

fn play(audio: AudioContext, frequency: F64, start: F64) {
  tone = OscillatorNode(audio, frequency: frequency, type: :triangle)
  volume = GainNode(audio)
  volume.gain.set_value_at_time(0.4, start)
  volume.gain.exponential_ramp_to_value_at_time(0.001, start + 1.2)
  tone.connect(volume)
  volume.connect(audio.destination)
  tone.start(start)
  tone.stop(start + 1.2)
}
