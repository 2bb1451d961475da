// One small synthesized wood block. It's behind a port, so that tests can listen to it.
import browser

pub port Speaker {
  // A browser allows sound only after a click or a key press, so those call this.
  wake()

  // In seconds. It's none until the speaker has been woken.
  time() -> F64?
  strike(pitch: F64, loudness: F64, ring: F64, delay: F64)
}

var audio: AudioContext? = none

pub data BrowserSpeaker {}

pub BrowserSpeaker is Speaker {
  fn wake(self) {
    if speaker.audio is none and window.supports("AudioContext") { speaker.audio = AudioContext() }
    if speaker.audio is some(context) and context.state != :running { resume(context) }
  }

  fn time(self) -> F64? { speaker.audio?.current_time }

  // The quick drop in pitch at the start is what makes it sound struck.
  fn strike(self, pitch: F64, loudness: F64, ring: F64, delay: F64) {
    context = speaker.audio else return
    start = context.current_time + delay
    tone = OscillatorNode(context, type: :triangle)
    tone.frequency.set_value_at_time(pitch * 1.8, start)
    tone.frequency.exponential_ramp_to_value_at_time(pitch, start + 0.008)
    volume = GainNode(context)
    volume.gain.set_value_at_time(loudness, start)
    volume.gain.exponential_ramp_to_value_at_time(0.001, start + ring)
    tone.connect(volume)
    volume.connect(context.destination)
    tone.start(start)
    tone.stop(start + ring)
  }
}

// The page works without sound, so it doesn't matter if the browser refuses.
action resume(context: AudioContext) {
  restart if running

  await context.resume() catch _ {}
}
