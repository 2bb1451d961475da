// The knocks and rattles, which are all made by striking one small synthesized wood block.
import browser
import storage
import ./acorn { Width }

// At a fast pace, sounds that come closer together than this many seconds are left out.
const least_gap = 0.05

live saved_choice = storage.slot("sound", true)
pub live is_on = @saved_choice.value

var audio: AudioContext? = none
var last_sound_time = 0.0

// A smaller acorn rings higher, so a chain of moves plays a falling chord.
table pitch_of(width: Width) -> F64 {
  :green  => 392.0
  :gold   => 523.3
  :russet => 659.3
  :brown  => 880.0
}

pub fn toggle() {
  @saved_choice.set(not @is_on)
  wake()
}

// A browser allows sound only after a click or a key press, so those call this.
pub fn wake() {
  if not @is_on { return }
  if @audio is none and window.supports("AudioContext") { @audio = AudioContext() }
  if @audio is some(context) and context.state != :running { resume(context) }
}

// The page works without sound, so it doesn't matter if the browser refuses.
action resume(context: AudioContext) {
  restart if running

  await context.resume() catch _ {}
}

pub fn drum(width: Width) {
  if not take_turn() { return }
  for knock in 0..5 {
    strike(pitch_of(width) * 1.5, 0.16, ring: 0.04, delay: F64(knock) * 0.07)
  }
}

pub fn tap(width: Width) {
  if take_turn() { strike(pitch_of(width), 0.12, ring: 0.22) }
}

pub fn thud() {
  if take_turn() { strike(130, 0.2, ring: 0.1) }
}

pub fn rattle() {
  if not take_turn() { return }
  for shake in 0..6 {
    strike(1900.0 + F64(shake % 2) * 400.0, 0.025, ring: 0.02, delay: F64(shake) * 0.04)
  }
}

pub fn chime() {
  for i, width in Width.all {
    strike(pitch_of(width), 0.12, ring: 2.0, delay: 0.2 + F64(i) * 0.16)
  }
}

fn take_turn() -> Bool {
  now = @audio?.current_time else return false
  if now - @last_sound_time < least_gap { return false }
  @last_sound_time = now
  true
}

// The quick drop in pitch at the start is what makes it sound struck.
fn strike(pitch: F64, loudness: F64, ring: F64 = 0.1, delay: F64 = 0.0) {
  if not @is_on { return }
  context = @audio else return
  start = context.current_time + delay
  tone = OscillatorNode(context, type: :triangle)
  tone.frequency.set_value_at_time(pitch * 1.8, start)
  tone.frequency.exponential_ramp_to_value_at_time(pitch, start + 0.008)
  volume = GainNode(context)
  volume.gain.set_value_at_time(loudness, start)
  volume.gain.exponential_ramp_to_value_at_time(0.001, start + ring)
  tone.connect(volume)
  volume.connect(context.destination)
  tone.start(start)
  tone.stop(start + ring)
}
