// The knocks and rattles, which are all made by striking the speaker's wood block.
import storage
import ./acorn { Width }
import ./speaker { Speaker }

type Kind = drum | tap | thud | rattle

// At a fast pace, a sound is left out if it comes within this many seconds of one of its kind.
const least_gap = 0.05

live saved_choice = storage.slot("sound", true)
pub live is_on = @saved_choice.value

var last_heard = Map<Kind, F64>()

// A smaller acorn rings higher, so a chain of moves plays a falling chord.
table pitch_of(width: Width) -> F64 {
  :green  => 392.0
  :gold   => 523.3
  :russet => 659.3
  :brown  => 880.0
}

pub fn toggle() {
  @saved_choice.set(not @is_on)
  wake()
}

pub fn wake() {
  if @is_on { Speaker.wake() }
}

pub fn drum(width: Width) {
  if not take_turn(:drum) { return }
  for knock in 0..5 {
    strike(pitch_of(width) * 1.5, 0.16, ring: 0.04, delay: F64(knock) * 0.07)
  }
}

pub fn tap(width: Width) {
  if take_turn(:tap) { strike(pitch_of(width), 0.12, ring: 0.22) }
}

pub fn thud() {
  if take_turn(:thud) { strike(130, 0.2, ring: 0.1) }
}

pub fn rattle() {
  if not take_turn(:rattle) { return }
  for shake in 0..6 {
    strike(1900.0 + F64(shake % 2) * 400.0, 0.025, ring: 0.02, delay: F64(shake) * 0.04)
  }
}

pub fn chime() {
  for i, width in Width.all {
    strike(pitch_of(width), 0.12, ring: 2.0, delay: 0.2 + F64(i) * 0.16)
  }
}

fn take_turn(kind: Kind) -> Bool {
  now = Speaker.time() else return false
  if now - (@last_heard.get(kind) else 0.0) < least_gap { return false }
  @last_heard[kind] = now
  true
}

fn strike(pitch: F64, loudness: F64, ring: F64 = 0.1, delay: F64 = 0.0) {
  if @is_on { Speaker.strike(pitch, loudness, ring, delay) }
}
