import test_tabs { BrowserTab, becomes_true, css, wait }
import ./helpers { oak_on, open_with, saved_oak, work_leftward }
import ./oak { Oak }

with test_tabs, Speaker = SilentSpeaker {}

type SilentSpeaker {}

SilentSpeaker is Speaker {
  fn wake(self) {}
  fn time(self) -> F64? { F64(Clock.now().ms()) / 1000.0 }
  fn strike(self, _pitch: F64, _loudness: F64, _ring: F64, _delay: F64) {}
}

fn open_aloud(tree: Oak) -> BrowserTab {
  tab = open_with(tree)
  tab.click("Sound")
  tab
}

// Each sound can be told by how long it rings.
table Heard | ring: F64 | strikes: Int {
  rattles   | 0.02      | 6
  drums     | 0.04      | 5
  thuds     | 0.1       | 1
  taps      | 0.22      | 1
  chimes    | 2.0       | 4
}

fn count(sound: Heard) -> Int {
  Speaker.strike.calls.count(call => call.args.ring == sound.ring) / sound.strikes
}

test "a hole is drummed, its acorn tapped in, and the whole picture chimes" {
  tab = open_aloud(oak_on(74, []))
  work_leftward(tab, 1)
  tab.press("p")
  wait(8s)
  expect Heard.all.map(count) == [0, 1, 0, 1, 1]
}

test "an acorn rattles and thuds as it drops, unless the sound is off" {
  tab = open_aloud(oak_on(94, [:green]))
  is_aloud = each(true, false)
  if not is_aloud { tab.click("Sound") }
  expect becomes_true(5s, () => tab.count(css(".fallen .acorn")) == 1)
  expect Heard.all.map(count) == if is_aloud { [1, 0, 1, 0, 0] } else { [0, 0, 0, 0, 0] }
}

test "an acorn is heard to rattle, though another has only just landed" {
  _ = open_aloud(oak_on(79, List.filled(16, Width.green)))
  expect becomes_true(10s, () => count(:thuds) == 2)
  expect count(:rattles) >= 2
}

test "at any pace, every loose day and every drilling is heard, whatever else is sounding" {
  set_time_limit(120s)
  var tree = oak_on(each(40, 79), List.filled_by(64, i => Width.all[i % 4]))
  tab = open_aloud(tree)
  tab.click(each("1×", "3×", "8×"))
  for _ in 0..4 {
    work_leftward(tab, 1)
    wait(1500ms)
  }

  tab.click("Pause")
  wait(5s)
  today = saved_oak(tab).day
  var loose_days = 0
  while tree.day != today {
    if tree.pass_day_with_help().any(move => move.from != :basket) { loose_days += 1 }
  }

  expect (count(:rattles), count(:drums)) == (loose_days, 4)
}
