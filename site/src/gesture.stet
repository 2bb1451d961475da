// Tells a stroke from the start of a scroll or a pinch. A hole that's drilled by accident is there
// for good, so a finger or a pen uses no tool until it lifts, or has shown that it's neither.
import ./stage { Point }

// A mouse goes straight to the last stage. A way is all that's been held back since the landing.
pub type Stage =
  | landed                     // So far it's only a tap.
  | set_off(way: List<Point>)  // It's heading as a stroke would, but the browser may yet scroll.
  | slid(way: List<Point>)     // It's no scroll, but a second finger may yet make it a pinch.
  | drawing                    // The tool follows it.

// How long a second finger has to land, once the first has slid.
pub const pinch_wait = 250ms

// `at` is where it landed, until it's drawing, and then where the tool has got to.
pub data Gesture { at: Point, stage: Stage = :landed }

pub fn Gesture.held_back(self) -> List<Point> {
  match @stage {
    :landed => [@at]
    :set_off(way) | :slid(way) => way
    :drawing => []
  }
}

pub fn Gesture.hold_back(edit self, to: Point, is_far: Bool, is_pen: Bool) {
  if @stage == :landed and not sets_off(to - @at, is_pen) { return }
  way = @held_back() + [to]
  @stage = if is_far or @stage is :slid(_) { :slid(way) } else { :set_off(way) }
}

// Less than this is a tap. It's in the scene's units, so it's the same share of a tile on any
// screen.
const set_off_scene_units = 12.0

// A finger has to set off sideways, but a pen that the browser leaves alone may go any way.
fn sets_off(swipe: Point, is_pen: Bool) -> Bool {
  if is_pen { return swipe.x.hypot(swipe.y) > set_off_scene_units }
  swipe.x.abs() > max(swipe.y.abs(), set_off_scene_units)
}

// Whether it has gone further on the screen than a browser waits for before it scrolls.
pub fn is_past_scroll_start(screen_pixels: F64) -> Bool { screen_pixels > 16.0 }
