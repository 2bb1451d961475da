// How the browser is showing the page: how far it's pinched in, whether it's moving, and what's
// under a mouse that hasn't moved with it.
import browser
import page
import ./stage { Point }

// A glide reports each frame, so a longer silence than this means that it's over.
const settling_time = 200ms

// The part of the window that a pinch has filled the screen with.
pub data Frame { corner: Point = Point(0, 0), scale: F64 = 1.0 }

pub var frame = Frame {}

// The margin is only for the browser's rounding.
pub live is_zoomed = @frame.scale > 1.001
pub live is_moving = settle.running

// Only Chromium can run a test of a page that's listening, so it doesn't until there's a need.
var is_watched = Window.matches_media("(any-pointer: coarse)")

pub fn watch() {
  @is_watched = true
  read_frame()
}

task listen {
  run while @is_watched

  read_frame()
  window.on_scroll(_ => settle())
  if window.visual_viewport is some(visual) {
    visual.on_scroll(_ => settle())
    visual.on_resize(_ => settle())
  }

  await until false
}

action settle() {
  restart if running

  read_frame()
  await sleep(settling_time)
}

fn read_frame() {
  visual = window.visual_viewport else return
  @frame = Frame { corner: Point(visual.offset_left, visual.offset_top), scale: visual.scale }
}

// A resting pointer keeps this spot, however the page is scrolled or pinched.
pub fn spot_of(event: PointerEvent) -> Point {
  (Point(event.client_x, event.client_y) - @frame.corner) * @frame.scale
}

// Where a spot is in an element now, as shares of its width and height.
pub fn place_in(selector: Str, spot: Point) -> Point? {
  box = try page.rect(selector)
  at = spot * (1.0 / @frame.scale) + @frame.corner
  Point((at.x - box.x) / box.width, (at.y - box.y) / box.height)
}
