// How the browser is showing the page.
import browser

// A glide reports each frame, so a longer silence than this means that it's over.
const settling_time = 200ms

// How far the page is pinched in. The margin is only for the browser's rounding.
pub var scale = 1.0
pub live is_zoomed = @scale > 1.001

pub live is_moving = settle.running

// Only Chromium can run a test of a page that's listening, so it doesn't until there's a need.
var is_watched = Window.matches_media("(any-pointer: coarse)")

pub fn watch() { @is_watched = true }

task listen {
  run while @is_watched

  window.on_scroll(_ => settle())
  if window.visual_viewport is some(visual) {
    @scale = visual.scale
    visual.on_scroll(_ => settle())
    visual.on_resize(_ => {
      @scale = visual.scale
      settle()
    })
  }

  await until false
}

action settle() {
  restart if running

  await sleep(settling_time)
}
