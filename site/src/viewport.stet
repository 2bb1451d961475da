// How the browser is showing the page.
import browser

// A glide reports each frame, so a longer silence than this means that it's over.
const settling_time = 200ms

pub live is_moving = settle.running

// Only Chromium can run a test of a page that's listening, so it doesn't until there's a need.
var is_watched = Window.matches_media("(any-pointer: coarse)")

pub fn watch() { @is_watched = true }

task listen {
  run while @is_watched

  window.on_scroll(_ => settle())
  await until false
}

action settle() {
  restart if running

  await sleep(settling_time)
}
