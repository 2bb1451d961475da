// The oak that's on the page, and the clock that drives it.
import storage
import ./calendar { is_harvest, is_ripe }
import ./oak { Oak }
import ./starters

// The saved oak is the only one. When another tab changes it, this tab stops its clock and watches.
live saved = storage.slot("oak", starters.first_oak(), on.outside_change: stand_by())

pub live tree = @saved.value
pub live day = @tree.day
pub var is_playing = true

// How long the present day has lasted.
var day_seconds = 0.0

task keep_time {
  var last_frame = await Window.next_frame()
  loop {
    now = await Window.next_frame()

    // A hidden tab gets no frames, so a long gap counts as a short one.
    advance(min(now - last_frame, 100.0) / 1000.0)
    last_frame = now
  }
}

fn advance(seconds: F64) {
  if not @is_playing { return }
  @day_seconds += seconds
  if @day_seconds >= least_seconds_in_day(@tree) { begin_day() }
}

// The ripe days linger, and the empty months hurry by.
fn least_seconds_in_day(tree: Oak) -> F64 {
  if is_ripe(tree.day) { return 2.5 }
  if is_harvest(tree.day) or not tree.acorns.is_empty() { 0.6 } else { 0.1 }
}

fn begin_day() {
  @day_seconds = 0.0
  _ = @saved.change(it => it.pass_day_with_help())
}

fn stand_by() { @is_playing = false }
