// How time passes on the page: by playing, by a skip, or by going to a date.
import storage
import ./acting
import ./calendar { Date, Day, is_harvest, is_ripe }
import ./days
import ./dialogs
import ./oak { Oak }
import ./sketching
import ./world

pub table Pace | times: Int {
  gentle       | 1
  brisk        | 3
  headlong     | 8
}

pub var is_playing = false
pub var pace = Pace.gentle

// This is saved, since the bird would soon spoil a picture that's being timed by hand. Browsers
// already have it under this key.
live saved_bird_presses = storage.slot("help", true)
pub live bird_presses = @saved_bird_presses.value

// How long the present day has lasted.
var day_seconds = 0.0

pub fn toggle_play() { @is_playing = not @is_playing }
pub fn set_pace(pace: Pace) { @pace = pace }
pub fn toggle_bird_presses() { @saved_bird_presses.set(not @bird_presses) }

task keep_time {
  var last_frame = await Window.next_frame()
  loop {
    now = await Window.next_frame()

    // A hidden tab gets no frames, so a long gap counts as a short one.
    advance(min(now - last_frame, 100.0) / 1000.0 * F64(@pace.times))
    last_frame = now
  }
}

// A pause only stops the calendar, so the bird still finishes its chores.
fn advance(seconds: F64) {
  acting.advance(seconds)
  if not @is_playing or sketching.is_previewing or dialogs.shown is not none { return }
  @day_seconds += seconds
  if acting.bird.is_done() and @day_seconds >= least_seconds_in_day(world.tree) { begin_day() }
}

// The ripe days linger, and the empty months hurry by.
fn least_seconds_in_day(tree: Oak) -> F64 {
  if is_ripe(tree.day) { return 2.5 }
  if is_harvest(tree.day) or not tree.acorns.is_empty() { 0.6 } else { 0.1 }
}

fn begin_day() {
  @day_seconds = 0.0
  is_helped = @bird_presses
  acting.show_day(world.tend(it => days.pass_day(edit it, is_helped)))
}

pub fn skip_to(day: Day) {
  jump((tree, is_helped) => days.pass_days_until(edit tree, day, is_helped))
}

// Unlike a skip, this leaves the calendar paused.
pub fn stop_at(date: Date) {
  shown = world.today
  jump((tree, is_helped) => days.go_on_to(edit tree, date, shown, is_helped))
  @is_playing = false
}

// Every day on the way still happens, unseen.
fn jump(pass_days: pure fn(edit Oak, Bool)) {
  is_helped = @bird_presses
  world.tend(it => pass_days(edit it, is_helped))
  sketching.end_preview()
  catch_up()
}

// This is for an oak that the page has just opened at, or walked to.
pub fn start_at(tree: Oak) {
  @is_playing = starts_by_itself(tree)
  catch_up()
}

// This leaves the calendar to another tab that has changed the oak.
pub fn stand_by() {
  @is_playing = false
  catch_up()
}

// A bare oak waits to be drilled before its year begins.
fn starts_by_itself(tree: Oak) -> Bool {
  not tree.holes.is_empty() and not Window.matches_media("(prefers-reduced-motion: reduce)")
}

// The oak has changed all at once, so its day begins afresh with nothing to act out.
fn catch_up() {
  acting.drop_chores()
  @day_seconds = 0.0
}
