// The oak that's on the page, and the clock that drives it.
import json
import page
import storage
import widgets/toasts
import ./acorn { Acorn, Width, freshest }
import ./backup
import ./calendar { Date, Day, is_harvest, is_ripe }
import ./chains { in_chains }
import ./days
import ./dialogs
import ./grid { Cell }
import ./grove
import ./oak { Mismatch, Move, Oak, Picture }
import ./salvage
import ./sketching
import ./sound
import ./starters
import ./woodpecker { Event, Woodpecker, chore_for }

pub table Pace | times: Int {
  gentle       | 1
  brisk        | 3
  headlong     | 8
}

// The saved oak is the only one. When another tab changes it, this tab stops its clock and watches.
live saved = storage.slot(
  "oak",
  starters.first_oak(),
  from_text: salvage.read_oak,
  on.outside_change: stand_by(),
)

task warn_of_damage {
  run while @saved.is_unreadable

  toasts.show("Your saved oak couldn't be read, so here's the owl.", kind: :warning, duration: 0s)
}

pub fn warn_of_damaged_chalk() {
  text = Storage.get(:local, "oak") else return
  if not @saved.is_unreadable and json.try_decode<Oak>(text) is none {
    toasts.show(salvage.chalk_warning, kind: :warning, duration: 0s)
  }
}

// A browser has no lock on its storage, so another tab may save over this before hearing of it.
var last_saved_here: Oak? = none

pub live tree = @saved.value
pub live today = @tree.date()
pub live day = @tree.day
pub live marks = @tree.sketch.marks
pub var is_playing = starts_by_itself(@tree)
pub var pace = Pace.gentle
pub var bird = Woodpecker()

// This is saved, since the bird would soon spoil a picture that's being timed by hand.
live saved_bird_presses = storage.slot("help", true)
pub live bird_presses = @saved_bird_presses.value

// A day's moves are all made at dawn, so the oak is ahead of what the bird has shown. These are the
// acorns that can be seen to have arrived, in the trunk and on the ground.
live unfinished = @bird.unfinished()
pub live settled = without_moves(@tree.acorns, @unfinished)
pub live looks_whole = not @tree.holes.is_empty() and @settled.size == @tree.holes.size

pub live landed =
  @tree.ground.fallen.filter(fallen => not @unfinished.any(move => move.to == :ground(fallen.spot)))

fn without_moves(take acorns: Map<Cell, Acorn>, moves: [Move]) -> Map<Cell, Acorn> {
  awaited = Set.of(moves.filter_map(move => move.to.cell()))
  acorns.retain((cell, _) => not awaited.has(cell))
  acorns
}

// How long the present day has lasted.
var day_seconds = 0.0

task keep_time {
  var last_frame = await Window.next_frame()
  loop {
    now = await Window.next_frame()

    // A hidden tab gets no frames, so a long gap counts as a short one.
    advance(min(now - last_frame, 100.0) / 1000.0 * F64(@pace.times))
    last_frame = now
  }
}

// A pause only stops the calendar, so the bird still finishes its chores.
fn advance(seconds: F64) {
  make_heard(@bird.advance(seconds))
  if not @is_playing or sketching.is_previewing or dialogs.shown is not none { return }
  @day_seconds += seconds
  if @bird.is_done() and @day_seconds >= least_seconds_in_day(@tree) { begin_day() }
}

fn make_heard(events: [Event]) {
  for event in events {
    match event {
      :knocked(cell) => if @tree.holes.get(cell) is some(width) { sound.drum(width) }
      :landed(move) if move.to is :ground(_) => sound.thud()
      :landed(move) => sound.tap(move.acorn.color(@day))
    }
  }

  if @looks_whole and not events.is_empty() { sound.chime() }
}

// The ripe days linger, and the empty months hurry by.
fn least_seconds_in_day(tree: Oak) -> F64 {
  if is_ripe(tree.day) { return 2.5 }
  if is_harvest(tree.day) or not tree.acorns.is_empty() { 0.6 } else { 0.1 }
}

fn begin_day() {
  @day_seconds = 0.0
  helps = @bird_presses
  moves = tend(it => days.pass_day(edit it, helps))
  for move in in_chains(moves) { @bird.add(chore_for(move)) }
  if not @bird.rattling().is_empty() { sound.rattle() }
}

// Changes the newest saved oak, which another tab may have drilled.
fn tend<R: Owned>(change: pure fn(edit Oak) -> R) -> R {
  outcome = @saved.change(it => {
    var changed = copy it
    answer = change(edit changed)
    update(edit it, changed)
    answer
  })

  @last_saved_here = @tree
  outcome
}

// This is a function so that the claim in app.stet can compare the two oaks.
fn update(edit tree: Oak, take changed: Oak) { tree = changed }

pub fn skip_to(day: Day) {
  jump((tree, is_helped) => days.pass_days_until(edit tree, day, is_helped))
}

// Unlike a skip, this leaves the calendar paused.
pub fn stop_at(date: Date) {
  shown = @today
  jump((tree, is_helped) => days.go_on_to(edit tree, date, shown, is_helped))
  @is_playing = false
}

// Every day on the way still happens, unseen.
fn jump(pass_days: pure fn(edit Oak, Bool)) {
  is_helped = @bird_presses
  tend(it => pass_days(edit it, is_helped))
  sketching.end_preview()
  catch_up()
}

pub fn newest_oak() -> Oak {
  @saved.read_again()
  @tree
}

// Returns whether the change was made and saved.
pub fn stand_at(next: Oak, left: Oak) -> Bool {
  claim if result {
    replace_oak(left, next) returned true and not @saved.has_failed
  }

  if not replace_oak(left, next) { return false }
  @last_saved_here = next
  @is_playing = starts_by_itself(next)
  sketching.forget_steps()
  catch_up()
  not @saved.has_failed
}

// Only replaces the oak `left`, and never one that another tab has saved since.
fn replace_oak(left: Oak, next: Oak) -> Bool {
  claim if result { replace_if_same(_, left, next) returned true }

  @saved.change(it => replace_if_same(edit it, left, next))
}

fn replace_if_same(edit tree: Oak, left: Oak, next: Oak) -> Bool {
  claim result == (old tree == left)
  claim identical(tree, if result { next } else { old tree })

  if tree != left { return false }
  tree = next
  true
}

// A bare oak waits to be drilled before its year begins.
fn starts_by_itself(tree: Oak) -> Bool {
  not tree.holes.is_empty() and not Window.matches_media("(prefers-reduced-motion: reduce)")
}

// Drops the bird's chores, so that the page shows the oak just as it is.
fn catch_up() {
  @bird = Woodpecker()
  @day_seconds = 0.0
}

fn stand_by() {
  @is_playing = false
  catch_up()
  sketching.forget_stale_steps()
  warn_of_damaged_chalk()
  own = @last_saved_here.take() else return

  // Someone who has cleared the page's storage doesn't want their oak back.
  if @saved.found is not none { grove.keep_if_lost(own) }
}

pub fn toggle_play() { @is_playing = not @is_playing }
pub fn set_pace(pace: Pace) { @pace = pace }
pub fn toggle_bird_presses() { @saved_bird_presses.set(not @bird_presses) }

// The marks are only for the sketch that's on the page, and not one that another tab has just
// saved.
pub fn redraw(marks: Picture) {
  (seen, first_id) = (@tree, page.uuid())
  tend(it => if it.mismatch_with(seen) is none { it.redraw(marks, first_id) })
}

pub fn drill(cell: Cell, width: Width) {
  if @tree.holes.has(cell) { return }
  if tend(it => it.drill(cell, width)) { follow_drilling([cell]) }
}

// The marks become holes in a single save, so a reload finds all of one or all of the other.
pub fn drill_sketch(agreed: Oak) -> Mismatch? {
  mismatch = tend(it => it.drill_sketch(agreed))
  if mismatch is none { follow_drilling(agreed.sketch.marks.keys().sorted()) }
  mismatch
}

fn follow_drilling(new_holes: [Cell]) {
  backup.record(@tree.holes, new_holes)
  sketching.forget_steps()
  for cell in new_holes { @bird.add(:drill(cell)) }
}

pub fn press(cell: Cell) {
  if @tree.refusal_to_press(cell) is not none or not tend(it => it.press(cell)) { return }
  move = Move { acorn: freshest(@day), from: :basket, to: :hole(cell) }

  // If the bird has yet to drill or empty that hole, the acorn waits its turn.
  is_blocked = @bird.undrilled().has(cell) or @bird.rattling().any(loose => loose.from == move.to)
  if is_blocked { @bird.add(:toss(move)) } else { @bird.launch(move) }
}
