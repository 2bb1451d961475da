// The oak that's on the page.
import json
import page
import storage
import widgets/toasts
import ./acorn { Width, freshest }
import ./acting
import ./backup
import ./clock
import ./grid { Cell }
import ./grove
import ./oak { Mismatch, Oak, Picture }
import ./salvage
import ./sketching
import ./starters

// The saved oak is the only one. When another tab changes it, this tab stops its clock and watches.
live saved = storage.slot(
  "oak",
  starters.first_oak(),
  from_text: salvage.read_oak,
  on.outside_change: stand_by(),
)

task warn_of_damage {
  run while @saved.is_unreadable

  toasts.show("Your saved oak couldn't be read, so here's the owl.", kind: :warning, duration: 0s)
}

pub fn warn_of_damaged_chalk() {
  text = Storage.get(:local, "oak") else return
  if not @saved.is_unreadable and json.try_decode<Oak>(text) is none {
    toasts.show(salvage.chalk_warning, kind: :warning, duration: 0s)
  }
}

// A browser has no lock on its storage, so another tab may save over this before hearing of it.
var last_saved_here: Oak? = none

pub live tree = @saved.value
pub live today = @tree.date()
pub live day = @tree.day
pub live marks = @tree.sketch.marks

// Changes the newest saved oak, which another tab may have drilled.
pub fn tend<R: Owned>(change: pure fn(edit Oak) -> R) -> R {
  outcome = @saved.change(it => {
    var changed = copy it
    answer = change(edit changed)
    update(edit it, changed)
    answer
  })

  @last_saved_here = @tree
  outcome
}

// This is a function so that the claim in app.stet can compare the two oaks.
fn update(edit tree: Oak, take changed: Oak) { tree = changed }

pub fn newest_oak() -> Oak {
  @saved.read_again()
  @tree
}

// Returns whether the change was made and saved.
pub fn stand_at(next: Oak, left: Oak) -> Bool {
  claim if result {
    replace_oak(left, next) returned true and not @saved.has_failed
  }

  if not replace_oak(left, next) { return false }
  @last_saved_here = next
  clock.start_at(next)
  sketching.forget_steps()
  not @saved.has_failed
}

// Only replaces the oak `left`, and never one that another tab has saved since.
fn replace_oak(left: Oak, next: Oak) -> Bool {
  claim if result { replace_if_same(_, left, next) returned true }

  @saved.change(it => replace_if_same(edit it, left, next))
}

fn replace_if_same(edit tree: Oak, left: Oak, next: Oak) -> Bool {
  claim result == (old tree == left)
  claim identical(tree, if result { next } else { old tree })

  if tree != left { return false }
  tree = next
  true
}

fn stand_by() {
  clock.stand_by()
  sketching.forget_stale_steps()
  warn_of_damaged_chalk()
  own = @last_saved_here.take() else return

  // Someone who has cleared the page's storage doesn't want their oak back.
  if @saved.found is not none { grove.keep_if_lost(own) }
}

// The marks are only for the sketch that's on the page, and not one that another tab has just
// saved.
pub fn redraw(marks: Picture) {
  (seen, first_id) = (@tree, page.uuid())
  tend(it => if it.mismatch_with(seen) is none { it.redraw(marks, first_id) })
}

pub fn drill(cell: Cell, width: Width) {
  if @tree.holes.has(cell) { return }
  if tend(it => it.drill(cell, width)) { follow_drilling([cell]) }
}

// The marks become holes in a single save, so a reload finds all of one or all of the other.
pub fn drill_sketch(agreed: Oak) -> Mismatch? {
  mismatch = tend(it => it.drill_sketch(agreed))
  if mismatch is none { follow_drilling(agreed.sketch.marks.keys().sorted()) }
  mismatch
}

fn follow_drilling(new_holes: [Cell]) {
  backup.record(@tree.holes, new_holes)
  sketching.forget_steps()
  acting.show_drilling(new_holes)
}

pub fn press(cell: Cell) {
  if @tree.refusal_to_press(cell) is not none or not tend(it => it.press(cell)) { return }
  acting.show_press(freshest(@day), cell)
}
