// The work that a person can have done on the page's oak: chalking, drilling and pressing.
import page
import ./acorn { Width, freshest }
import ./acting
import ./backup
import ./grid { Cell }
import ./oak { Mismatch, Oak, Picture }
import ./sketching
import ./world

// The marks are only for the sketch that's on the page, and not one that another tab has just
// saved.
pub fn redraw(marks: Picture) {
  (seen, first_id) = (world.tree, page.uuid())
  world.tend(it => if it.mismatch_with(seen) is none { it.redraw(marks, first_id) })
}

pub fn drill(cell: Cell, width: Width) {
  if world.tree.holes.has(cell) { return }
  if world.tend(it => it.drill(cell, width)) { follow_drilling([cell]) }
}

// The marks become holes in a single save, so a reload finds all of one or all of the other.
pub fn drill_sketch(agreed: Oak) -> Mismatch? {
  mismatch = world.tend(it => it.drill_sketch(agreed))
  if mismatch is none { follow_drilling(agreed.sketch.marks.keys().sorted()) }
  mismatch
}

fn follow_drilling(new_holes: [Cell]) {
  backup.record(world.tree.holes, new_holes)
  sketching.forget_steps()
  acting.show_drilling(new_holes)
}

pub fn press(cell: Cell) {
  if world.tree.refusal_to_press(cell) is not none { return }
  if world.tend(it => it.press(cell)) { acting.show_press(freshest(world.day), cell) }
}
