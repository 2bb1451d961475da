// The chalk, which lets a picture be tried out before it's drilled.
import storage
import extra/undo { History }
import ./acorn { Width }
import ./grid { Cell }
import ./oak { Oak, Picture }
import ./stroke
import ./work
import ./world

// Switching ends the stroke, or a drag that began in chalk would go on as holes.
live saved_choice = storage.slot("chalk", false, on.outside_change: stroke.end())
pub live chalks_first = @saved_choice.value

pub var is_previewing = false

var history = History<Picture>.new()
pub live can_undo = @history.can_undo()
pub live can_redo = @history.can_redo()

// The marks from before the step that's being made, once it has changed any.
var step_began_with: Picture? = none

// The forecast is for these, so that a drag doesn't wait for a new one at every tile.
pub live finished_marks = @step_began_with else world.marks

// The oak as this tab last chalked it, which is what the history leads up to.
var last_chalked = Oak()

pub fn toggle_chalk() {
  stroke.end()
  @saved_choice.set(not @chalks_first)
}

pub fn toggle_preview() { @is_previewing = not @is_previewing }
pub fn end_preview() { @is_previewing = false }

// Puts this mark on the tiles, or with none rubs them out.
pub fn draw(cells: [Cell], mark: Width?) {
  claim never uses world.tend except [work.redraw]

  tree = reread_and_forget_stale_steps()
  marks = tree.marks_with(cells, mark)
  if marks == tree.sketch.marks { return }
  if @step_began_with is none { @step_began_with = tree.sketch.marks }
  save(marks)
}

pub fn end_step() {
  before = @step_began_with.take() else return
  if before != world.marks { @history.record(before) }
}

pub fn wipe() {
  claim never uses world.tend except [work.redraw]

  stroke.end()
  draw(reread_and_forget_stale_steps().sketch.marks.keys(), none)
  end_step()
}

pub fn step_back() {
  claim never uses world.tend except [work.redraw]

  stroke.end()
  var marks = reread_and_forget_stale_steps().sketch.marks
  if @history.undo(edit marks) { save(marks) }
}

pub fn step_forward() {
  claim never uses world.tend except [work.redraw]

  stroke.end()
  var marks = reread_and_forget_stale_steps().sketch.marks
  if @history.redo(edit marks) { save(marks) }
}

fn save(marks: Picture) {
  work.redraw(marks)
  @last_chalked = world.tree
}

// A tab that was frozen has missed what the others saved, and mustn't undo it.
fn reread_and_forget_stale_steps() -> Oak {
  tree = world.newest_oak()
  forget_stale_steps()
  tree
}

// Another tab may pass days without harm to the history, but not chalk, drill or walk.
pub fn forget_stale_steps() {
  if world.tree.sketch != @last_chalked.sketch or world.tree.holes != @last_chalked.holes {
    forget_steps()
  }
}

pub fn forget_steps() {
  @history.clear()
  @step_began_with = none
}
