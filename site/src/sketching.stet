// The chalk, which lets a picture be tried out before it's drilled.
import storage
import ./acorn { Width }
import ./grid { Cell }
import ./hand
import ./world

// Switching ends the stroke, or a drag that began in chalk would go on as holes.
live saved_choice = storage.slot("chalk", false, on.outside_change: hand.end_stroke())
pub live chalks_first = @saved_choice.value

pub fn toggle_chalk() {
  hand.end_stroke()
  @saved_choice.set(not @chalks_first)
}

// Puts this mark on the tiles, or with none rubs them out.
pub fn draw(cells: [Cell], mark: Width?) {
  tree = world.newest_oak()
  marks = tree.marks_with(cells, mark)
  if marks == tree.sketch.marks { return }
  world.redraw(marks)
}
