// The tool that the person has chosen, and what it does to the tiles that it's used on.
import ./acorn { Width }
import ./aim
import ./grid { Cell }
import ./oak { Refusal }
import ./sketching
import ./work
import ./world

pub type Tool = drill(Width) | press | rub_out

pub var tool = Tool.drill(:green)
pub var is_mirrored = false

// Why the latest acorn wouldn't go in. It's forgotten after a few seconds.
pub var refusal: Refusal? = none

pub live aimed_cells: List<Cell> = if aim.ringed_cell is some(cell) {
  with_mirror_image(cell)
} else {
  []
}

pub fn choose(tool: Tool) {
  @tool = tool
  @refusal = none
}

pub fn toggle_mirror() { @is_mirrored = not @is_mirrored }

// Only a stroke's first cell gets an explanation, since a sweep is bound to cross other holes.
pub fn begin_work_at(cell: Cell) {
  if @tool == :press { explain(world.tree.refusal_to_press(cell)) }
  work_at([cell])
}

pub fn work_at(aimed: [Cell]) {
  cells = aimed.flat_map(cell => with_mirror_image(cell))
  match @tool {
    :drill(width) if sketching.chalks_first => sketching.draw(cells, width)
    :drill(width) => for cell in cells { work.drill(cell, width) }
    :press => for cell in cells { work.press(cell) }
    :rub_out => sketching.draw(cells, none)
  }
}

fn with_mirror_image(cell: Cell) -> List<Cell> {
  if @is_mirrored and grid.mirrored(cell) != cell { [cell, grid.mirrored(cell)] } else { [cell] }
}

action explain(refusal: Refusal?) {
  restart if running

  @refusal = refusal
  await sleep(4s)
  @refusal = none
}
