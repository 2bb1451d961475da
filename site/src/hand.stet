// What the person is doing: the tool that they've chosen, and the stroke that they're making with
// it.
import ./acorn { Width }
import ./grid { Cell, Direction }
import ./oak { Refusal }
import ./sketching
import ./stage { Point, cell_under }
import ./viewport
import ./world

pub type Tool = drill(Width) | press | rub_out

// A finger has to move this far sideways, or lift, before it counts. Until then it may be the start
// of a scroll or a pinch, and a hole that's drilled by accident is there for good.
const finger_slack = 12.0

// A fast stroke is followed in steps of this length, so that it skips no cell.
const stroke_step = 10.0

data Stroke { pointer: Int, at: Point, has_begun: Bool = false }

pub var tool = Tool.drill(:green)
pub var is_mirrored = false
pub var aim: Cell? = none

// Why the latest acorn wouldn't go in. It's forgotten after a few seconds.
pub var refusal: Refusal? = none

var stroke: Stroke? = none
var fingers_down = Set<Int>()

pub live aimed_cells: List<Cell> = if @aim is some(cell) { with_mirror_image(cell) } else { [] }

pub fn choose(tool: Tool) {
  @tool = tool
  @refusal = none
}

pub fn toggle_mirror() { @is_mirrored = not @is_mirrored }

pub fn pointer_down(event: PointerEvent) {
  is_alone = @fingers_down.is_empty() and (@stroke?.pointer else event.id) == event.id
  if event.touch { @fingers_down.add(event.id) }
  if event.button != 0 or not is_alone or wait_out_double_click.running { return let_go() }

  // This finger has come to stop a glide.
  if event.touch and viewport.is_moving { return let_go() }

  @stroke = Stroke { pointer: event.id, at: point_in_scene(event) }
  if not event.touch { extend_stroke(point_in_scene(event)) }
}

// If the first half of a double click closes a dialog or a toast, the second lands on the trunk.
pub action wait_out_double_click() {
  restart if running

  await sleep(500ms)
}

pub fn pointer_move(event: PointerEvent) {
  point = point_in_scene(event)
  @aim = cell_under(point)
  if @stroke is some(stroke) and stroke.pointer == event.id {
    if stroke.has_begun or is_sideways(point - stroke.at) { extend_stroke(point) }
  }
}

fn is_sideways(swipe: Point) -> Bool { swipe.x.abs() > max(swipe.y.abs(), finger_slack) }

pub fn pointer_up() {
  if @stroke is some(stroke) and not stroke.has_begun { extend_stroke(stroke.at) }
  end_stroke()
}

// A context menu takes the pointer away, and the button is never heard to come up.
pub fn end_stroke() {
  @stroke = none
  sketching.end_step()
}

// A finger leaves when it lifts, or when the browser takes it over to scroll.
pub fn pointer_leave(event: PointerEvent) {
  _ = @fingers_down.swap_remove(event.id)
  let_go()
}

pub fn let_go() {
  end_stroke()
  @aim = none
}

// The first arrow key aims at the middle of the trunk.
pub fn move_aim(direction: Direction) {
  @aim = if @aim is some(cell) { grid.neighbor(cell, direction) } else { grid.cell_count / 2 }
}

pub fn work_at_aim() {
  if @aim is some(cell) { begin_work_at(cell) }
  if @stroke is none { sketching.end_step() }
}

fn point_in_scene(event: PointerEvent) -> Point {
  Point(event.x, event.y) * (stage.width / event.width)
}

fn extend_stroke(to: Point) {
  last = copy @stroke else return
  if not last.has_begun and cell_under(last.at) is some(cell) { begin_work_at(cell) }
  steps = (last.at.distance_to(to) / stroke_step).ceil().to_int_clamped(0, 500)
  way = List.filled_by(steps, step => last.at.toward(to, F64(step + 1) / F64(steps)))
  work_at(way.filter_map(cell_under))
  @stroke = Stroke { ..last, at: to, has_begun: true }
}

// Only a stroke's first cell gets an explanation, since a sweep is bound to cross other holes.
fn begin_work_at(cell: Cell) {
  if @tool == :press { explain(world.tree.refusal_to_press(cell)) }
  work_at([cell])
}

fn work_at(aimed: [Cell]) {
  cells = aimed.flat_map(cell => with_mirror_image(cell))
  match @tool {
    :drill(width) if sketching.chalks_first => sketching.draw(cells, width)
    :drill(width) => for cell in cells { world.drill(cell, width) }
    :press => for cell in cells { world.press(cell) }
    :rub_out => sketching.draw(cells, none)
  }
}

fn with_mirror_image(cell: Cell) -> List<Cell> {
  if @is_mirrored and grid.mirrored(cell) != cell { [cell, grid.mirrored(cell)] } else { [cell] }
}

action explain(refusal: Refusal?) {
  restart if running

  @refusal = refusal
  await sleep(4s)
  @refusal = none
}
