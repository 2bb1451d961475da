// What the person is doing: the tool that they've chosen, and the stroke that they're making with
// it.
import browser
import ./acorn { Width }
import ./aim
import ./double_click
import ./grid { Cell }
import ./oak { Refusal }
import ./sketching
import ./stage { Point, cell_under }
import ./viewport
import ./work
import ./world

pub type Tool = drill(Width) | press | rub_out

// A finger that lifts before it has moved this far sideways, in the scene's units, has only tapped.
const finger_slack = 12.0

// A finger may be the start of a scroll or a pinch, and a hole that's drilled by accident is there
// for good. So its work is held back until it lifts, or else until it has slid more pixels than a
// browser waits for before it scrolls, and a second finger has then had this long to land.
const scroll_slack = 16.0
const pinch_wait = 250ms

// A fast stroke is followed in steps of this length, so that it skips no cell.
const stroke_step = 10.0

data Stroke {
  pointer: Int,
  trunk_place: Point?,
  at: Point,

  // A finger's way so far, and whether that has gone beyond `scroll_slack`.
  held_back: List<Point> = [],
  has_slid: Bool = false,
  has_begun: Bool = false,
}

pub var tool = Tool.drill(:green)
pub var is_mirrored = false

// Why the latest acorn wouldn't go in. It's forgotten after a few seconds.
pub var refusal: Refusal? = none

var stroke: Stroke? = none

pub live aimed_cells: List<Cell> = if aim.ringed_cell is some(cell) { with_mirror_image(cell) } else { [] }

pub fn choose(tool: Tool) {
  @tool = tool
  @refusal = none
}

pub fn toggle_mirror() { @is_mirrored = not @is_mirrored }

pub fn pointer_down(event: PointerEvent) {
  is_alone = is_first_finger(event) and (@stroke?.pointer else event.id) == event.id
  if event.button != 0 or not is_alone or double_click.may_be_under_way { return let_go() }

  // On a tablet, a pen scrolls as a finger does. One that lands on a glide has come to stop it.
  may_scroll = event.touch or event.pen
  if may_scroll and viewport.is_moving { return let_go() }

  // A click is for the ringed tile, even if that isn't the one under the mouse.
  point = point_in_scene(event)
  if not may_scroll and cell_under(point) is some(cell) and aim.ringed_cell != cell { return work_at_aim() }

  @stroke = Stroke { pointer: event.id, trunk_place: trunk_place(), at: point }
  if not may_scroll { begin_stroke() }
}

// Whether no other finger was down, anywhere on the screen. It's always true of a mouse.
fn is_first_finger(event: PointerEvent) -> Bool {
  browser.event_of(event.handle)?.as<browser.PointerEvent>()?.is_primary == true
}

// The second finger of a pinch may land anywhere on the page.
pub fn pointer_down_anywhere(event: PointerEvent) {
  if @stroke is some(stroke) and stroke.pointer != event.id { let_go() }
}

pub fn pointer_move(event: PointerEvent) {
  point = point_in_scene(event)
  aim.pointer_move(event, cell_under(point))
  if @stroke is some(stroke) and stroke.pointer == event.id {
    if stroke.has_begun { extend_stroke(point) } else { hold_back(event) }
  }
}

fn hold_back(event: PointerEvent) {
  last = copy @stroke else return
  point = point_in_scene(event)
  pixels = point.distance_to(last.at) * event.width / stage.width * viewport.frame.scale
  is_far = pixels > scroll_slack

  // On a page that's pinched in, a drag is for looking around.
  if viewport.is_zoomed {
    if is_far { let_go() }
    return
  }

  if last.held_back.is_empty() and not starts_stroke(point - last.at, event.pen) { return }
  @stroke = Stroke {
    ..last,
    held_back: last.held_back + [point],
    has_slid: last.has_slid or is_far,
  }
}

task wait_out_pinch {
  run while @stroke?.has_slid == true

  await sleep(pinch_wait)
  begin_stroke()
}

fn begin_stroke() {
  last = copy @stroke else return
  if last.has_begun { return }
  for point in [last.at] + last.held_back { extend_stroke(point) }
}

// A finger has to set off sideways, but a pen that the browser leaves alone may go any way.
fn starts_stroke(swipe: Point, is_pen: Bool) -> Bool {
  if is_pen { return swipe.x.hypot(swipe.y) > finger_slack }
  swipe.x.abs() > max(swipe.y.abs(), finger_slack)
}

pub fn pointer_up() {
  begin_stroke()
  end_stroke()
}

// A context menu takes the pointer away, and the button is never heard to come up.
pub fn end_stroke() {
  @stroke = none
  sketching.end_step()
}

pub fn pointer_leave(event: PointerEvent) {
  aim.pointer_leave(event)
  let_go()
}

pub fn let_go() {
  end_stroke()
  aim.reset()
}

pub fn work_at_aim() {
  if aim.ringed_cell is some(cell) { begin_work_at(cell) }
  if @stroke is none { sketching.end_step() }
}

fn point_in_scene(event: PointerEvent) -> Point {
  Point(event.x, event.y) * (stage.width / event.width)
}

// This changes whenever the trunk moves on the screen.
fn trunk_place() -> Point? { viewport.place_in(".trunk", Point(0, 0)) }

fn extend_stroke(to: Point) {
  last = copy @stroke else return
  if trunk_place() != last.trunk_place { return end_stroke() }
  if not last.has_begun and cell_under(last.at) is some(cell) { begin_work_at(cell) }
  steps = (last.at.distance_to(to) / stroke_step).ceil().to_int_clamped(0, 500)
  way = List.filled_by(steps, step => last.at.toward(to, F64(step + 1) / F64(steps)))
  work_at(way.filter_map(cell_under))
  @stroke = Stroke { ..last, at: to, has_begun: true }
}

// Only a stroke's first cell gets an explanation, since a sweep is bound to cross other holes.
fn begin_work_at(cell: Cell) {
  if @tool == :press { explain(world.tree.refusal_to_press(cell)) }
  work_at([cell])
}

fn work_at(aimed: [Cell]) {
  cells = aimed.flat_map(cell => with_mirror_image(cell))
  match @tool {
    :drill(width) if sketching.chalks_first => sketching.draw(cells, width)
    :drill(width) => for cell in cells { work.drill(cell, width) }
    :press => for cell in cells { work.press(cell) }
    :rub_out => sketching.draw(cells, none)
  }
}

fn with_mirror_image(cell: Cell) -> List<Cell> {
  if @is_mirrored and grid.mirrored(cell) != cell { [cell, grid.mirrored(cell)] } else { [cell] }
}

action explain(refusal: Refusal?) {
  restart if running

  @refusal = refusal
  await sleep(4s)
  @refusal = none
}
