// What a press on the trunk does, from when the pointer comes down until it lifts or is taken away.
import browser
import ./aim
import ./double_click
import ./gesture { Gesture }
import ./hand
import ./sketching
import ./stage { Point, cell_under }
import ./viewport

// A fast stroke is followed in steps of this many of the scene's units, so that it skips no cell.
const step_length = 10.0

data Stroke { pointer: Int, trunk_place: Point?, gesture: Gesture }

var current: Stroke? = none

pub fn pointer_down(event: PointerEvent) {
  if not may_use_tool(event) { return end_and_reset_aim() }
  if may_scroll(event) { land(event) } else { press_mouse(event) }
}

fn may_use_tool(event: PointerEvent) -> Bool {
  is_alone = is_first_finger(event) and (@current?.pointer else event.id) == event.id
  stops_a_glide = may_scroll(event) and viewport.is_moving
  event.button == 0 and is_alone and not stops_a_glide and not double_click.may_be_under_way
}

// On a tablet, a pen scrolls as a finger does.
fn may_scroll(event: PointerEvent) -> Bool { event.touch or event.pen }

// Whether no other finger was down, anywhere on the screen. It's always true of a mouse.
fn is_first_finger(event: PointerEvent) -> Bool {
  browser.event_of(event.handle)?.as<browser.PointerEvent>()?.is_primary == true
}

fn land(event: PointerEvent) {
  @current = Stroke {
    pointer: event.id,
    trunk_place: trunk_place(),
    gesture: Gesture { at: point_in_scene(event) },
  }
}

// A click is for the ringed tile, even if that isn't the one under the mouse.
fn press_mouse(event: PointerEvent) {
  if cell_under(point_in_scene(event)) is some(cell) and aim.ringed_cell != cell {
    return work_at_ring()
  }

  land(event)
  start_drawing()
}

// This is a step of its own for Undo, unless it comes in the middle of a stroke.
pub fn work_at_ring() {
  if aim.ringed_cell is some(cell) { hand.begin_work_at(cell) }
  if @current is none { sketching.end_step() }
}

// The second finger of a pinch may land anywhere on the page.
pub fn pointer_down_anywhere(event: PointerEvent) {
  if @current is some(stroke) and stroke.pointer != event.id { end_and_reset_aim() }
}

pub fn pointer_move(event: PointerEvent) {
  point = point_in_scene(event)
  aim.pointer_move(event, cell_under(point))
  if @current is some(stroke) and stroke.pointer == event.id {
    if stroke.gesture.stage == :drawing { draw_to(point) } else { hold_back(event) }
  }
}

fn hold_back(event: PointerEvent) {
  landing = @current?.gesture.at else return
  point = point_in_scene(event)
  pixels = point.distance_to(landing) * event.width / stage.width * viewport.frame.scale
  is_far = gesture.is_past_scroll_start(pixels)

  // On a page that's pinched in, a drag is for looking around.
  if viewport.is_zoomed {
    if is_far { end_and_reset_aim() }
  } else if edit @current is some(stroke) {
    stroke.gesture.hold_back(point, is_far, event.pen)
  }
}

task wait_out_pinch {
  run while @current is some(stroke) and stroke.gesture.stage is :slid(_)

  await sleep(gesture.pinch_wait)
  start_drawing()
}

fn start_drawing() {
  stroke = copy @current else return
  for point in stroke.gesture.held_back() { draw_to(point) }
}

fn draw_to(to: Point) {
  stroke = copy @current else return
  if trunk_place() != stroke.trunk_place { return end() }
  from = stroke.gesture.at
  if stroke.gesture.stage != :drawing and cell_under(from) is some(cell) {
    hand.begin_work_at(cell)
  }

  steps = (from.distance_to(to) / step_length).ceil().to_int_clamped(0, 500)
  way = List.filled_by(steps, step => from.toward(to, F64(step + 1) / F64(steps)))
  hand.work_at(way.filter_map(cell_under))
  @current = Stroke { ..stroke, gesture: Gesture { at: to, stage: :drawing } }
}

pub fn pointer_up() {
  start_drawing()
  end()
}

pub fn pointer_leave(event: PointerEvent) {
  aim.pointer_leave(event)
  end_and_reset_aim()
}

// Ends any stroke, and its step for Undo. What it has made stays, and what it held back is dropped.
// Call this when the person is still aiming where they were: the pointer has lifted, the page has
// moved, a context menu has taken the pointer, or a command for the sketch has cut in.
pub fn end() {
  @current = none
  sketching.end_step()
}

// Call this instead when they're no longer aiming there: the pointer or the focus has left the
// trunk, or a press has turned out to be for something else, such as a scroll or a pinch.
pub fn end_and_reset_aim() {
  end()
  aim.reset()
}

fn point_in_scene(event: PointerEvent) -> Point {
  Point(event.x, event.y) * (stage.width / event.width)
}

// This changes whenever the trunk moves on the screen.
fn trunk_place() -> Point? { viewport.place_in(".trunk", Point(0, 0)) }
