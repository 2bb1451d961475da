// The ring on the trunk, which shows the tile that a click or Enter is for.
import ./grid { Cell, Direction }
import ./highlight { Tiled, highlight }
import ./stage { Point, cell_under }

live ring = highlight(".trunk", Bark {})
pub live ringed_cell = @ring.tile

type Bark {}

Bark is Tiled {
  fn tile_in(self, place: Point) -> Cell? {
    cell_under(Point(place.x * stage.width, place.y * stage.height))
  }
}

pub fn pointer_enter(event: PointerEvent) { @ring.pointer_enter(event) }
pub fn pointer_leave(event: PointerEvent) { @ring.pointer_leave(event) }

// Unlike the wheel's light, the ring never goes back to the keys' tile once the pointer has moved.
pub fn pointer_move(event: PointerEvent, cell_under_it: Cell?) {
  @ring.forget_keys()
  @ring.pointer_move(event, cell_under_it)
}

// The first arrow key aims at the middle of the trunk.
pub fn step(direction: Direction) {
  @ring.key_to(
    if @ringed_cell is some(cell) { grid.neighbor(cell, direction) } else { grid.cell_count / 2 }
  )
}

// Takes the ring from the keys or a finger. It goes to the mouse, if that's over the trunk.
pub fn reset() {
  @ring.point_at(none)
  @ring.return_to_mouse()
}
