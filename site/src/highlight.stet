// Which tile of an element is picked out: the trunk's ring, or the wheel's light.
import page
import ./stage { Point }
import ./viewport

// An element's tiles. A plain function won't do here, since the wheel's claims would then have to
// allow for anything that a stored function might do.
pub trait Tiled {
  type Tile: Copy + Owned

  // The place is given as shares of the element's width and height.
  tile_in(self, place: Point) -> Self.Tile? uses nothing
}

// The pointer and the keys each have a tile, and the one that was used last shows.
pub helper highlight<T: Tiled + Copy + Owned>(selector: Str, tiles: T) {
  var pointed: T.Tile? = none
  var keyed: T.Tile? = none

  // The mouse's spot on the screen, while it's over the element.
  var mouse: Point? = none

  pub live tile = if @pointed is none { @keyed } else { @pointed }
  pub live is_pointed = @pointed is not none

  pub fn point_at(tile: T.Tile?) { @pointed = tile }

  pub fn key_to(tile: T.Tile) {
    @keyed = tile
    @pointed = none
  }

  pub fn forget_keys() { @keyed = none }

  pub fn return_to_mouse() {
    forget_keys()
    look_under_mouse()
  }

  pub fn pointer_enter(event: PointerEvent) {
    if event.touch { return }
    viewport.watch()
    @mouse = viewport.spot_of(event)
    look_under_mouse()
  }

  pub fn pointer_move(event: PointerEvent, tile_under_it: T.Tile?) {
    @pointed = tile_under_it
    if not event.touch { @mouse = viewport.spot_of(event) }
  }

  pub fn pointer_leave(event: PointerEvent) {
    @pointed = none
    if not event.touch { @mouse = none }
  }

  task follow_resting_mouse {
    run while @mouse is not none
    restart on viewport.frame

    await page.watch_rect(selector, _ => look_under_mouse())
  }

  // The page may have brought the element to the mouse, so this never takes over from the keys.
  fn look_under_mouse() {
    spot = @mouse else return
    place = viewport.place_in(selector, spot) else return
    if @is_pointed or @keyed is none { @pointed = tiles.tile_in(place) }
  }
}
