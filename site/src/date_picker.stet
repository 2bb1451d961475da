// How the pointer and the keys light a tile of the year wheel, and which date a click chooses.
import widgets/list_keys
import ./calendar { Date }
import ./dial { Tile, tile_count, tile_of }
import ./double_click
import ./highlight { Tiled, highlight }
import ./stage { Point }

type Wheel {}

Wheel is Tiled {
  fn tile_in(self, place: Point) -> Tile? {
    dial.tile_under((place - Point(0.5, 0.5)) * 2.0 * dial.outer_radius)
  }
}

fn tile_at(event: PointerEvent) -> Tile? {
  Wheel {}.tile_in(Point(event.x / event.width, event.y / event.height))
}

fn date_for(tile: Tile, today: Date) -> Date { today.next(dial.day_for(tile, today.day)) }

pub helper date_picker(today: Date) {
  live light = highlight(".dial", Wheel {})
  pub live is_lit = @light.tile is not none
  pub live is_pointed = @light.is_pointed

  // With no tile lit, the arrows and a screen reader start from today's.
  pub live tile = @light.tile else tile_of(today.day)
  pub live is_today = @tile == tile_of(today.day)
  pub live goal = date_for(@tile, today)

  pub fn pointer_enter(event: PointerEvent) { @light.pointer_enter(event) }
  pub fn pointer_move(event: PointerEvent) { @light.pointer_move(event, tile_at(event)) }
  pub fn pointer_leave(event: PointerEvent) { @light.pointer_leave(event) }

  // The day may turn during a click, and the tile would then stand for another date. So `press`
  // holds the date that's named, `release` changes it only if the pointer has slid, and `click`
  // hands it over.
  var held: Date? = none

  pub fn press(event: PointerEvent) { hold(tile_chosen_by(event)) }

  pub fn release(event: PointerEvent) {
    date = @held else return
    has_slid = tile_at(event) is none or @light.tile != tile_of(date.day)
    if has_slid { hold(tile_chosen_by(event)) }
  }

  // The second half of a double click could slip back by a tile, and so go on by a year.
  pub fn click(event: PointerEvent) -> Date? {
    date = try @held.take()
    if event.click_count > 1 or double_click.may_be_under_way { none } else { date }
  }

  // On the ring, a mouse chooses the tile that's lit, even if that isn't the one under it.
  fn tile_chosen_by(event: PointerEvent) -> Tile? {
    under = try tile_at(event)
    if event.touch { under } else { @light.tile }
  }

  fn hold(chosen: Tile?) {
    @light.point_at(chosen)
    @held = chosen.map(it => date_for(it, today))
  }

  // Unlike Tab, a click that brings the focus leaves no tile lit for Enter to choose.
  var was_clicked = false

  pub fn mouse_down() {
    @was_clicked = true
    @light.forget_keys()
  }

  pub fn focus() {
    if not @was_clicked { @light.key_to(tile_of(today.day)) }
  }

  pub fn blur() {
    @was_clicked = false
    @light.return_to_mouse()
  }

  pub fn step(move: list_keys.Move) {
    next = list_keys.item_after(move, @tile, tile_count, :wrap, _ => true) else return
    @light.key_to(next)
  }
}
