// The year as a ring of tiles, with a hand that points to today. Choosing a tile goes to its date.
import page
import widgets/list_keys
import ./acorn { Acorn }
import ./calendar { Date, Day, Month, date_of, days_in_year, is_harvest, is_ripe, month_of }
import ./clock
import ./dial { days_per_tile, first_day_of, tile_count, tile_of }
import ./double_click
import ./stage { Point }
import ./viewport
import ./world

fn degrees_at(day: F64) -> F64 { (day * 360.0 / F64(days_in_year)).round_to(1) }

fn degrees_of_tile(first: Day) -> F64 { degrees_at(F64(first) + F64(days_per_tile) / 2.0) }

// The place is given as shares of the wheel's width and height.
fn tile_in(place: Point) -> dial.Tile? {
  dial.tile_under((place - Point(0.5, 0.5)) * 2.0 * dial.outer_radius)
}

fn tile_at(event: PointerEvent) -> dial.Tile? {
  tile_in(Point(event.x / event.width, event.y / event.height))
}

fn date_for(tile: dial.Tile, today: Date) -> Date { today.next(dial.day_for(tile, today.day)) }

pub view YearWheel(today: Date) {
  // Lighting a tile changes nothing in the oak. Only a click or Enter can.
  claim never uses world.tend except [click, enter]
  claim never uses world.replace_oak

  // The pointer's tile is lit in place of the keys', until it leaves or they're used again.
  var pointed: dial.Tile? = none
  var keyed: dial.Tile? = none
  live lit = if @pointed is none { @keyed } else { @pointed }

  // The mouse's spot on the screen, while it's over the wheel.
  var mouse: Point? = none

  // The date that was named as the press came to its tile, since the day may turn before the click.
  var pressed: Date? = none

  // Unlike Tab, a click that brings the focus leaves no tile lit for Enter to choose.
  var was_clicked = false

  live tile = @lit else tile_of(today.day)
  live goal = date_for(@tile, today)
  live destination = "{date_of(@goal.day)}, year {@goal.year}"
  live is_today = @tile == tile_of(today.day)
  live words = if @is_today { "Pause here: {@destination}" } else { "Go to {@destination}" }

  fn light(tile: dial.Tile) {
    @keyed = tile
    @pointed = none
  }

  fn step(move: list_keys.Move) {
    if list_keys.item_after(move, @tile, tile_count, :wrap, _ => true) is some(next) { light(next) }
  }

  task follow_mouse {
    run while @mouse is not none
    restart on viewport.frame

    await page.watch_rect(".dial", _ => point_by_mouse())
  }

  // The page may have brought the wheel to the mouse, so this doesn't take the light from the keys.
  fn point_by_mouse() {
    spot = @mouse else return
    place = viewport.place_in(".dial", spot) else return
    if @pointed is not none or @keyed is none { @pointed = tile_in(place) }
  }

  fn point(event: PointerEvent) {
    @pointed = tile_at(event)
    if not event.touch { @mouse = viewport.spot_of(event) }
  }

  // On the ring, a press is for the tile that's lit, even if that isn't the one under the mouse.
  fn press(event: PointerEvent) {
    if event.touch { point(event) }
    @pointed = if tile_at(event) is none { none } else { @lit }
    @pressed = @pointed.map(tile => date_for(tile, today))
  }

  // A press may slide to another tile, or off the ring.
  fn release(event: PointerEvent) {
    named = @pressed else return
    if tile_at(event) is none or @lit != tile_of(named.day) { press(event) }
  }

  // The second half of a double click could slip back by a tile, and so go on by a year.
  fn click(event: PointerEvent) {
    chosen = @pressed.take() else return
    if event.click_count > 1 or double_click.may_be_under_way { return }
    clock.stop_at(chosen)
  }

  fn enter() {
    if @lit is not none { clock.stop_at(@goal) }
  }

  <div class="wheel">
    <svg
      class="dial"
      class.pointed={@pointed is not none}
      viewBox="-100 -100 200 200"
      role="slider"
      aria-label="Go to a date"
      aria-describedby="wheel-keys"
      aria-valuemin="0"
      aria-valuemax={tile_count - 1}
      aria-valuenow={@tile}
      aria-valuetext={if @is_today { @words } else { @destination }}
      tabindex="0"
      on.pointerenter={
        if event.touch { return }
        viewport.watch()
        @mouse = viewport.spot_of(event)
        point_by_mouse()
      }
      on.pointermove={point(event)}
      on.pointerleave={
        @pointed = none
        if not event.touch { @mouse = none }
      }
      on.pointerdown={press(event)}
      on.pointerup={release(event)}
      on.mousedown={
        @was_clicked = true
        @keyed = none
      }
      on.click={click(event)}
      on.focus={if not @was_clicked { light(tile_of(today.day)) }}
      on.blur={
        @was_clicked = false
        @keyed = none
        point_by_mouse()
      }
      on.keydown.left.prevent={step(:previous)}
      on.keydown.right.prevent={step(:next)}
      on.keydown.enter.prevent={enter()}
    >
      for first in 0..days_in_year by days_per_tile { <Tile first={first}/> }
      <g aria-hidden="true">
        for month in Month.all { <Initial month={month}/> }
      </g>
      <path class="hand" d="M0-66l6 10h-12z" transform="rotate({degrees_at(F64(today.day) + 0.5)})"/>
      if @lit is not none { <Light first={first_day_of(@tile)}/> }
    </svg>
    <p><b class="date">{date_of(today.day)}</b><small class="year">"Year {today.year}"</small></p>
    <p class="destination" class.named={@lit is not none}>
      if @lit is none { "Pick a date on the wheel." } else { {@words} }
    </p>
    <p id="wheel-keys" class="sr-only">"Pick with the left and right arrows, and go with Enter."</p>
  </div>
}

// Autumn's tiles have the colors that the year's first acorn goes through.
view Tile(first: Day) {
  <g transform="rotate({degrees_of_tile(first)})">
    if is_ripe(first) {
      <path class="ripe" d="M-3-83h6l-.5 15h-5zM0-100l2 5.5 5.5 2-5.5 2-2 5.5-2-5.5-5.5-2 5.5-2z"/>
    } else {
      color = Acorn { picked: 0 }.color(first)
      <path
        class={if is_harvest(first) { color.name } else { month_of(first).season.name }}
        d="M-3-83h6l-.5 15h-5z"
      />
    }
  </g>
}

view Light(first: Day) {
  <path class="lit" d="M-4-86h8l-1 21h-6z" transform="rotate({degrees_of_tile(first)})"/>
}

view Initial(month: Month) {
  at = dial.point_at(F64(month.first_day + 15), 92)

  // The star for the ripe days stands in for November's.
  if month != :november {
    <text x={at.x} y={at.y}>{month.title.first_bytes(1)}</text>
  }
}
