// The year as a ring of tiles, with a hand that points to today. Choosing a tile goes to its date.
import widgets/list_keys
import ./acorn { Acorn }
import ./calendar { Date, Day, Month, date_of, days_in_year, is_harvest, is_ripe, month_of }
import ./clock
import ./dial { days_per_tile, first_day_of, tile_count, tile_of }
import ./double_click
import ./highlight { Tiled, highlight }
import ./stage { Point }
import ./world

fn degrees_at(day: F64) -> F64 { (day * 360.0 / F64(days_in_year)).round_to(1) }

fn degrees_of_tile(first: Day) -> F64 { degrees_at(F64(first) + F64(days_per_tile) / 2.0) }

type Ring {}

Ring is Tiled {
  fn tile_in(self, place: Point) -> dial.Tile? {
    dial.tile_under((place - Point(0.5, 0.5)) * 2.0 * dial.outer_radius)
  }
}

fn tile_at(event: PointerEvent) -> dial.Tile? {
  Ring {}.tile_in(Point(event.x / event.width, event.y / event.height))
}

fn date_for(tile: dial.Tile, today: Date) -> Date { today.next(dial.day_for(tile, today.day)) }

pub view YearWheel(today: Date) {
  // Lighting a tile changes nothing in the oak. Only a click or Enter can.
  claim never uses world.tend except [click, enter]
  claim never uses world.replace_oak

  live light = highlight(".dial", Ring {})
  live lit = @light.tile

  // The date that was named as the press came to its tile, since the day may turn before the click.
  var pressed: Date? = none

  // Unlike Tab, a click that brings the focus leaves no tile lit for Enter to choose.
  var was_clicked = false

  live tile = @lit else tile_of(today.day)
  live goal = date_for(@tile, today)
  live destination = "{date_of(@goal.day)}, year {@goal.year}"
  live is_today = @tile == tile_of(today.day)
  live words = if @is_today { "Pause here: {@destination}" } else { "Go to {@destination}" }

  fn step(move: list_keys.Move) {
    if list_keys.item_after(move, @tile, tile_count, :wrap, _ => true) is some(next) {
      @light.key_to(next)
    }
  }

  // On the ring, a press is for the tile that's lit, even if that isn't the one under the mouse.
  fn press(event: PointerEvent) {
    under = tile_at(event)
    pressed_tile = if event.touch or under is none { under } else { @lit }
    @light.point_at(pressed_tile)
    @pressed = pressed_tile.map(tile => date_for(tile, today))
  }

  // A press may slide to another tile, or off the ring.
  fn release(event: PointerEvent) {
    named = @pressed else return
    if tile_at(event) is none or @lit != tile_of(named.day) { press(event) }
  }

  // The second half of a double click could slip back by a tile, and so go on by a year.
  fn click(event: PointerEvent) {
    chosen = @pressed.take() else return
    if event.click_count > 1 or double_click.may_be_under_way { return }
    clock.stop_at(chosen)
  }

  fn enter() {
    if @lit is not none { clock.stop_at(@goal) }
  }

  <div class="wheel">
    <svg
      class="dial"
      class.pointed={@light.is_pointed}
      viewBox="-100 -100 200 200"
      role="slider"
      aria-label="Go to a date"
      aria-describedby="wheel-keys"
      aria-valuemin="0"
      aria-valuemax={tile_count - 1}
      aria-valuenow={@tile}
      aria-valuetext={if @is_today { @words } else { @destination }}
      tabindex="0"
      on.pointerenter={@light.pointer_enter(event)}
      on.pointermove={@light.pointer_move(event, tile_at(event))}
      on.pointerleave={@light.pointer_leave(event)}
      on.pointerdown={press(event)}
      on.pointerup={release(event)}
      on.mousedown={
        @was_clicked = true
        @light.forget_keys()
      }
      on.click={click(event)}
      on.focus={if not @was_clicked { @light.key_to(tile_of(today.day)) }}
      on.blur={
        @was_clicked = false
        @light.return_to_mouse()
      }
      on.keydown.left.prevent={step(:previous)}
      on.keydown.right.prevent={step(:next)}
      on.keydown.enter.prevent={enter()}
    >
      for first in 0..days_in_year by days_per_tile { <Tile first={first}/> }
      <g aria-hidden="true">
        for month in Month.all { <Initial month={month}/> }
      </g>
      <path
        class="hand"
        d="M0-66l6 10h-12z"
        transform="rotate({degrees_at(F64(today.day) + 0.5)})"
      />
      if @lit is not none { <Light first={first_day_of(@tile)}/> }
    </svg>
    <p><b class="date">{date_of(today.day)}</b><small class="year">"Year {today.year}"</small></p>
    <p class="destination" class.named={@lit is not none}>
      if @lit is none { "Pick a date on the wheel." } else { {@words} }
    </p>
    <p id="wheel-keys" class="sr-only">"Pick with the left and right arrows, and go with Enter."</p>
  </div>
}

// Autumn's tiles have the colors that the year's first acorn goes through.
view Tile(first: Day) {
  <g transform="rotate({degrees_of_tile(first)})">
    if is_ripe(first) {
      <path class="ripe" d="M-3-83h6l-.5 15h-5zM0-100l2 5.5 5.5 2-5.5 2-2 5.5-2-5.5-5.5-2 5.5-2z"/>
    } else {
      color = Acorn { picked: 0 }.color(first)
      <path
        class={if is_harvest(first) { color.name } else { month_of(first).season.name }}
        d="M-3-83h6l-.5 15h-5z"
      />
    }
  </g>
}

view Light(first: Day) {
  <path class="lit" d="M-4-86h8l-1 21h-6z" transform="rotate({degrees_of_tile(first)})"/>
}

view Initial(month: Month) {
  at = dial.point_at(F64(month.first_day + 15), 92)

  // The star for the ripe days stands in for November's.
  if month != :november {
    <text x={at.x} y={at.y}>{month.title.first_bytes(1)}</text>
  }
}
