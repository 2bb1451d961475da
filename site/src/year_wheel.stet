// The year as a ring of tiles, with a hand that points to today. Choosing a tile goes to its date.
import widgets/list_keys
import ./acorn { Acorn }
import ./calendar { Day, Month, date_of, days_in_year, is_harvest, is_ripe, month_of, year_of_next }
import ./dial { days_per_tile, first_day_of, tile_count, tile_of }
import ./hand
import ./stage { Point }
import ./world

fn degrees_at(day: F64) -> F64 { (day * 360.0 / F64(days_in_year)).round_to(1) }

fn degrees_of_tile(first: Day) -> F64 { degrees_at(F64(first) + F64(days_per_tile) / 2.0) }

fn tile_at(event: PointerEvent) -> dial.Tile? {
  from_middle = Point(event.x / event.width - 0.5, event.y / event.height - 0.5)
  dial.tile_under(from_middle * 2.0 * dial.outer_radius)
}

pub view YearWheel(day: Day, year: Int) {
  // Lighting a tile changes nothing in the oak. Only a click or Enter can.
  claim never uses world.tend except [click, enter]
  claim never uses world.replace_oak

  // The pointer's tile is lit in place of the keys', until it leaves or they're used again.
  var pointed: dial.Tile? = none
  var keyed: dial.Tile? = none
  live lit = if @pointed is none { @keyed } else { @pointed }

  // A click's own position is rounded to whole pixels, which could put it on the next tile.
  var pressed: dial.Tile? = none

  // Unlike Tab, a click that brings the focus leaves no tile lit for Enter to choose.
  var was_clicked = false

  live tile = @lit else tile_of(day)
  live first_day = first_day_of(@tile)
  live destination = "{date_of(@first_day)}, year {year_of_next(@first_day, day, year)}"

  fn light(tile: dial.Tile) {
    @keyed = tile
    @pointed = none
  }

  fn step(move: list_keys.Move) {
    if list_keys.item_after(move, @tile, tile_count, :wrap, _ => true) is some(next) { light(next) }
  }

  // The second half of a double click could slip back by a tile, and so go on by a year.
  fn click(event: PointerEvent) {
    chosen = @pressed.take() else return
    if event.click_count > 1 or hand.wait_out_double_click.running { return }
    world.stop_at(first_day_of(chosen))
  }

  fn enter() {
    if @lit is not none { world.stop_at(@first_day) }
  }

  <div class="wheel">
    <svg
      class="dial"
      class.pointed={@pointed is not none}
      viewBox="-100 -100 200 200"
      role="slider"
      aria-label="Go to a date"
      aria-describedby="wheel-keys"
      aria-valuemin="0"
      aria-valuemax={tile_count - 1}
      aria-valuenow={@tile}
      aria-valuetext={@destination}
      tabindex="0"
      on.pointermove={@pointed = tile_at(event)}
      on.pointerleave={@pointed = none}
      on.pointerdown={@pressed = tile_at(event)}
      on.pointerup={if @pressed is not none { @pressed = tile_at(event) }}
      on.mousedown={
        @was_clicked = true
        @keyed = none
      }
      on.click={click(event)}
      on.focus={if not @was_clicked { light(tile_of(day)) }}
      on.blur={
        @was_clicked = false
        @keyed = none
      }
      on.keydown.left.prevent={step(:previous)}
      on.keydown.right.prevent={step(:next)}
      on.keydown.enter.prevent={enter()}
    >
      for first in 0..days_in_year by days_per_tile { <Tile first={first}/> }
      <g aria-hidden="true">
        for month in Month.all { <Initial month={month}/> }
      </g>
      <path class="hand" d="M0-66l6 10h-12z" transform="rotate({degrees_at(F64(day) + 0.5)})"/>
      if @lit is not none { <Light first={@first_day}/> }
    </svg>
    <p><b class="date">{date_of(day)}</b><small class="year">"Year {year}"</small></p>
    <p class="destination" class.named={@lit is not none}>
      if @lit is none { "Pick a date on the wheel." } else { "Go to {@destination}" }
    </p>
    <p id="wheel-keys" class="sr-only">"Pick with the left and right arrows, and go with Enter."</p>
  </div>
}

// Autumn's tiles have the colors that the year's first acorn goes through.
view Tile(first: Day) {
  <g transform="rotate({degrees_of_tile(first)})">
    if is_ripe(first) {
      <path class="ripe" d="M-3-83h6l-.5 15h-5zM0-100l2 5.5 5.5 2-5.5 2-2 5.5-2-5.5-5.5-2 5.5-2z"/>
    } else {
      color = Acorn { picked: 0 }.color(first)
      <path
        class={if is_harvest(first) { color.name } else { month_of(first).season.name }}
        d="M-3-83h6l-.5 15h-5z"
      />
    }
  </g>
}

view Light(first: Day) {
  <path class="lit" d="M-4-86h8l-1 21h-6z" transform="rotate({degrees_of_tile(first)})"/>
}

view Initial(month: Month) {
  at = dial.point_at(F64(month.first_day + 15), 92)

  // The star for the ripe days stands in for November's.
  if month != :november {
    <text x={at.x} y={at.y}>{month.title.first_bytes(1)}</text>
  }
}
