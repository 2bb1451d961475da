// The year as a ring of tiles, with a hand that points to today. Choosing a tile goes to its date.
import ./acorn { Acorn }
import ./calendar { Date, Day, Month, date_of, days_in_year, is_harvest, is_ripe, month_of }
import ./clock
import ./date_picker { date_picker }
import ./dial { days_per_tile, first_day_of, tile_count }
import ./world

fn degrees_at(day: F64) -> F64 { (day * 360.0 / F64(days_in_year)).round_to(1) }

fn degrees_of_tile(first: Day) -> F64 { degrees_at(F64(first) + F64(days_per_tile) / 2.0) }

pub view YearWheel(today: Date) {
  // Lighting a tile changes nothing in the oak. Only a click or Enter can.
  claim never uses world.tend except [click, enter]
  claim never uses world.replace_oak

  live picker = date_picker(today)
  live destination = "{date_of(@picker.goal.day)}, year {@picker.goal.year}"
  live words = if @picker.is_today { "Pause here: {@destination}" } else { "Go to {@destination}" }

  fn click(event: PointerEvent) {
    if @picker.click(event) is some(date) { clock.stop_at(date) }
  }

  fn enter() {
    if @picker.is_lit { clock.stop_at(@picker.goal) }
  }

  <div class="wheel">
    <Dial
      picker={@picker}
      aria-valuetext={if @picker.is_today { @words } else { @destination }}
      on.click={click(event)}
      on.keydown.enter.prevent={enter()}
    >
      <Face day={today.day}/>
      if @picker.is_lit { <Light first={first_day_of(@picker.tile)}/> }
    </Dial>
    <p><b class="date">{date_of(today.day)}</b><small class="year">"Year {today.year}"</small></p>
    <p class="destination" class.named={@picker.is_lit}>
      if @picker.is_lit { {@words} } else { "Pick a date on the wheel." }
    </p>
    <p id="wheel-keys" class="sr-only">"Pick with the left and right arrows, and go with Enter."</p>
  </div>
}

// The control itself, with all the events that can't change the oak.
view Dial(picker: date_picker, children: view(), ...svg) {
  <svg
    class="dial"
    class.pointed={picker.is_pointed}
    viewBox="-100 -100 200 200"
    role="slider"
    aria-label="Go to a date"
    aria-describedby="wheel-keys"
    aria-valuemin="0"
    aria-valuemax={tile_count - 1}
    aria-valuenow={picker.tile}
    tabindex="0"
    on.pointerenter={picker.pointer_enter(event)}
    on.pointermove={picker.pointer_move(event)}
    on.pointerleave={picker.pointer_leave(event)}
    on.pointerdown={picker.press(event)}
    on.pointerup={picker.release(event)}
    on.mousedown={picker.mouse_down()}
    on.focus={picker.focus()}
    on.blur={picker.blur()}
    on.keydown.left.prevent={picker.step(:previous)}
    on.keydown.right.prevent={picker.step(:next)}
    ...
  >
    children()
  </svg>
}

view Face(day: Day) {
  for first in 0..days_in_year by days_per_tile { <Tile first={first}/> }
  <g aria-hidden="true">
    for month in Month.all { <Initial month={month}/> }
  </g>
  <path class="hand" d="M0-66l6 10h-12z" transform="rotate({degrees_at(F64(day) + 0.5)})"/>
}

// Autumn's tiles have the colors that the year's first acorn goes through.
view Tile(first: Day) {
  <g transform="rotate({degrees_of_tile(first)})">
    if is_ripe(first) {
      <path class="ripe" d="M-3-83h6l-.5 15h-5zM0-100l2 5.5 5.5 2-5.5 2-2 5.5-2-5.5-5.5-2 5.5-2z"/>
    } else {
      color = Acorn { picked: 0 }.color(first)
      <path
        class={if is_harvest(first) { color.name } else { month_of(first).season.name }}
        d="M-3-83h6l-.5 15h-5z"
      />
    }
  </g>
}

view Light(first: Day) {
  <path class="lit" d="M-4-86h8l-1 21h-6z" transform="rotate({degrees_of_tile(first)})"/>
}

view Initial(month: Month) {
  at = dial.point_at(F64(month.first_day + 15), 92)

  // The star for the ripe days stands in for November's.
  if month != :november {
    <text x={at.x} y={at.y}>{month.title.first_bytes(1)}</text>
  }
}
