// The year as a ring of tiles, with a hand that points to today.
import ./acorn { Acorn }
import ./calendar { Day, Month, date_of, days_in_year, is_harvest, is_ripe, month_of }
import ./dial { days_per_tile }

fn degrees_at(day: F64) -> F64 { (day * 360.0 / F64(days_in_year)).round_to(1) }

pub view YearWheel(day: Day, year: Int) {
  <div class="wheel">
    <svg viewBox="-100 -100 200 200" aria-hidden="true">
      for first in 0..days_in_year by days_per_tile { <Tile first={first}/> }
      for month in Month.all { <Initial month={month}/> }
      <path class="hand" d="M0-66l6 10h-12z" transform="rotate({degrees_at(F64(day) + 0.5)})"/>
    </svg>
    <p><b class="date">{date_of(day)}</b><small class="year">"Year {year}"</small></p>
  </div>
}

// Autumn's tiles have the colors that the year's first acorn goes through.
view Tile(first: Day) {
  <g transform="rotate({degrees_at(F64(first) + F64(days_per_tile) / 2.0)})">
    if is_ripe(first) {
      <path class="ripe" d="M-3-83h6l-.5 15h-5zM0-100l2 5.5 5.5 2-5.5 2-2 5.5-2-5.5-5.5-2 5.5-2z"/>
    } else {
      color = Acorn { picked: 0 }.color(first)
      <path
        class={if is_harvest(first) { color.name } else { month_of(first).season.name }}
        d="M-3-83h6l-.5 15h-5z"
      />
    }
  </g>
}

view Initial(month: Month) {
  at = dial.point_at(F64(month.first_day + 15), 92)

  // The star for the ripe days stands in for November's.
  if month != :november {
    <text x={at.x} y={at.y}>{month.title.first_bytes(1)}</text>
  }
}
