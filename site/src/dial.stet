// Where things are on the year wheel, in the units of its viewBox, whose origin is the middle.
import math { tau }
import ./calendar { Day, days_in_year, first_ripe_day }
import ./stage { Point }

// At five days to a tile, the ripe days have exactly one.
pub const days_per_tile = 5
pub const tile_count = days_in_year / days_per_tile

pub type Tile = Int where 0 <= it < tile_count

// The ring that can be pointed at runs from just inside the tiles to just outside the letters.
const inner_radius = 65.0
pub const outer_radius = 100.0

const star_radius = 7.5

pub fn first_day_of(tile: Tile) -> Day { tile * days_per_tile }

pub fn tile_of(day: Day) -> Tile {
  claim first_day_of(result) <= day < first_day_of(result) + 5

  day / days_per_tile
}

// Today's own tile stands for today, and any other for the first of its days.
pub fn day_for(tile: Tile, today: Day) -> Day {
  claim result == if tile * 5 <= today < tile * 5 + 5 { today } else { tile * 5 }

  if tile == tile_of(today) { today } else { first_day_of(tile) }
}

pub fn point_at(day: F64, radius: F64) -> Point {
  angle = day / F64(days_in_year) * tau
  Point(angle.sin(), -angle.cos()) * radius
}

pub fn tile_under(point: Point) -> Tile? {
  // The star is wider than its tile.
  star = point_at(F64(first_ripe_day) + F64(days_per_tile) / 2.0, outer_radius - star_radius)
  if point.distance_to(star) <= star_radius { return tile_of(first_ripe_day) }

  if not (inner_radius <= point.x.hypot(point.y) <= outer_radius) { return none }
  turns = point.x.atan2(-point.y) / tau
  (try (turns * F64(tile_count)).floor().to_int()).floor_mod(tile_count)
}
