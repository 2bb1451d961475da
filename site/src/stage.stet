// Where things are in the drawing, in the units of its viewBox.
import ./acorn { Girth }
import ./grid { Cell, cell_count, column_of, row_of }
import ./ground { Spot }
import ./oak { Place }

pub const width = 720.0
pub const height = 960.0

const cell_width = 30.0
const row_height = 26.0

// How far from the middle of a cell its corners are.
const cell_reach = 17.5

pub data Point { x: F64, y: F64 }
pub Point is vector

pub fn Point.new(x: F64, y: F64) -> Point { Point { x, y } }
pub fn Point.distance_to(self, other: Point) -> F64 { (@x - other.x).hypot(@y - other.y) }
pub fn Point.toward(self, other: Point, share: F64) -> Point { self + (other - self) * share }
pub fn Point.svg(self) -> Text { "{@x.round_to(1)} {@y.round_to(1)}" }

pub const basket = Point(610, 872)

pub fn center_of(cell: Cell) -> Point {
  Point(60.0 + F64(column_of(cell)) * cell_width / 2.0, 190.0 + F64(row_of(cell)) * row_height)
}

pub fn cell_under(point: Point) -> Cell? {
  var nearest: Cell? = none, least = cell_reach
  for cell in 0..cell_count {
    distance = center_of(cell).distance_to(point)
    if distance < least {
      nearest = cell
      least = distance
    }
  }

  nearest
}

// An acorn rolls a little way from where it fell.
pub fn resting_point(spot: Spot) -> Point {
  seed = F64(spot.order + spot.below * 7)
  roll = (seed * 0.7549).floor_mod(1.0)
  depth = (seed * 0.5698).floor_mod(1.0)
  Point(20.0 + F64(column_of(spot.below)) * 9.0 + roll * 320.0, 884.0 + depth * 62.0)
}

pub fn point_of(place: Place) -> Point {
  match place {
    :basket => basket
    :hole(cell) => center_of(cell)
    :ground(spot) => resting_point(spot)
  }
}

// The radius of an acorn of this girth, or of the tightest hole that could take it.
pub fn radius_of(girth: Girth) -> F64 { 7.5 + F64(girth) * 0.085 }
