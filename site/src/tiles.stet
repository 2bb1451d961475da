// Lays bark tiles along a limb, in lanes that follow its grain.
import random { Rng }
import ./stage { Point }

pub const shade_count = 7

const tile_width = 11.5
const grout = 1.1

// A line across a limb, from one edge to the other.
pub data Rib { left: Point, right: Point }

pub fn Rib.new(x1: F64, y1: F64, x2: F64, y2: F64) -> Rib {
  Rib { left: Point(x1, y1), right: Point(x2, y2) }
}

// A limb curves smoothly through its ribs. `light` is the shade along each edge, from 0 to 1.
pub data Limb { ribs: List<Rib>, light: (F64, F64) = (0.75, 0.1) } where ribs.size >= 2

// These are SVG paths. With one for all the tiles of a shade, thousands take a few elements.
pub data Tiling { outline: Text, shades: List<Text> }

pub fn Limb.tiling(self, seed: Int) -> Tiling {
  var rng = random.new(seed)
  var shades = List.filled(shade_count, Text())
  lanes = (@ribs[1].left.distance_to(@ribs[1].right) / tile_width).to_int_clamped(2, 100)
  for lane in 0..lanes {
    @lay_lane(F64(lane) / F64(lanes), F64(lane + 1) / F64(lanes), edit shades, edit rng)
  }

  Tiling { outline: @outline(), shades }
}

fn Limb.length(self) -> F64 { F64(@ribs.size - 1) }

// `across` goes from 0 to 1, and `along` goes up by 1 from each rib to the next.
fn Limb.point(self, across: F64, along: F64) -> Point {
  last = @ribs.size - 1
  rib = along.floor().to_int_clamped(0, last - 1)

  // The grain wanders, but not at the edges, where it has to meet the next limb's.
  wandered = across + 0.09 * across * (1.0 - across) * (along * 5.0 + across * 9.0).sin()
  near = [max(rib - 1, 0), rib, rib + 1, min(rib + 2, last)]
  points = near.map(i => @ribs[i].left.toward(@ribs[i].right, wandered))
  spline(points[0], points[1], points[2], points[3], along - F64(rib))
}

// The Catmull-Rom curve from b to c.
fn spline(a: Point, b: Point, c: Point, d: Point, t: F64) -> Point {
  cubic = (b - c) * 3.0 + d - a
  square = a * 2.0 - b * 5.0 + c * 4.0 - d
  b + ((cubic * t + square) * t + c - a) * (t / 2.0)
}

fn Limb.lay_lane(self, left: F64, right: F64, edit shades: List<Text>, edit rng: Rng) {
  light = @light.0 + (@light.1 - @light.0) * left + (rng.float() - 0.5) * 0.3
  var start = 0.0
  while start < @length() - 0.01 {
    units_per_rib = @point(left, start).distance_to(@point(left, start + 0.01)) * 100.0
    end = min(start + (12.0 + rng.float() * 13.0) / max(units_per_rib, 30.0), @length())
    corners = [@point(left, start), @point(right, start), @point(right, end), @point(left, end)]
    shade = (light + (rng.float() - 0.5) * 0.3) * F64(shade_count)
    shades[shade.to_int_clamped(0, shade_count - 1)].add(cut_tile(corners, edit rng))
    start = end
  }
}

// Draws each corner in by a different amount, as if the tile had been cut by hand.
fn cut_tile(corners: [Point], edit rng: Rng) -> Text {
  middle = corners[0].toward(corners[2], 0.5)
  polygon(corners.map(corner => {
    corner.toward(middle, grout * (0.6 + rng.float()) / max(corner.distance_to(middle), 3.0))
  }))
}

fn Limb.outline(self) -> Text {
  steps = List.filled_by(61, i => F64(i) / 60.0 * @length())
  polygon(steps.map(along => @point(0, along)) + steps.reversed().map(along => @point(1, along)))
}

fn polygon(corners: [Point]) -> Text { "M{corners.map(corner => corner.svg()).join(" ")}Z" }
