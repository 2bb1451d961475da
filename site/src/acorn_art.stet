// How acorns and holes look.
import ./acorn { Girth, Width, grip }
import ./stage { Point, radius_of }

// A hue, a saturation and a lightness.
data Tint { hue: F64, saturation: F64, lightness: F64 }
Tint is vector

fn Tint.new(hue: F64, saturation: F64, lightness: F64) -> Tint {
  Tint { hue, saturation, lightness }
}

// An acorn drifts from the first tint to the second while it's in a hole. The steps from one width
// to the next are larger, which keeps the picture clear.
table tints(color: Width) -> (Tint, Tint) {
  :green  => (Tint(98, 56, 37), Tint(78, 66, 40))
  :gold   => (Tint(49, 92, 58), Tint(40, 94, 54))
  :russet => (Tint(21, 78, 46), Tint(13, 72, 39))
  :brown  => (Tint(20, 56, 26), Tint(20, 48, 18))
}

fn tint_at(girth: Girth) -> Tint {
  color = acorn.color_at(girth)
  (first, last) = tints(color)
  first + (last - first) * (F64(color.girth - girth) / F64(grip))
}

// Every acorn on the page is a copy of this one, whose radius is 10.
pub view AcornTemplate() {
  <svg class="templates" aria-hidden="true">
    <defs>
      <g id="acorn">
        <path
          class="shell"
          d="M0 11.2L-1.6 9.8C-7 8.8-9.4 4-9-1.6C-11-3-9.4-9.4-1-9.6V-11.4H1V-9.6C9.4-9.4 11-3 9-1.6C9.4 4 7 8.8 1.6 9.8Z"
        />
        <path
          class="cap"
          d="M-9-1.6C-11-3-9.4-9.4-1-9.6V-11.4H1V-9.6C9.4-9.4 11-3 9-1.6Q0-4.4-9-1.6Z"
        />
        <path
          class="scales"
          d="M-7-5l1.7 1 1.8-1.6 1.7 1.2 1.8-1.4 1.8 1.4 1.7-1.2 1.8 1.6 1.7-1M-3.5-7.8l1.7 1 1.8-1.2 1.8 1.2 1.7-1"
        />
        <path class="gloss" d="M-6 0.4Q-6 4.4-3.4 6.4"/>
      </g>
    </defs>
  </svg>
}

pub view Nut(at: Point, girth: Girth, turn: F64 = 0.0) {
  tint = tint_at(girth)

  <use
    class="acorn {acorn.color_at(girth).name}"
    href="#acorn"
    fill="hsl({tint.hue.round()} {tint.saturation.round()}% {tint.lightness.round()}%)"
    transform="translate({at.svg()}) scale({(radius_of(girth) / 10.0).round_to(3)}) rotate({turn.round()})"
  />
}

// An acorn in its hole tints the bark around it, so that neighbors join up into a field of color.
pub view SetNut(at: Point, girth: Girth) {
  <path
    class="stain {acorn.color_at(girth).name}"
    d="M{at.svg()}m0-16.5l14.3 8.25v16.5l-14.3 8.25-14.3-8.25v-16.5z"
  />
  <Nut at={at} girth={girth} turn={lean_at(at)}/>
}

// An acorn in a hole leans a little, by an amount that depends on where the hole is.
pub fn lean_at(point: Point) -> F64 { (point.x * 0.37 + point.y * 0.61).sin() * 22.0 }

// The rim is stained with the color that the hole is waiting for.
pub view Hole(at: Point, width: Width) {
  <circle
    class="hole {width.name}"
    cx={at.x}
    cy={at.y}
    r={radius_of(width.girth - grip).round_to(1)}
  />
}
