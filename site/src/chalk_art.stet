// How a chalk mark looks.
import ./acorn { Width }
import ./stage { Point }

// A wider hole gets a longer scribble, so that marks can be told apart without their colors.
table zigzag(width: Width) -> Str {
  :green  => "m-10-2l8-8-7 17 16-16-6 19 9-8"
  :gold   => "m-9 4l12-13-6 18 12-13"
  :russet => "m-8-6l8 14 8-14"
  :brown  => "m-6 6l12-12"
}

pub fn scribble(at: Point, width: Width) -> Text { "M{at.svg()}{zigzag(width)}" }

// The pale dust around it sets even brown off from the bark.
pub view Mark(at: Point, width: Width) {
  <path class="dust" d={scribble(at, width)}/>
  <path class="mark {width.name}" d={scribble(at, width)}/>
}
