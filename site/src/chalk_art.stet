// How chalk marks look.
import ./acorn { Width }
import ./oak { Picture }
import ./stage { center_of }

// A wider hole gets a longer scribble, so that marks can be told apart without their colors.
table zigzag(width: Width) -> Str {
  :green  => "m-10-2l8-8-7 17 16-16-6 19 9-8"
  :gold   => "m-9 4l12-13-6 18 12-13"
  :russet => "m-8-6l8 14 8-14"
  :brown  => "m-6 6l12-12"
}

// The pale dust around a mark sets even brown off from the bark.
pub view Marks(marks: Picture) {
  for cell, width in marks {
    scribble = "M{center_of(cell).svg()}{zigzag(width)}"
    <path class="dust" d={scribble}/>
    <path class="mark {width.name}" d={scribble}/>
  }
}
