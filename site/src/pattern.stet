// A picture as text, with one letter for each cell in reading order.
import ./acorn { Width }
import ./grid { Cell, cell_count }
import ./oak { Picture }

const bare_bark = "."

table letter_for(width: Width) -> Str {
  :green  => "g"
  :gold   => "y"
  :russet => "r"
  :brown  => "b"
}

// Spaces and line breaks don't count. Returns none unless every cell has a letter or a dot.
pub fn read(text: Str) -> Picture? {
  letters = text.bytes.filter(letter => not letter.is_space())
  if letters.size != cell_count { return none }
  var picture = Map<Cell, Width>()
  for cell, letter in letters {
    if letter == bare_bark[0] { continue }
    picture[cell] = try Width.all.first_where(width => letter_for(width)[0] == letter)
  }

  picture
}
