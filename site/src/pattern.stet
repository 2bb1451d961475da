// A picture as text, with one letter for each cell in reading order.
import ./acorn { Width }
import ./grid { Cell, cell_count }
import ./oak { Picture }

const bare_bark = "."

table letter_for(width: Width) -> Str {
  :green  => "g"
  :gold   => "y"
  :russet => "r"
  :brown  => "b"
}

// Spaces and line breaks don't count. Returns none unless every cell has a letter or a dot.
pub fn read(text: Str) -> Picture? {
  letters = text.bytes.filter(letter => not letter.is_space())
  if letters.size != cell_count { return none }
  var picture = Map<Cell, Width>()
  for cell, letter in letters {
    if letter == bare_bark[0] { continue }
    picture[cell] = try Width.all.first_where(width => letter_for(width)[0] == letter)
  }

  picture
}

// A link has zeros for bare bark, since chat apps leave any dots at its end out of it.
pub fn to_link(picture: Picture) -> Text {
  var letters = ""
  for cell in 0..cell_count {
    letters.add(if picture.get(cell) is some(width) { letter_for(width) } else { "0" })
  }

  letters
}

pub fn from_link(letters: Str) -> Picture? { read(letters.replace("0", bare_bark)) }
