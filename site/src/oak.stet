// The oak and its rules. Only this file can change one, so the claims here hold for the whole page.
import json { Json }
import ./acorn { Acorn, Width, freshest }
import ./calendar { Day, is_harvest }
import ./grid { Cell }

pub type Picture = Map<Cell, Width>

pub type Oak {
  pub readonly day: Day = 0,
  pub readonly holes: Picture = Map(),
  pub readonly acorns: Map<Cell, Acorn> = Map(),
}
  // Every acorn in the tree is in a hole that it fits.
  claim every cell, acorn in @acorns { @holes.get(cell) is some(width) and acorn.fits(width, @day) }

pub Oak is Json

pub fn Oak.new(take holes: Picture = Map()) -> Oak { Oak { holes } }

// Whether every hole shows the color that it was drilled for.
pub fn Oak.is_whole(self) -> Bool {
  @holes.all((cell, width) => @acorns.get(cell) is some(acorn) and acorn.color(@day) == width)
}

pub fn Oak.holes_of(self, width: Width) -> Size { @holes.count((_, other) => other == width) }

pub fn Oak.acorns_of(self, color: Width) -> Size {
  @acorns.count((_, acorn) => acorn.color(@day) == color)
}

// Returns false if there's a hole there already.
pub fn Oak.drill(edit self, cell: Cell, width: Width) -> Bool {
  claim result == not old @holes.has(cell)
  claim if result { @holes.get(cell) == width }
  claim every other, was in old @holes { @holes.get(other) == was }
  claim identical(self, Oak { ..old self, holes: @holes })

  if @holes.has(cell) { return false }
  @holes[cell] = width
  true
}

pub type Refusal = no_hole | out_of_season | taken | too_tight

pub fn Oak.refusal_to_press(self, cell: Cell) -> Refusal? {
  width = @holes.get(cell) else return :no_hole
  if not is_harvest(@day) { return :out_of_season }
  if @acorns.has(cell) { return :taken }
  if width != :green { return :too_tight }
  none
}

// Presses in a fresh acorn by hand, and returns whether it went in.
pub fn Oak.press(edit self, cell: Cell) -> Bool {
  claim result == (is_harvest(@day) and @holes.get(cell) == :green and not old @acorns.has(cell))
  claim if result { @acorns.has(cell) } else { identical(self, old self) }
  claim every other, acorn in old @acorns { @acorns.get(other) == acorn }
  claim identical(self, Oak { ..old self, acorns: @acorns })

  if @refusal_to_press(cell) is not none { return false }
  @acorns[cell] = freshest(@day)
  true
}
