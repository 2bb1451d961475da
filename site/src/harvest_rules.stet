// What a day of the harvest does to the list of acorns in a tree, wherever its holes are. It's
// claimed of both the oak and the forecast, which is why they agree. None of this runs.
import ./acorn { Acorn, Tally, Width, missing_from }
import ./calendar { Day, first_ripe_day }
import ./oak { Move, Oak }

// The day takes the tree's acorns from `before` to `after`, with these counts. The first ripe day
// fills every hole, and is the forecast's last, so there only the counts matter.
pub spec fn brings(
  day: Day,
  holes: Tally,
  before: [Acorn],
  after: [Acorn],
  moves: Int,
  drops: Int,
  dry: Int,
) -> Bool {
  moved = after_moves(before, holes, day)
  drops == before.size - moved.size
    and moves + drops == loosening(before, day).size
    and if day == first_ripe_day {
      dry == holes.gold + holes.russet + holes.brown - count_dry(moved, day)
    } else {
      is_stocked(moved, after, holes, day) and dry == count_dry(after, day) - count_dry(moved, day)
    }
}

pub spec fn goes_as_listed(before: Oak, after: Oak, moves: [Move]) -> Bool {
  brings(
    after.day,
    Tally(after.holes.values()),
    before.acorns.values(),
    after.acorns.values(),
    count_moves(moves),
    count_drops(moves),
    count_pressed_dry(moves, after.day),
  )
}

// The first half of such a day, before the bird presses.
pub spec fn moves_as_listed(before: Oak, after: Oak, moves: [Move]) -> Bool {
  after.acorns.values()
      == after_moves(before.acorns.values(), Tally(after.holes.values()), after.day)
    and count_drops(moves) == before.acorns.size - after.acorns.size
    and count_moves(moves) + count_drops(moves) == loosening(before.acorns.values(), after.day).size
    and count_pressed_dry(moves, after.day) == 0
}

pub spec fn is_stocked(before: [Acorn], after: [Acorn], holes: Tally, day: Day) -> Bool {
  after == with_housed(before, missing_from(before, holes, day), holes, day)
}

pub spec fn loosening(acorns: [Acorn], day: Day) -> [Acorn] {
  acorns.filter(acorn => acorn.loosens_on(day))
}

pub spec fn staying(acorns: [Acorn], day: Day) -> [Acorn] {
  acorns.filter(acorn => not acorn.loosens_on(day))
}

pub spec fn after_moves(in_tree: [Acorn], holes: Tally, day: Day) -> [Acorn] {
  with_housed(staying(in_tree, day), loosening(in_tree, day), holes, day)
}

// Each waiting acorn in turn joins the tree, if there's a hole of its color left.
pub spec fn with_housed(in_tree: [Acorn], waiting: [Acorn], holes: Tally, day: Day) -> [Acorn] {
  last = waiting.last() else return in_tree
  earlier = with_housed(in_tree, waiting[..waiting.size - 1], holes, day)
  color = last.color(day)
  if count_color(earlier, color, day) < holes.of(color) { earlier + [last] } else { earlier }
}

pub spec fn count_color(acorns: [Acorn], color: Width, day: Day) -> Int {
  acorns.count(acorn => acorn.color(day) == color)
}

pub spec fn count_dry(acorns: [Acorn], day: Day) -> Int {
  acorns.count(acorn => acorn.color(day) != :green)
}

pub spec fn count_moves(moves: [Move]) -> Int {
  moves.count(move => move.from is :hole(_) and move.to is :hole(_))
}

pub spec fn count_drops(moves: [Move]) -> Int { moves.count(move => move.to is :ground(_)) }

pub spec fn count_pressed_dry(moves: [Move], day: Day) -> Int {
  moves.count(move => move.from == :basket and move.acorn.color(day) != :green)
}

// A hole of some width is empty just when there are fewer acorns of that color than holes.
pub proof fn room_goes_by_count(tree: Oak, width: Width) {
  spec full = count_color(tree.acorns.values(), width, tree.day)
  spec all = Tally(tree.holes.values()).of(width)
  claim full <= all
  claim (full == all) == every cell, other in tree.holes { other != width or tree.acorns.has(cell) }

  spec filled = tree.acorns.keys().filter(cell => tree.holes.get(cell) == width)
  spec drilled = tree.holes.keys().filter(cell => tree.holes.get(cell) == width)
  prove filled.size == full
  prove drilled.size == all
  pigeonhole(filled, cell => cell, drilled)
  if every cell in drilled { filled.has(cell) } { pigeonhole(drilled, cell => cell, filled) }
}

pub proof fn counts_when_whole(tree: Oak) {
  require every cell, _ in tree.holes { tree.acorns.has(cell) }

  spec holes = Tally(tree.holes.values())
  claim count_dry(tree.acorns.values(), tree.day) == holes.gold + holes.russet + holes.brown

  room_goes_by_count(tree, :gold)
  room_goes_by_count(tree, :russet)
  room_goes_by_count(tree, :brown)
}
