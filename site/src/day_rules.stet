// What one day may do to an oak. Each rule compares the oak before and after, and is claimed of
// both ways to pass a day. None of this runs.
import ./acorn { Acorn }
import ./calendar { days_between, is_ripe, sprouting_day }
import ./grid { Cell }
import ./oak { Move, Oak }

pub spec fn all_hold(before: Oak, after: Oak, moves: [Move]) -> Bool {
  identical(after.holes, before.holes)
    and identical(after.sketch, before.sketch)
    and is_a_day_later(before, after)
    and stays_while_it_fits(before, after)
    and holds_while_ripe(before, after)
    and keeps_every_acorn(before, after, moves)
    and leaves_the_fallen_lying(before, after)
    and drops_only_for_want_of_room(before, after, moves)
    and sprouts_in_spring(before, after)
    and reports_its_moves(before, after, moves)
}

// This one holds over any number of days, or none.
pub spec fn only_goes_forward(before: Oak, after: Oak) -> Bool {
  days = days_between(before.date(), after.date())
  days >= 0
    and after.ground.saplings.size >= before.ground.saplings.size
    and (days > 0 or every cell, acorn in before.acorns { after.acorns.get(cell) == acorn })
}

// The date moves on by one day. No acorn outlasts the year, where it would be young again.
pub spec fn is_a_day_later(before: Oak, after: Oak) -> Bool {
  if before.day < 364 {
    return after.day == before.day + 1 and after.year == before.year
  }

  after.day == 0
    and after.year == before.year + 1
    and before.acorns.is_empty()
    and after.ground.fallen.is_empty()
}

// An acorn stays put exactly as long as it fits.
pub spec fn stays_while_it_fits(before: Oak, after: Oak) -> Bool {
  every cell, acorn in before.acorns {
    (after.acorns.get(cell) == acorn)
      == (after.holes.get(cell) is some(width) and acorn.fits(width, after.day))
  }
}

// Nothing loosens between one ripe day and the next.
pub spec fn holds_while_ripe(before: Oak, after: Oak) -> Bool {
  not (is_ripe(before.day) and is_ripe(after.day))
    or every cell, acorn in before.acorns { after.acorns.get(cell) == acorn }
}

pub spec fn count_in(acorn: Acorn, acorns: Map<Cell, Acorn>) -> Int {
  acorns.values().count(other => other == acorn)
}

// How many acorns of this very age are in the tree or under it.
pub spec fn count_of(acorn: Acorn, tree: Oak) -> Int {
  count_in(acorn, tree.acorns) + tree.ground.fallen.count(fallen => fallen.acorn == acorn)
}

pub spec fn count_from_basket(acorn: Acorn, moves: [Move]) -> Int {
  moves.count(move => move.from == :basket and move.acorn == acorn)
}

// No acorn is lost or swapped for one of another age, and the only new ones come from the basket.
// On the two days when fallen ones sprout or rot, the tree has none to lose.
pub spec fn keeps_every_acorn(before: Oak, after: Oak, moves: [Move]) -> Bool {
  if after.day == sprouting_day { return before.acorns.is_empty() and after.acorns.is_empty() }
  every acorn: Acorn {
    kept = if after.day == 0 { 0 } else { count_of(acorn, before) }
    count_of(acorn, after) == kept + count_from_basket(acorn, moves)
  }
}

// What has fallen lies where it is, until it sprouts or rots.
pub spec fn leaves_the_fallen_lying(before: Oak, after: Oak) -> Bool {
  after.day == 0 or after.day == sprouting_day or after.ground.adds_to(before.ground)
}

// An acorn only drops if every hole that it would fit is taken, and not by one that has just come
// from the basket.
pub spec fn drops_only_for_want_of_room(before: Oak, after: Oak, moves: [Move]) -> Bool {
  every i in before.ground.fallen.size..after.ground.fallen.size {
    every cell, width in after.holes {
      if after.ground.fallen[i].acorn.fits(width, after.day) {
        after.acorns.has(cell)
          and every move in moves { move.from != :basket or move.to != :hole(cell) }
      }
    }
  }
}

// A few fallen acorns sprout on one day of the year. No other day changes a sapling.
pub spec fn sprouts_in_spring(before: Oak, after: Oak) -> Bool {
  if after.day == sprouting_day { return after.ground.has_sprouted_from(before.ground) }
  after.ground.saplings == before.ground.saplings
}

// Each acorn that has loosened makes a move, and each move is one that happened.
pub spec fn reports_its_moves(before: Oak, after: Oak, moves: [Move]) -> Bool {
  every move in moves {
    has_set_out(move, before, after) and has_arrived(move, after)
  }
    and every cell, acorn in before.acorns {
      after.acorns.get(cell) == acorn or any move in moves { move.from == :hole(cell) }
    }
}

// That very acorn was where the move begins. If it goes from hole to hole, it's to a tighter one.
pub spec fn has_set_out(move: Move, before: Oak, after: Oak) -> Bool {
  :hole(from) = move.from else return move.from == :basket
  before.acorns.get(from) == move.acorn
    and after.acorns.get(from) != move.acorn
    and if move.to is :hole(to) { is_tighter(to, from, after) } else { true }
}

pub spec fn is_tighter(cell: Cell, than: Cell, tree: Oak) -> Bool {
  tree.holes.get(cell) is some(width)
    and tree.holes.get(than) is some(wider)
    and width.girth < wider.girth
}

// That very acorn is where the move ends. If it has dropped, that's below the hole that it left.
pub spec fn has_arrived(move: Move, tree: Oak) -> Bool {
  match move.to {
    :hole(cell) => tree.acorns.get(cell) == move.acorn
    :ground(spot) => any fallen in tree.ground.fallen {
      fallen.acorn == move.acorn and fallen.spot == spot and move.from == :hole(spot.below)
    }
    :basket => false
  }
}
