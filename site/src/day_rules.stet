// What one day may do to an oak. Each rule compares the oak before and after, and is claimed of
// every function that passes a day. None of this runs.
import ./calendar { is_ripe }
import ./oak { Oak }

// The date moves on by one day. No acorn outlasts the year, where it would be young again.
pub spec fn is_a_day_later(before: Oak, after: Oak) -> Bool {
  if before.day < 364 {
    return after.day == before.day + 1 and after.year == before.year
  }

  after.day == 0
    and after.year == before.year + 1
    and before.acorns.is_empty()
    and after.ground.fallen.is_empty()
}

// An acorn stays put exactly as long as it fits.
pub spec fn stays_while_it_fits(before: Oak, after: Oak) -> Bool {
  every cell, acorn in before.acorns {
    (after.acorns.get(cell) == acorn)
      == (after.holes.get(cell) is some(width) and acorn.fits(width, after.day))
  }
}

// Nothing loosens between one ripe day and the next.
pub spec fn holds_while_ripe(before: Oak, after: Oak) -> Bool {
  not (is_ripe(before.day) and is_ripe(after.day))
    or every cell, acorn in before.acorns { after.acorns.get(cell) == acorn }
}
