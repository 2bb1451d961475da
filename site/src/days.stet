// Takes an oak through one day or many, for playing, skipping and the wheel alike.
import ./calendar { Date, Day, days_between, is_ripe }
import ./day_rules
import ./oak { Move, Oak }

pub fn pass_day(edit tree: Oak, is_helped: Bool) -> List<Move> {
  claim day_rules.all_hold(old tree, tree, result)
  claim if is_helped and is_ripe(tree.day) { tree.is_whole() }
  claim is_helped or every move in result { move.from != :basket }

  if is_helped { tree.pass_day_with_help() } else { tree.pass_day() }
}

pub fn pass_days_until(edit tree: Oak, day: Day, is_helped: Bool) {
  spec start = old tree.date()
  claim tree.day == day and identical(tree.holes, old tree.holes)
  claim identical(tree.sketch, old tree.sketch)
  claim day_rules.only_goes_forward(old tree, tree)
  claim identical(tree, played_on(old tree, days_between(start, tree.date()), is_helped))

  // It never overshoots into a later year, and ends in the one that the wheel names.
  claim days_between(start, tree.date()) < 365
  claim tree.date() == start.next(day)

  while tree.day != day {
    invariant day_rules.only_goes_forward(old tree, tree)
    invariant identical(tree, played_on(old tree, days_between(start, tree.date()), is_helped))
    invariant days_between(start, tree.date()) <= (day - old tree.day).floor_mod(365)

    _ = pass_day(edit tree, is_helped)
  }
}

// The saved oak may be past the date that the page has shown, if another tab has played on.
pub fn go_on_to(edit tree: Oak, date: Date, shown: Date, is_helped: Bool) {
  spec days = days_between(old tree.date(), date)

  // It goes to just that date, if that's in the coming year and isn't the page's today.
  claim if date != shown and 0 <= days < 365 {
    tree.date() == date and identical(tree, played_on(old tree, days, is_helped))
  } else {
    identical(tree, old tree)
  }

  if date == shown or tree.date().next(date.day) != date { return }
  pass_days_until(edit tree, date.day, is_helped)
}

// The oak once the clock has passed this many days, one at a time.
spec fn played_on(tree: Oak, days: Int, is_helped: Bool) -> Oak {
  if days <= 0 { return tree }
  day_after(played_on(tree, days - 1, is_helped), is_helped)
}

// Only the claim calls this, since a spec function can't call one that edits.
fn day_after(take tree: Oak, is_helped: Bool) -> Oak {
  _ = pass_day(edit tree, is_helped)
  tree
}
