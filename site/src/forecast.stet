// What a harvest would bring to a picture, from 1 September through 15 November, if the bird did
// the pressing. Passing those days on a real oak is too slow to follow a stroke. But only the
// number of holes of each width matters, and not where they are, so this rehearses them on a plain
// list.
import ./acorn { Acorn, Tally, Width, missing_from }
import ./calendar { Day, first_ripe_day }
import ./harvest_rules { brings, count_color, with_housed }
import ./oak { Oak }

pub data Forecast { moves: Int = 0, drops: Int = 0, dry: Int = 0 }

pub fn forecast_for(holes: Tally) -> Forecast {
  var forecast = Forecast {}, in_tree = List<Acorn>()
  for day in 0..first_ripe_day + 1 { forecast.rehearse(day, edit in_tree, holes) }

  forecast
}

// What the harvest really brings to an oak, from 31 August. The page never calls this.
pub fn real_harvest(take tree: Oak) -> Forecast {
  require tree.day == 364
  spec holes = Tally((old tree).holes.values())
  claim if forecast_for(holes) returns forecast { result == forecast }

  var seen = Forecast {}
  for day in 0..76 {
    invariant tree.day == (if day == 0 { 364 } else { day - 1 })
      and identical(tree.holes, (old tree).holes)
    invariant if forecast_for.given(holes).reaches(day) {
      forecast_for.given(holes).after(day).forecast == seen
        and (day == 76 or forecast_for.given(holes).after(day).in_tree == tree.acorns.values())
    }

    moves = tree.pass_day_with_help()
    seen.moves += moves.count(move => move.from is :hole(_) and move.to is :hole(_))
    seen.drops += moves.count(move => move.to is :ground(_))
    seen.dry += moves.count(move => move.from == :basket and move.acorn.color(day) != :green)
  }

  seen
}

fn Forecast.rehearse(edit self, day: Day, edit in_tree: List<Acorn>, holes: Tally) {
  claim brings(
    day,
    holes,
    old in_tree,
    in_tree,
    @moves - old @moves,
    @drops - old @drops,
    @dry - old @dry,
  )

  loose = in_tree.filter(acorn => acorn.loosens_on(day))
  in_tree.retain(acorn => not acorn.loosens_on(day))
  moved = house(edit in_tree, loose, holes, day)
  @moves += moved
  @drops += loose.size - moved

  were_dry = in_tree.count(acorn => acorn.color(day) != :green)
  if day == first_ripe_day {
    // The bird fills every hole that's still empty.
    @dry += Int(holes.gold) + holes.russet + holes.brown - were_dry
  } else {
    missing = missing_from(in_tree, holes, day)
    _ = house(edit in_tree, missing, holes, day)
    @dry += Int(in_tree.count(acorn => acorn.color(day) != :green)) - were_dry
  }
}

// Adds each waiting acorn that finds an empty hole of its color, and returns how many did.
fn house(edit in_tree: List<Acorn>, waiting: [Acorn], holes: Tally, day: Day) -> Int {
  claim in_tree == with_housed(old in_tree, waiting, holes, day)
  claim result == in_tree.size - old in_tree.size

  size_before = in_tree.size
  var full = Width.all.map(width => in_tree.count(acorn => acorn.color(day) == width))
  for at, acorn in waiting {
    // The acorns so far have been housed as the spec says, and `full` has kept count of them.
    invariant in_tree == with_housed(old in_tree, waiting[..at], holes, day)
    invariant full.size == 4
      and every width: Width { full[Int(width)] == count_color(in_tree, width, day) }

    color = acorn.color(day)
    if full[Int(color)] >= holes.of(color) { continue }
    full[Int(color)] += 1
    in_tree.push(acorn)
  }

  in_tree.size - size_before
}

// The fewest extra holes that give every width at least as many as the next tighter one.
pub fn extra_holes(holes: Tally) -> Tally {
  claim tapers(holes, result)
  claim every other: Tally {
    if tapers(holes, other) {
      every width: Width { result.of(width) <= other.of(width) }
    }
  }

  russet = max(holes.russet, holes.brown)
  gold = max(holes.gold, russet)
  green = max(holes.green, gold)
  Tally {
    green: green - holes.green,
    gold: gold - holes.gold,
    russet: russet - holes.russet,
    brown: 0,
  }
}

spec fn tapers(holes: Tally, extra: Tally) -> Bool {
  holes.green + extra.green >= holes.gold + extra.gold
    and holes.gold + extra.gold >= holes.russet + extra.russet
    and holes.russet + extra.russet >= holes.brown + extra.brown
}
