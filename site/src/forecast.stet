// What a harvest would bring to a picture, from 1 September through 15 November, if the bird did
// the pressing. Passing those days on a real oak is too slow to follow a stroke. But only the
// number of holes of each width matters, and not where they are, so this rehearses them on a plain
// list.
import ./acorn { Acorn, Tally, Width, missing_from }
import ./calendar { Day, first_ripe_day }

pub data Forecast { moves: Int = 0, drops: Int = 0, dry: Int = 0 }

pub fn forecast_for(holes: Tally) -> Forecast {
  var forecast = Forecast {}, in_tree = List<Acorn>()
  for day in 0..first_ripe_day + 1 { forecast.rehearse(day, edit in_tree, holes) }

  forecast
}

fn Forecast.rehearse(edit self, day: Day, edit in_tree: List<Acorn>, holes: Tally) {
  loose = in_tree.filter(acorn => acorn.loosens_on(day))
  in_tree.retain(acorn => not acorn.loosens_on(day))
  moved = given_holes(loose, in_tree, holes, day)
  in_tree.extend(moved)
  pressed = given_holes(missing_from(in_tree, holes, day), in_tree, holes, day)
  in_tree.extend(pressed)

  @moves += moved.size
  @drops += loose.size - moved.size
  @dry += pressed.count(acorn => acorn.color(day) != :green)
}

// Those of the waiting acorns that find an empty hole of their color, first come, first served.
fn given_holes(waiting: [Acorn], in_tree: [Acorn], holes: Tally, day: Day) -> List<Acorn> {
  var full = Width.all.map(width => in_tree.count(acorn => acorn.color(day) == width))
  var housed = List<Acorn>()
  for acorn in waiting {
    color = acorn.color(day)
    if full[Int(color)] >= holes.of(color) { continue }
    full[Int(color)] += 1
    housed.push(acorn)
  }

  housed
}

// The fewest extra holes that give every width at least as many as the next tighter one.
pub fn extra_holes(holes: Tally) -> Tally {
  claim tapers(holes, result)
  claim every other: Tally {
    if tapers(holes, other) {
      every width: Width { result.of(width) <= other.of(width) }
    }
  }

  russet = max(holes.russet, holes.brown)
  gold = max(holes.gold, russet)
  green = max(holes.green, gold)
  Tally {
    green: green - holes.green,
    gold: gold - holes.gold,
    russet: russet - holes.russet,
    brown: 0,
  }
}

spec fn tapers(holes: Tally, extra: Tally) -> Bool {
  holes.green + extra.green >= holes.gold + extra.gold
    and holes.gold + extra.gold >= holes.russet + extra.russet
    and holes.russet + extra.russet >= holes.brown + extra.brown
}
