// What the almanac says about the oak today.
import ./calendar { Day, first_ripe_day, is_harvest, is_ripe, sprouting_day }
import ./oak { Oak }

pub table Milestone | day: Day       | title: Str {
  ripening          | first_ripe_day | "the ripe days"
  spring            | sprouting_day  | "spring"
  harvest           | 0              | "the next harvest"
}

pub fn next_milestone(day: Day) -> Milestone {
  Milestone.all.first_where(milestone => milestone.day > day) else :harvest
}

// `looks_whole` is false until the bird has put the last acorn in its place.
pub fn news_of(tree: Oak, looks_whole: Bool) -> Text {
  if tree.holes.is_empty() {
    return "This oak is bare. Drill a picture, and let the weeks go by."
  }

  if looks_whole {
    return "The picture has come right. Every hole has its acorn."
  }

  if is_ripe(tree.day) {
    return "The ripe days are here, and there are holes to fill."
  }

  if is_harvest(tree.day) {
    return "The picture ripens in {(first_ripe_day - tree.day).with_noun("day", "days")}."
  }

  if not tree.acorns.is_empty() {
    return "The picture is thinning. {tree.acorns.size.with_noun("acorn holds", "acorns hold")} on."
  }

  news_of_ground(tree) else "The holes are waiting for the next harvest."
}

fn news_of_ground(tree: Oak) -> Text? {
  if tree.day < sprouting_day {
    fallen = tree.ground.fallen.size
    return if fallen > 0 {
      "{fallen.with_noun("fallen acorn is", "fallen acorns are")} waiting for spring."
    } else {
      none
    }
  }

  sprouts = tree.ground.saplings.count(sapling => sapling.age == 0)
  if sprouts > 0 {
    "{sprouts.with_noun("fallen acorn has", "fallen acorns have")} sprouted."
  } else {
    none
  }
}
