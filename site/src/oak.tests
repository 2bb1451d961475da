// An oak with these holes along its top row.
fn oak_with(widths: [Width]) -> Oak {
  var oak = Oak()
  for cell, width in widths { _ = oak.drill(cell, width) }

  oak
}

test "a hole keeps its width when it's drilled again" {
  var oak = oak_with([:brown])
  expect not oak.drill(0, :green)
  expect oak.holes.values() == [:brown]
}

test "a fresh acorn only goes into an empty hole of the widest kind" {
  var oak = oak_with([:green, :gold])
  expect oak.press(0)
  expect oak.refusal_to_press(0) == :taken
  expect oak.refusal_to_press(1) == :too_tight
  expect oak.refusal_to_press(2) == :no_hole
  expect oak.acorns_of(:green) == 1 and not oak.is_whole()
}

test "a saved oak is refused if an acorn doesn't fit its hole" {
  var oak = oak_with([:green])
  _ = oak.press(0)
  saved = json.encode(oak)
  expect json.try_decode<Oak>(saved) == oak
  expect json.try_decode<Oak>(saved.replace("green", "gold")) is none
}

// Lets the days pass until it's this one, and returns where that day's moves began and ended.
fn moves_on(edit oak: Oak, day: Day) -> List<(Place, Place)> {
  loop {
    moves = oak.pass_day()
    if oak.day == day { return moves.map(move => (move.from, move.to)) }
  }
}

test "an acorn goes through ever tighter holes, and then drops" {
  var oak = oak_with([:green, :gold, :russet, :brown])
  _ = oak.press(0)
  expect moves_on(edit oak, 20) == [(:hole(0), :hole(1))]
  expect moves_on(edit oak, 40) == [(:hole(1), :hole(2))]
  expect moves_on(edit oak, 60) == [(:hole(2), :hole(3))]
  expect moves_on(edit oak, 80) == [(:hole(3), :ground(Spot { below: 3, order: 0 }))]
  expect oak.refusal_to_press(0) == :out_of_season
}

test "when two acorns need the only tighter hole, one drops" {
  var oak = oak_with([:green, :green, :gold, :russet])
  expect oak.press(0) and oak.press(1)
  expect moves_on(edit oak, 20)
    == [(:hole(0), :hole(2)), (:hole(1), :ground(Spot { below: 1, order: 0 }))]
}

test "an acorn takes the nearest hole, unless an older one has just freed another" {
  var oak = oak_with([:russet, :green, :gold, :brown, :gold, :green])
  _ = oak.press(5)
  expect moves_on(edit oak, 20) == [(:hole(5), :hole(4))]
  _ = oak.press(1)
  expect moves_on(edit oak, 40) == [(:hole(4), :hole(0)), (:hole(1), :hole(4))]
}
