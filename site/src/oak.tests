import ./helpers { oak_on }

test "a hole keeps its width when it's drilled again" {
  var oak = oak_on(0, [:brown])
  expect not oak.drill(0, :green)
  expect oak.holes.values() == [:brown]
}

test "a fresh acorn only goes into an empty hole of the widest kind" {
  var oak = oak_on(0, [:green, :gold])
  expect oak.press(0)
  expect oak.refusal_to_press(0) == :taken
  expect oak.refusal_to_press(1) == :too_tight
  expect oak.refusal_to_press(2) == :no_hole
  expect oak.acorns.values().map(acorn => acorn.color(oak.day)) == [:green] and not oak.is_whole()
}

test "a saved oak is refused if an acorn doesn't fit its hole" {
  var oak = oak_on(0, [:green])
  _ = oak.press(0)
  saved = json.encode(oak)
  expect json.try_decode<Oak>(saved) == oak
  expect json.try_decode<Oak>(saved.replace("green", "gold")) is none
}

// Lets the days pass until it's this one, and returns where that day's moves began and ended.
fn moves_on(edit oak: Oak, day: Day) -> List<(Place, Place)> {
  loop {
    moves = oak.pass_day()
    if oak.day == day { return moves.map(move => (move.from, move.to)) }
  }
}

test "an acorn goes through ever tighter holes, and then drops" {
  var oak = oak_on(0, [:green, :gold, :russet, :brown])
  _ = oak.press(0)
  expect moves_on(edit oak, 20) == [(:hole(0), :hole(1))]
  expect moves_on(edit oak, 40) == [(:hole(1), :hole(2))]
  expect moves_on(edit oak, 60) == [(:hole(2), :hole(3))]
  expect moves_on(edit oak, 80) == [(:hole(3), :ground(Spot { below: 3, order: 0 }))]
  expect oak.refusal_to_press(0) == :out_of_season
}

test "when two acorns need the only tighter hole, one drops" {
  var oak = oak_on(0, [:green, :green, :gold, :russet])
  expect oak.press(0) and oak.press(1)
  expect moves_on(edit oak, 20)
    == [(:hole(0), :hole(2)), (:hole(1), :ground(Spot { below: 1, order: 0 }))]
}

test "an acorn takes the nearest hole, unless an older one has just freed another" {
  var oak = oak_on(0, [:russet, :green, :gold, :brown, :gold, :green])
  _ = oak.press(5)
  expect moves_on(edit oak, 20) == [(:hole(5), :hole(4))]
  _ = oak.press(1)
  expect moves_on(edit oak, 40) == [(:hole(4), :hole(0)), (:hole(1), :hole(4))]
}

test "with no wide holes, acorns dry in the basket until they fit" {
  var oak = oak_on(0, [:brown, :brown]), pressed_on = List<Int>()
  for day in 1..100 {
    if oak.pass_day_with_help().any(move => move.from == :basket) { pressed_on.push(day) }
  }

  expect pressed_on == [60, 75]
}

type Step = drill(Cell, Width) | press_all | wait(days: u8, is_helped: Bool)

// Makes the moves one at a time on a plain map of the acorns.
fn replay(take acorns: Map<Cell, Acorn>, moves: [Move], holes: Picture) -> Map<Cell, Acorn> {
  for move in moves {
    if move.from is :hole(from) { expect acorns.swap_remove(from) == move.acorn }
  }

  for move in moves {
    :hole(to) = move.to else continue
    expect not acorns.has(to)
    if move.from is :hole(from) {
      expect (holes.get(to)?.girth else 99) < (holes.get(from)?.girth else 0)
    }

    acorns[to] = move.acorn
  }

  acorns
}

test "the day's moves tell all that happened, and each is to a tighter hole" (steps: List<Step>) {
  var oak = oak_on(0, [:green, :green, :gold])
  for step in steps {
    match step {
      :drill(cell, width) => _ = oak.drill(cell, width)
      :press_all => for cell in oak.holes.keys() { _ = oak.press(cell) }
      :wait(days, is_helped) => for _ in 0..days / 4 {
        before = copy oak.acorns
        moves = if is_helped { oak.pass_day_with_help() } else { oak.pass_day() }
        expect replay(before, moves, oak.holes) == oak.acorns
      }
    }
  }
}

test "four acorns that are pressed in by hand at the right times make a whole picture" {
  var oak = oak_on(0, [:green, :gold, :russet, :brown])
  for day in [5, 25, 45, 65] {
    _ = moves_on(edit oak, day)
    expect not oak.is_whole() and oak.press(0)
  }

  _ = moves_on(edit oak, 75)
  expect oak.is_whole()
}

// The days on which this oak is whole, from tomorrow until spring, if the bird does the pressing.
fn whole_days(take oak: Oak) -> List<Int> {
  var days = List<Int>()
  while oak.day < 200 {
    _ = oak.pass_day_with_help()
    if oak.is_whole() { days.push(oak.day) }
  }

  days
}

test "a picture that's drilled on the eve of the ripe days thins when they're over" {
  var oak = Oak()
  _ = moves_on(edit oak, 74)
  for cell in 0..40 { _ = oak.drill(cell, Width.all[cell % 4]) }

  expect whole_days(oak) == [75, 76, 77, 78, 79]
}

// An acorn fits for twenty days, so it takes two of one color to make fewer.
test "whenever it's drilled, a picture with two holes alike is whole on just the ripe days" (
  others: Picture,
  width: Width,
) {
  drilled_on = each(0, 19, 45, 60, 73, 74, 75, 78, 79)
  var oak = Oak()
  while oak.day < drilled_on { _ = oak.pass_day() }
  for cell in 0..2 { _ = oak.drill(cell, width) }
  for cell, other in others { _ = oak.drill(cell, other) }

  expect whole_days(oak) == [75, 76, 77, 78, 79].filter(day => day > drilled_on)
}

test "a mark replaces another, a hole takes none, and a drill removes the one on its tile" {
  var oak = oak_on(0, [:brown])
  oak.redraw(oak.marks_with([0, 1, 2, 3, 4], :green), "first")
  oak.redraw(oak.marks_with([2], :gold), "second")
  oak.redraw(oak.marks_with([0, 3], none), "third")
  expect oak.drill(4, :russet)
  expect oak.sketch.marks.map((cell, width) => (cell, width)) == [(1, :green), (2, :gold)]
  expect oak.holes.values() == [:brown, :russet] and oak.sketch.id == "first"
}

test "a sketch outlasts a year and a save" {
  var oak = oak_on(0, [:green])
  oak.redraw(oak.marks_with([1, 2], :gold), "id")
  sketch = copy oak.sketch
  for _ in 0..400 { _ = oak.pass_day_with_help() }

  expect oak.sketch == sketch and json.try_decode<Oak>(json.encode(oak)) == oak
}

test "an oak that was saved before there was chalk still opens" {
  oak = json.decode<Oak>(
    `{"year":2,"day":3,"holes":[[7,"green"]],"acorns":[[7,{"picked":1}]],`
      + `"ground":{"fallen":[],"saplings":[]}}`
  )

  expect oak.holes.keys() == [7] and oak.is_whole() and oak.sketch.marks.is_empty()
}
