// An oak with these holes along its top row.
fn oak_with(widths: [Width]) -> Oak {
  var oak = Oak()
  for cell, width in widths { _ = oak.drill(cell, width) }

  oak
}

test "a hole keeps its width when it's drilled again" {
  var oak = oak_with([:brown])
  expect not oak.drill(0, :green)
  expect oak.holes.values() == [:brown]
}

test "a fresh acorn only goes into an empty hole of the widest kind" {
  var oak = oak_with([:green, :gold])
  expect oak.press(0)
  expect oak.refusal_to_press(0) == :taken
  expect oak.refusal_to_press(1) == :too_tight
  expect oak.refusal_to_press(2) == :no_hole
  expect oak.acorns_of(:green) == 1 and not oak.is_whole()
}

test "a saved oak is refused if an acorn doesn't fit its hole" {
  var oak = oak_with([:green])
  _ = oak.press(0)
  saved = json.encode(oak)
  expect json.try_decode<Oak>(saved) == oak
  expect json.try_decode<Oak>(saved.replace("green", "gold")) is none
}
