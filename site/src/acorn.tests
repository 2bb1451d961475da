fn widths_fitted(acorn: Acorn, day: Day) -> List<Width> {
  Width.all.filter(width => acorn.fits(width, day))
}

test "an acorn fits each width for twenty days, and then nothing" {
  acorn = Acorn { picked: 3 }
  expect widths_fitted(acorn, 2).is_empty()
  expect widths_fitted(acorn, each(3, 22)) == [:green]
  expect widths_fitted(acorn, each(23, 42)) == [:gold]
  expect widths_fitted(acorn, each(43, 62)) == [:russet]
  expect widths_fitted(acorn, each(63, 82)) == [:brown]
  expect widths_fitted(acorn, each(83, 364)).is_empty()
}

test "between pickings, the freshest acorn is the last one picked" {
  expect freshest(7).picked == 7
  expect freshest(19).picked == 15
  expect freshest(20).picked == 20
  expect freshest(79).picked == 75
}

expect crop_for(:brown, 4).map(acorn => acorn.picked) == [15, 10, 5, 0]
expect crop_for(:gold, 2).map(acorn => acorn.picked) == [55, 40]
expect crop_for(:green, 1).map(acorn => acorn.picked) == [75]
expect crop_for(:russet, 0).is_empty()
