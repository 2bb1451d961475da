import random
import ./oak { Oak, Picture }
import ./starters
import ./grid

// The slow way: a real oak lives out this year, and the next one's moves are counted.
fn next_harvest(picture: Picture) -> Forecast {
  var tree = Oak(picture), seen = Forecast {}
  while calendar.date_of(tree.day) != "31 August" { _ = tree.pass_day() }
  while calendar.date_of(tree.day) != "15 November" {
    for move in tree.pass_day_with_help() {
      if move.from is :hole(_) and move.to is :hole(_) { seen.moves += 1 }
      if move.to is :ground(_) { seen.drops += 1 }
      if move.from == :basket and move.acorn.color(tree.day) != :green { seen.dry += 1 }
    }
  }

  seen
}

// That many holes of each width, scattered over the trunk, until it's full.
fn scattered(counts: [Int], seed: Int) -> Picture {
  var widths = Width.all.flat_map(width => List.filled(counts[Int(width)], width))
  var cells = List.filled_by(grid.cell_count, cell => cell), rng = random.new(seed)
  rng.shuffle(edit widths)
  rng.shuffle(edit cells)
  var picture: Picture = Map()
  for i in 0..min(widths.size, cells.size) { picture[cells[i]] = widths[i] }

  picture
}

fn expect_exact(picture: Picture) {
  expect forecast_for(Tally(picture.values())) == next_harvest(picture)
}

test "the forecast is exact for every picture with up to five holes of each width" {
  for n in 0..6 * 6 * 6 * 6 {
    expect_exact(scattered([n % 6, n / 6 % 6, n / 36 % 6, n / 216], n))
  }
}

test "the forecast is exact for any picture" (counts: [u8; 4], seed: u16) {
  expect_exact(scattered(counts.map(count => Int(count)), seed))
}

test "the forecast is exact for a full trunk, whichever widths it lacks" {
  expect_exact(scattered([each(0, 472), each(0, 472), each(0, 472), each(0, 472)], 1))
}

test "the forecast is exact for the starters" {
  expect_exact(starters.oak_with(each(starters.owl, starters.sunflower)).holes)
}
