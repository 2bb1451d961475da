import ./calendar { date_of }

fn date_under(x: F64, y: F64) -> Text? {
  tile_under(Point(x, y)).map(tile => date_of(first_day_of(tile)))
}

expect date_under(0.1, -75) == "1 September" and date_under(-0.1, -75) == "27 August"
expect date_under(75, 0) == "30 November" and date_under(0, 75) == "28 February"

test "the middle and the corners have no tile" {
  (x, y) = each((0.0, 0.0), (45.0, -45.0), (0.0, 64.0), (-72.0, 72.0), (101.0, 0.0))
  expect date_under(x, y) is none
}

test "a tile reaches across the ring and the letters, and halfway to its neighbors" {
  for day in 0..days_in_year {
    for radius in [66.0, 75.0, 84.0, 92.0, 99.0] {
      if radius > 85.0 and 72 <= day <= 82 { continue }  // The star is there.
      for part in [0.01, 0.99] {
        expect tile_under(point_at(F64(day) + part, radius)).map(first_day_of) == day - day % 5
      }
    }
  }
}

test "every point of the star is 15 November, though two reach over other tiles" {
  (x, y) = each((89.9, -21.7), (97.0, -23.4), (82.8, -20.0), (88.2, -28.8), (91.6, -14.6))
  expect date_under(x, y) == "15 November"
}

expect date_under(87.5, -30.5) == "10 November" and date_under(92, -13) == "20 November"
