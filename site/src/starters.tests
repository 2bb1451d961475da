import json
import ./calendar { days_in_year }

test "a starter takes one green acorn for each hole, and is whole for just five days" {
  var oak = oak_with(each(owl, sunflower))
  var whole_days = List<Int>(), pressed = 0
  for day in 1..days_in_year {
    for move in oak.pass_day_with_help() {
      if move.to is :ground(_) { expect day >= 80 }
      if move.from == :basket {
        expect move.acorn.color(day) == :green
        pressed += 1
      }
    }

    if oak.is_whole() { whole_days.push(day) }
  }

  expect whole_days == [75, 76, 77, 78, 79]
  expect pressed == oak.holes.size
  expect oak.acorns.is_empty() and oak.ground.saplings.size == 4
}

test "on every day of two years, the owl comes back from a save as it was" {
  set_time_limit(120s)
  var oak = oak_with(owl)
  for _ in 0..2 * days_in_year {
    _ = oak.pass_day_with_help()
    expect json.try_decode<Oak>(json.encode(oak)) == oak
  }
}
