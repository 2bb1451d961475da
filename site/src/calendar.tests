expect date_of(0) == "1 September"
expect date_of(first_ripe_day) == "15 November"
expect date_of(last_ripe_day) == "19 November"
expect date_of(sprouting_day) == "21 March"
expect date_of(364) == "31 August"

test "a day that has passed comes next year, and any other this year" {
  (day, year) = each((0, 4), (43, 4), (44, 3), (45, 3), (364, 3))
  expect Date { year: 3, day: 44 }.next(day) == Date { year, day }
}

test "each month has its usual length" {
  var lengths = Map<Month, Int>()
  for day in 0..days_in_year { lengths.get_or_insert(month_of(day), 0) += 1 }

  expect lengths.values() == [30, 31, 30, 31, 31, 28, 31, 30, 31, 30, 31, 31]
}
