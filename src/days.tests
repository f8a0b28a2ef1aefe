import ./helpers { date, day }

test "days go by date, and one that's to be appointed goes last" {
  days = ["0001-01-01", "2019-12-31", "2020-01-01", "9999-12-31", "by order"].map(day)
  (i, j) = (each(0..5), each(0..5))
  expect days[i].is_before(days[j]) == (i < j)
}

test "a day has come from its own date on, and never while it's to be appointed" {
  expect not day("2020-01-01").has_come_by(date("2019-12-31"))
  expect day("2020-01-01").has_come_by(date("2020-01-01"))
  expect not day("by order").has_come_by(date("9999-12-31"))
}
