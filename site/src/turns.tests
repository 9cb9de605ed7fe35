import ./helpers { days, march }

test "the days to try are the week from the start, and from each later turn" {
  expect days_to_try(march(3), [days(20, 22), days(1, 1)])
    == march(3).through(march(9)) + march(20).through(march(29))
}

test "a span may last until the end of time" {
  end = Date { year: 9999, month: 12, day: 31 }
  expect days_to_try(march(1), [Span { first: end, last: end }])
    == march(1).through(march(7)) + [end]
}
