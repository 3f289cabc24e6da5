fn rate(loss: Kilolitres, surface: Area, time: Duration) -> Text {
  mm_per_day(loss, surface, time).map(number => number.json()) else "none"
}

test "a rate is cut toward zero, however large it is" {
  expect rate(500, 10_000, 168h) == "7.14" and rate(-2, 1_000, 72h) == "-0.66"
  expect rate(-0.001, 10_000, 24h) == "0.00" and rate(1, 0, 24h) == "none"
  expect rate(100_000_000, 1, 1us) == "8640000000000000000000.00"
}
