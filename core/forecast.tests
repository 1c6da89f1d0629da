fn after(traces: [(Size, Size)]) -> Forecast {
  var forecast = Forecast.new()
  for (words, survivors) in traces { forecast.record(words, survivors, 0) }
  forecast
}

test "a type that was never traced is taken for garbage, so that it gets measured" {
  expect Forecast.new().expected_survivors(500, 500, 1000) == 0
}

test "a steady turnover is expected to leave as much alive as before" {
  expect after([(1000, 100), (1100, 100)]).expected_survivors(5000, 0, 100) == 100
}

test "growth is expected to go on, until it doubles the survivors" {
  forecast = after([(1000, 1000), (1400, 1100)])
  expect forecast.expected_survivors(1900, 0, 1100) == 1300
  expect forecast.expected_survivors(90_000, 0, 1100) == 2200
}

test "a trace that had no new objects doesn't change the expected growth" {
  expect after([(1000, 500), (500, 400)]).expected_survivors(600, 0, 400) == 500
}

test "trust in a trace fades as the heap allocates" {
  forecast = after([(100, 100)])
  expect [0, 16_000, 32_000, 1 << 56].map(now => forecast.expected_survivors(100, now, 1000))
    == [100, 50, 0, 0]
}
