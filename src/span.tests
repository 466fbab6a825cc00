test "a span has its start, and not its end" {
  span = Span { start: 10, end: 20 }
  expect [9, 10, 19, 20].map(moment => span.has(moment)) == [false, true, true, false]
}

test "an interval counts for just the part of it that's in the span" {
  span = Span { start: 10, end: 20 }
  interval = Interval { micros: 4, milliwatts: 100 }
  expect [0, 6, 7, 10, 16, 17, 20, 30].map(begins => span.energy_of(begins, interval))
    == [0, 0, 100, 400, 400, 300, 0, 0]
  expect span.energy_of(5, Interval { micros: 50, milliwatts: 100 }) == 1000
}

test "a span with no end goes on past the latest time that can be written" {
  span = Span { start: 1 }
  expect span.has(session.max_micros + 1)
  expect span.energy_of(0, Interval { micros: session.max_micros + 2, milliwatts: 1_000_000 })
    == 1_000_000_000_000_001_000_000
}
