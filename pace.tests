fn ticks_for(units: Int, per: Duration) -> (Int, Int) {
  pace = Pace.new(Limit { units, per, burst: 1 })
  (pace.ticks_per_micro, pace.ticks_per_unit)
}

test "a rate that doesn't divide its period is still exact" {
  expect ticks_for(10, 1s) == (1, 100_000)
  expect ticks_for(3, 1s) == (3, 1_000_000)
  expect ticks_for(7, 1m) == (7, 60_000_000)
  expect ticks_for(12_500_000, 1s) == (25, 2)
  expect ticks_for(1_000_000_000, 1s) == (1000, 1)
}

test "every rate of up to 1,000 units is exact, whatever its period" {
  for units in 1..=1000 {
    (per_micro, per_unit) = ticks_for(units, 1_000_003us)
    expect per_unit * units == per_micro * 1_000_003
  }
}

fn expect_close_from_below(units: Int, per: Duration) {
  (per_micro, per_unit) = ticks_for(units, per)
  asked = i128(units) * per_unit
  given = i128(per.micros()) * per_micro
  expect given <= asked and given * 1000 >= asked * 998
}

test "any other rate is slower than asked by at most 0.2%" (units: u32, micros: u32) {
  if units == 0 or Int(units) > Int(micros) * 1000 { return }
  expect_close_from_below(units, Int(micros) * 1us)
}

test "the rates that round worst are within 0.2% too" {
  for units in [500_999_999, 999_999_999, 333_999_999, 999_999, 1_000_001, 10 << 20] {
    expect_close_from_below(units, 1s)
  }
}

test "a limit with a part that isn't positive is refused" {
  bad = each(0, -1, Int.min_value())
  expect Pace.new(Limit { units: bad, per: 1s, burst: 1 }) fails :not_positive
  expect Pace.new(Limit { units: 1, per: bad * 1us, burst: 1 }) fails :not_positive
  expect Pace.new(Limit { units: 1, per: 1s, burst: bad }) fails :not_positive
}

test "a limit that 64 bits can't hold is refused" {
  huge = Int.max_value()
  expect Pace.new(Limit { units: 1_000_000_001, per: 1s, burst: 1 }) fails :too_fast
  expect Pace.new(Limit { units: huge, per: 1us, burst: huge }) fails :too_fast
  expect Pace.new(Limit { units: 1, per: 24h, burst: 1461 }).burst == 1461
  expect Pace.new(Limit { units: 1, per: 24h, burst: 1462 }) fails :too_slow
  expect Pace.new(Limit { units: 1, per: huge * 1us, burst: 1 }) fails :too_slow
  expect Pace.new(Limit { units: huge, per: huge * 1us, burst: huge }) fails :too_slow
}
