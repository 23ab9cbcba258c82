import ./pace { Limit }
import ./timeline { Timeline }

// A tick is a microsecond, and a unit takes ten.
fn tenths() -> Pace { Pace.new(Limit { units: 1, per: 10us, burst: 10 }) }

fn no_past() -> PastLimit { PastLimit.before(tenths()) }

test "what comes back is the units, up to the part of the cost that hasn't been regained" {
  refund = Refund { cost: 8, requested_at: 100, units: 5 }
  for (clock, ticks) in [(100, 50), (130, 50), (131, 49), (179, 1), (180, 0), (500, 0)] {
    expect refund.ticks(tenths(), no_past(), clock + 100, clock) == ticks
  }
}

test "no more comes back than the cost, or than is owed" {
  refund = Refund { cost: 2, requested_at: each(100, 101, 1 << 53), units: Int.max_value() }
  expect refund.ticks(tenths(), no_past(), 200, 100) == 20
  expect refund.ticks(tenths(), no_past(), 107, 100) == 7
  expect refund.ticks(tenths(), no_past(), 100, 100) == 0
}

test "the largest numbers don't overflow" {
  slowest = Pace.new(Limit { units: 1, per: 1461 * 24h, burst: 1 })
  refund = Refund { cost: Int.max_value(), requested_at: 0, units: Int.max_value() }
  expect refund.ticks(slowest, no_past(), 6, 1) == 5
  expect refund.ticks(slowest, no_past(), (1 << 53) + 5, 1 << 53) == 5
  expect Refund { ..refund, cost: 1 }.ticks(slowest, no_past(), (1 << 53) + 5, 1 << 53) == 0

  fastest = Pace.new(Limit { units: 1000, per: 1us, burst: 1461 * 86_400 * 1_000_000_000 })
  var changed = Timeline.new(fastest)
  changed.record_change(fastest, slowest, true, 1 << 53)
  past = changed.past
  expect refund.ticks(slowest, past, (1 << 53) + 5, 1 << 53) == 5
  expect Refund { ..refund, cost: 1 }.ticks(slowest, past, (1 << 53) + 5, 1 << 53) == 0
}
