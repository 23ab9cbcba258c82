import ./pace { Limit }
import ./tests/helpers { per_second }

fn between(from: Limit, to: Limit, clock: Micros = 0) -> Handover {
  Handover { from: Pace.new(from), to: Pace.new(to), clock }
}

test "a debt of the same units is counted from the same time, in the new ticks" {
  // Two units are owed at 5 seconds, and the new ticks are a third of a microsecond.
  handover = between(per_second(1, 10), per_second(3, 10), 5_000_000)
  expect handover.carry(7_000_000) == 17_000_000
}

test "a fraction of a tick is rounded up, so the smallest debt isn't forgotten" {
  handover = between(per_second(1, 10), per_second(1000, 10))
  expect [1, 1000, 1001].map(full_at => handover.carry(full_at)) == [1, 1, 2]
}

test "a debt that's over the new burst becomes just that burst" {
  handover = between(per_second(1, 10), per_second(1, 4))
  expect handover.carry(3_999_999) == 3_999_999
  expect handover.carry(each(4_000_000, 4_000_001, 10_000_000)) == 4_000_000
}

test "the largest debts are carried between the fastest rate and the slowest" {
  fastest = per_second(1_000_000_000, 1461 * 86_400 * 1_000_000_000)
  slowest = Limit { units: 1, per: 1461 * 24h, burst: 1 }
  slower = between(fastest, slowest, 1 << 53)
  expect slower.carry(slower.old_now() + fastest.burst) == (1 << 53) + (1461 * 24h).micros()

  faster = between(slowest, fastest, 1 << 53)
  expect faster.carry(faster.old_now() + (1461 * 24h).micros()) == faster.new_now() + 1
}

test "nothing is rounded if the rate is the same, however it's written" (
  units: u32,
  micros: u32,
  factor: u8,
  debt: u32,
) {
  from = Limit { units: Int(units) + 1, per: (Int(micros) + 5_000_000) * 1us, burst: 1000 }
  to = Limit {
    units: from.units * (Int(factor) + 1),
    per: from.per * (Int(factor) + 1),
    burst: 2000,
  }

  handover = between(from, to)
  full_at = 1 + Int(debt) % handover.from.max_debt()
  expect handover.carry(full_at) == full_at
  expect handover.to.ticks_per_micro == handover.from.ticks_per_micro
}
