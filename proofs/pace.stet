// Why the best length of tick is good enough.
part of pace

// How many ticks a unit takes, rounded up, if there are `per_micro` of them in a microsecond.
spec fn share(units: Int, period: Int, per_micro: Int) -> Int {
  require units >= 1, period >= 1, per_micro >= 1
  claim (result - 1) * units < period * per_micro <= result * units

  (period * per_micro + units - 1) / units
}

spec fn is_closest(units: Int, period: Int, per_micro: Int, per_unit: Int) -> Bool {
  units >= 1 and period >= 1 and per_micro >= 1 and every other in 1..=max_ticks_per_micro {
    per_unit * other <= share(units, period, other) * per_micro
  }
}

// Take the most whole ticks that a unit could last, and the most ticks in a microsecond that go
// with that. There are at least 500 of those, so rounding them down loses at most one part in 501.
proof fn closest_is_close(units: Int, period: Int, per_micro: Int, per_unit: Int) {
  require is_closest(units, period, per_micro, per_unit), units <= period * max_ticks_per_micro
  claim 1000 * (period * per_micro) >= 998 * (units * per_unit)

  whole = period * max_ticks_per_micro / units
  other = whole * units / period
  prove 500 <= other <= 1000  // So it's one of the lengths that were tried.
  prove share(units, period, other) <= whole
}

proof fn closest_is_exact(units: Int, period: Int, per_micro: Int, per_unit: Int) {
  require is_closest(units, period, per_micro, per_unit)
  claim if units <= 1000 or any n in 1..=1000 { period * n % units == 0 } {
    units * per_unit <= period * per_micro
  }

  prove every n in 1..=1000 {
    if period * n % units == 0 { units * per_unit <= period * per_micro }
  }

  if units <= 1000 { prove period * units % units == 0 }
}

// A burst that takes too many ticks takes too many microseconds, give or take the rounding.
proof fn too_slow_in_micros(units: Int, period: Int, burst: Int, per_micro: Int, per_unit: Int) {
  require units >= 1, period >= 1, burst >= 1, per_micro >= 1
  require per_unit * burst > max_recovery_micros * per_micro
  claim if units * per_unit <= period * per_micro { burst * period > units * max_recovery_micros }
  claim if 998 * (units * per_unit) <= 1000 * (period * per_micro) {
    1000 * burst * period > 998 * units * max_recovery_micros
  }

  prove units * per_unit * burst > units * max_recovery_micros * per_micro
}

// The units that a client can afford at a new pace are ones that it could before, or that a larger
// burst has added.
pub proof fn units_rise_with_burst(
  from: Pace,
  old_debt: Int,
  to: Pace,
  debt: Int,
  units: Int,
  old_units: Int,
) {
  require 0 <= old_debt <= from.burst * from.ticks_per_unit, to.is_same_units(debt, from, old_debt)
  require units >= 0, debt + units * to.ticks_per_unit <= to.burst * to.ticks_per_unit
  require old_units >= 0,
    old_debt + (old_units + 1) * from.ticks_per_unit > from.burst * from.ticks_per_unit

  claim units - old_units <= max(to.burst - from.burst, 0)
  claim debt >= 0 and (debt > 0) == (old_debt > 0)

  if old_debt <= to.burst * from.ticks_per_unit {
    prove debt * from.ticks_per_unit <= (to.burst - units) * to.ticks_per_unit * from.ticks_per_unit
  }
}
