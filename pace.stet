// The arithmetic of one client's allowance, which is the generic cell rate algorithm.
//
// All that's known of a client is the moment when its allowance will be full again, and each unit
// that it spends pushes that moment later. Moments are counted in ticks, whose length is chosen for
// each limit, so that a rate such as 3 a second loses nothing to rounding.

part proofs/pace

// A time in microseconds, on any clock that doesn't go backward. The range is about 285 years, and
// holds every value of Clock.monotonic_micros().
pub type Micros = Int where 0 <= it <= max_micros

pub const max_micros = 1 << 53

// These two are about as large as they can be while every moment fits in 64 bits.
const max_ticks_per_micro = 1000
const max_recovery_micros = 1461 * 86_400 * 1_000_000  // four years

const max_recovery_ticks = max_recovery_micros * max_ticks_per_micro

// The tick that a call counts as being at. A caller's own times are Micros.
pub type Now = Int where 0 <= it <= max_now

pub const max_now = max_micros * max_ticks_per_micro

// How many ticks an allowance needs to be full again.
pub type Debt = Int where 0 <= it <= max_recovery_ticks

// Each client regains `units` of allowance in every `per`, evenly, and can save up `burst` units.
pub data Limit { units: Int, per: Duration, burst: Int }

pub type BadLimit = not_positive | too_fast | too_slow

pub BadLimit is Shown {
  fn text(self) -> Text {
    match self {
      :not_positive => "a limit's units, period and burst must all be above zero"
      :too_fast => "the rate is over a billion units a second, so count in larger units"
      :too_slow => "a whole burst would take over four years to recover"
    }
  }
}

type TicksPerMicro = Int where 1 <= it <= max_ticks_per_micro

// A limit, in ticks.
pub type Pace {
  pub readonly ticks_per_micro: TicksPerMicro,
  pub readonly ticks_per_unit: Int,
  pub readonly burst: Int,
} where ticks_per_unit >= 1, burst >= 1, burst <= max_recovery_ticks / ticks_per_unit

// Returns the pace that's closest to the limit's rate without being faster.
pub fn Pace.new(limit: Limit) -> Pace fails BadLimit {
  claim never panics
  claim if succeeds { result.is_within(limit) and result.is_close_to(limit) }
  claim (fails :not_positive) == not limit.is_positive()
  claim (fails :too_fast) == (limit.is_positive() and limit.is_too_fast())
  claim if fails :too_slow { limit.may_be_too_slow() }
  claim if succeeds { not limit.is_too_slow() }

  units = i128(limit.units)
  period = i128(limit.per.micros())
  if units < 1 or period < 1 or limit.burst < 1 { fail :not_positive }
  if units > period * max_ticks_per_micro { fail :too_fast }

  (ticks_per_micro, ticks_per_unit) = closest_ticks(units, period)
  proof closest_is_close(units, period, ticks_per_micro, ticks_per_unit)
  proof closest_is_exact(units, period, ticks_per_micro, ticks_per_unit)
  if ticks_per_unit > max_recovery_micros * ticks_per_micro / limit.burst {
    proof too_slow_in_micros(units, period, limit.burst, ticks_per_micro, ticks_per_unit)
    fail :too_slow
  }

  Pace { ticks_per_micro, ticks_per_unit: Int(ticks_per_unit), burst: limit.burst }
}

// Tries every length of tick, and returns how many of the best are in a microsecond and in a unit's
// share of the period. The share is rounded up, so that any error makes the rate slower.
fn closest_ticks(units: i128, period: i128) -> (TicksPerMicro, i128) {
  require 1 <= units <= Int.max_value(), 1 <= period <= 1 << 60
  claim period * result.0 <= units * result.1
  claim every other in 1..=max_ticks_per_micro {
    result.1 * other <= share(units, period, other) * result.0
  }

  var best_per_micro: TicksPerMicro = 1, best_per_unit = (period + units - 1) / units
  for per_micro in 2..=max_ticks_per_micro {
    invariant every other in 1..per_micro {
      best_per_unit * other <= share(units, period, other) * best_per_micro
    }

    per_unit = (period * per_micro + units - 1) / units
    if per_unit * best_per_micro < best_per_unit * per_micro {
      prove every other in 1..per_micro {
        per_unit * other <= share(units, period, other) * per_micro
      }

      best_per_micro = per_micro
      best_per_unit = per_unit
    }
  }

  (best_per_micro, best_per_unit)
}

// Returns the first tick at which a client's allowance covers a cost.
pub inline fn Pace.affordable_at(self, full_at: Int, cost: Int) -> Int {
  require full_at >= 0, 0 <= cost <= @burst

  full_at - (@burst - cost) * @ticks_per_unit
}

// Returns the whole units that are left to a client with this debt.
pub inline fn Pace.units_left(self, debt: Debt) -> Int { (@max_debt() - debt) / @ticks_per_unit }

pub fn Pace.max_debt(self) -> Debt { @burst * @ticks_per_unit }

// Half a burst. Most requests cost less than that, and most clients owe less than the other half.
pub inline fn Pace.max_small_cost(self) -> Int { @burst >> 1 }

// The most that a client can owe and still afford any small cost.
pub fn Pace.max_light_debt(self) -> Debt { (@burst - @max_small_cost()) * @ticks_per_unit }

// Returns the time from now until a tick, rounded up so that waiting that long is enough.
pub inline fn Pace.time_until(self, tick: Int, now: Micros) -> Duration {
  require tick >= 0
  claim if tick <= max_micros * @ticks_per_micro + @max_debt() {
    (now + result.micros() - 1) * @ticks_per_micro
      < tick
      <= (now + result.micros()) * @ticks_per_micro
  }

  // Most limits have a tick of a microsecond, and this saves them a division.
  micros = if @ticks_per_micro == 1 { tick } else { tick.ceil_div(@ticks_per_micro) }
  (micros - now) * 1us
}

// The claims above are written in terms of these definitions, which are never compiled. They spell
// out README.md's numbers, so that a change to a constant can't change them too.

// Whether this pace has the limit's burst, and a rate that's no faster.
pub spec fn Pace.is_within(self, limit: Limit) -> Bool {
  @burst == limit.burst
    and limit.units >= 1
    and limit.per.micros() >= 1
    and limit.per.micros() * @ticks_per_micro <= limit.units * @ticks_per_unit
}

// Whether this pace is at most 0.2% slower than the limit, and no slower if that can be helped.
pub spec fn Pace.is_close_to(self, limit: Limit) -> Bool {
  asked = limit.units * @ticks_per_unit
  given = limit.per.micros() * @ticks_per_micro
  1000 * given >= 998 * asked and (given == asked or not limit.is_round())
}

// Whether the two differ at most in their bursts.
pub spec fn Pace.is_same_rate(self, other: Pace) -> Bool {
  @ticks_per_micro == other.ticks_per_micro and @ticks_per_unit == other.ticks_per_unit
}

// Whether a debt is worth the units that one at another pace was, with under a tick added. If those
// are over this pace's burst, it has to be just the burst.
pub spec fn Pace.is_same_units(self, debt: Int, other: Pace, other_debt: Int) -> Bool {
  if other_debt > @burst * other.ticks_per_unit { return debt == @burst * @ticks_per_unit }
  (debt - 1) * other.ticks_per_unit < other_debt * @ticks_per_unit <= debt * other.ticks_per_unit
}

pub spec fn Limit.is_positive(self) -> Bool { @units > 0 and @per > 0s and @burst > 0 }

// Whether the units are at most 1,000, or reduce to that as a fraction of the microseconds.
spec fn Limit.is_round(self) -> Bool {
  @units > 0 and (@units <= 1000 or any n in 1..=1000 { @per.micros() * n % @units == 0 })
}

// Over a billion units a second.
pub spec fn Limit.is_too_fast(self) -> Bool { @units * 1_000_000 > 1_000_000_000 * @per.micros() }

// A whole burst takes over four years to recover.
pub spec fn Limit.is_too_slow(self) -> Bool {
  @burst * @per.micros() > @units * (1461 * 24h).micros()
}

// It's too slow, or could be once its rate has been rounded.
pub spec fn Limit.may_be_too_slow(self) -> Bool {
  @is_too_slow()
    or (not @is_round() and 1000 * @burst * @per.micros() > 998 * @units * (1461 * 24h).micros())
}
