// The arithmetic of one client's allowance, which is the generic cell rate algorithm.
//
// All that's known of a client is the moment when its allowance will be full again, and each unit
// that it spends pushes that moment later. Moments are counted in ticks, whose length is chosen for
// each limit, so that a rate such as 3 a second loses nothing to rounding.

// A time in microseconds, on any clock that doesn't go backward. The range is about 285 years, and
// holds every value of Clock.monotonic_micros().
pub type Micros = Int where 0 <= it <= max_micros

const max_micros = 1 << 53

// These two are about as large as they can be while every moment fits in 64 bits.
const max_ticks_per_micro = 1000
const max_recovery_micros = 1461 * 86_400 * 1_000_000  // four years

const max_recovery_ticks = max_recovery_micros * max_ticks_per_micro

// The tick that a request is made at.
pub type Now = Int where 0 <= it <= max_now

pub const max_now = max_micros * max_ticks_per_micro

// How many ticks an allowance needs to be full again.
pub type Debt = Int where 0 <= it <= max_recovery_ticks

// Each client regains `units` of allowance in every `per`, evenly, and can save up `burst` units.
pub data Limit { units: Int, per: Duration, burst: Int }

pub type BadLimit = not_positive | too_fast | too_slow

pub BadLimit is Shown {
  fn text(self) -> Text {
    match self {
      :not_positive => "a limit's units, period and burst must all be above zero"
      :too_fast => "the rate is over a billion units a second, so count in larger units"
      :too_slow => "a whole burst would take over four years to recover"
    }
  }
}

type TicksPerMicro = Int where 1 <= it <= max_ticks_per_micro

// A limit, in ticks.
pub type Pace {
  pub readonly ticks_per_micro: TicksPerMicro,
  pub readonly ticks_per_unit: Int,
  pub readonly burst: Int,
} where ticks_per_unit >= 1, burst >= 1, burst <= max_recovery_ticks / ticks_per_unit

// Returns the pace that's closest to the limit's rate without being faster.
pub fn Pace.new(limit: Limit) -> Pace fails BadLimit {
  claim if succeeds { result.is_within(limit) }

  units = i128(limit.units)
  period = i128(limit.per.micros())
  if units < 1 or period < 1 or limit.burst < 1 { fail :not_positive }
  if units > period * max_ticks_per_micro { fail :too_fast }

  (ticks_per_micro, ticks_per_unit) = closest_ticks(units, period)
  if ticks_per_unit > max_recovery_micros * ticks_per_micro / limit.burst { fail :too_slow }
  Pace { ticks_per_micro, ticks_per_unit: Int(ticks_per_unit), burst: limit.burst }
}

// Tries every length of tick, and returns how many of the best are in a microsecond and in a unit's
// share of the period. The share is rounded up, so that any error makes the rate slower.
fn closest_ticks(units: i128, period: i128) -> (TicksPerMicro, i128) {
  require 1 <= units <= Int.max_value(), 1 <= period <= 1 << 60
  claim period * result.0 <= units * result.1

  var best_per_micro: TicksPerMicro = 1, best_per_unit = (period + units - 1) / units
  for per_micro in 2..=max_ticks_per_micro {
    per_unit = (period * per_micro + units - 1) / units
    if per_unit * best_per_micro < best_per_unit * per_micro {
      best_per_micro = per_micro
      best_per_unit = per_unit
    }
  }

  (best_per_micro, best_per_unit)
}

// Returns the first tick at which a client's allowance covers a cost.
pub inline fn Pace.affordable_at(self, full_at: Int, cost: Int) -> Int {
  require full_at >= 0, 0 <= cost <= @burst

  full_at - (@burst - cost) * @ticks_per_unit
}

pub fn Pace.max_debt(self) -> Debt { @burst * @ticks_per_unit }

// Half a burst. Most requests cost less than that, and most clients owe less than the other half.
pub inline fn Pace.max_small_cost(self) -> Int { @burst >> 1 }

// Returns the time from now until a tick, rounded up so that waiting that long is enough.
pub inline fn Pace.time_until(self, tick: Int, now: Micros) -> Duration {
  require tick >= 0

  // Most limits have a tick of a microsecond, and this saves them a division.
  micros = if @ticks_per_micro == 1 { tick } else { tick.ceil_div(@ticks_per_micro) }
  (micros - now) * 1us
}

// Whether this pace has the limit's burst, and a rate that's no faster.
pub spec fn Pace.is_within(self, limit: Limit) -> Bool {
  @burst == limit.burst
    and limit.units >= 1
    and limit.per.micros() >= 1
    and limit.per.micros() * @ticks_per_micro <= limit.units * @ticks_per_unit
}
