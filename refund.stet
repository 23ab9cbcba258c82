// How much of a request's cost can be given back.
//
// A timestamp doesn't say which requests a debt is from. Once the rate has regained a request's
// units, the client may have spent them again, and giving them back too would let it exceed its
// burst. So all that's been regained since a request is counted against that request, and so is all
// that a lower burst may have forgiven.

part proofs/refund

import ./pace { Micros, Pace }
import ./timeline { Cutoffs, no_cutoffs }

// Some `units` of a request that was charged `cost` at the time `requested_at`.
pub data Refund { cost: Int, requested_at: Micros, units: Int } where cost >= 0, units >= 0

// The limit that a table had until `ended_at`, which is the time of its last change that counted.
// timeline.stet says which changes count, and which requests came before them.
pub data PastLimit {
  pace: Pace,
  ended_at: Micros,
  // The burst that followed it, which the table may no longer have.
  next_burst: Int,
  cutoffs: Cutoffs,
} where cutoffs.last <= ended_at, next_burst >= 1

// No request was made before a table's first limit.
pub fn PastLimit.before(rate: Pace) -> PastLimit {
  claim result.cutoffs.previous == -1 and result.cutoffs.last < 0

  PastLimit { pace: rate, ended_at: 0, next_burst: rate.burst, cutoffs: no_cutoffs }
}

// Returns how many ticks come off a debt that would end at the tick `full_at`.
pub inline fn Refund.ticks(self, rate: Pace, past: PastLimit, full_at: Int, clock: Micros) -> Int {
  require full_at >= clock * rate.ticks_per_micro
  spec tick = clock * rate.ticks_per_micro

  claim never panics
  claim 0 <= result <= full_at - tick
  claim if past.ended_at <= clock { result <= min(@units, @cost) * rate.ticks_per_unit }
  claim if past.ended_at <= clock { result == @worth(rate, past, full_at, tick) }

  // Two rare kinds of request need 128 bits. One from before a change that counted was regained at
  // two rates. A cost over the burst has no bound, yet it may be real, since the burst may have
  // been lowered by a change that didn't count.
  if past.cutoffs.is_before_last(@requested_at) or @cost > rate.burst {
    return @wide_ticks(rate, past, full_at, clock)
  }

  // The cost is within the burst, so these fit in 64 bits.
  regained = max(clock - @requested_at, 0) * rate.ticks_per_micro
  most = min(min(@units, @cost) * rate.ticks_per_unit, @cost * rate.ticks_per_unit - regained)
  if most <= 0 { return 0 }
  min(most, full_at - clock * rate.ticks_per_micro)
}

// The same in 128 bits, which is slower but works for any request.
fn Refund.wide_ticks(self, rate: Pace, past: PastLimit, full_at: Int, clock: Micros) -> Int {
  require full_at >= clock * rate.ticks_per_micro

  var start = i128(@requested_at) * rate.ticks_per_micro, forgiven = i128(0)
  if past.cutoffs.is_before_last(@requested_at) {
    if past.cutoffs.is_before_previous(@requested_at) { return 0 }
    start = past.start_of(@requested_at, rate)
    forgiven = past.most_forgiven(rate, full_at)
  }

  tick = clock * rate.ticks_per_micro
  unregained = start + i128(@cost) * rate.ticks_per_unit - tick
  most = min(i128(min(@units, @cost)) * rate.ticks_per_unit, unregained) - forgiven
  Int(max(min(most, full_at - tick), 0))
}

// Returns the tick from which the new rate would have regained, by the change, what this limit did
// from a request's time. It's rounded against the client.
fn PastLimit.start_of(self, requested_at: Micros, rate: Pace) -> i128 {
  require requested_at <= @cutoffs.last
  claim result == @ended_at * rate.ticks_per_micro - @regained_since(requested_at, rate)

  worth = i128((@ended_at - requested_at) * @pace.ticks_per_micro) * rate.ticks_per_unit
  @ended_at * rate.ticks_per_micro - (worth + @pace.ticks_per_unit - 1) / @pace.ticks_per_unit
}

// Returns the most that the change can have forgiven a client, in the new ticks. One who was
// forgiven anything was left owing the whole of the new burst.
fn PastLimit.most_forgiven(self, rate: Pace, full_at: Int) -> i128 {
  per_unit = i128(rate.ticks_per_unit)
  if full_at < @ended_at * rate.ticks_per_micro + @next_burst * per_unit { return 0 }
  max(@pace.burst - @next_burst, 0) * per_unit
}

// These are for claims, and are never compiled.

// How many ticks come back at `tick`. The present burst has no part in it.
pub spec fn Refund.worth(self, rate: Pace, past: PastLimit, full_at: Int, tick: Int) -> Int {
  may_be_forgiven = @requested_at <= past.cutoffs.last and full_at >= past.new_burst_at(rate)
  unregained = past.regained_at(@cost, @requested_at, rate) - tick
  most = min(min(@units, @cost) * rate.ticks_per_unit, unregained)
  max(min(most - if may_be_forgiven { past.drop_in_burst(rate) } else { 0 }, full_at - tick), 0)
}

// The tick by which all of a request's cost has been regained. For one that's too old, it's 0.
pub spec fn PastLimit.regained_at(self, cost: Int, requested_at: Int, rate: Pace) -> Int {
  price = cost * rate.ticks_per_unit
  if requested_at > @cutoffs.last { return requested_at * rate.ticks_per_micro + price }
  if requested_at <= @cutoffs.previous { return 0 }
  @ended_at * rate.ticks_per_micro + price - @regained_since(requested_at, rate)
}

// What this limit regained from a time to its end, in the new ticks and rounded up.
pub spec fn PastLimit.regained_since(self, time: Int, rate: Pace) -> Int {
  opaque

  require time <= @ended_at

  spec exact = (@ended_at - time) * @pace.ticks_per_micro * rate.ticks_per_unit
  claim result >= 0 and (result - 1) * @pace.ticks_per_unit < exact <= result * @pace.ticks_per_unit

  ((@ended_at - time) * @pace.ticks_per_micro * rate.ticks_per_unit).ceil_div(@pace.ticks_per_unit)
}

// The tick at which a client who owed the whole of the new burst at the change would recover.
pub spec fn PastLimit.new_burst_at(self, rate: Pace) -> Int {
  @ended_at * rate.ticks_per_micro + @next_burst * rate.ticks_per_unit
}

pub spec fn PastLimit.drop_in_burst(self, rate: Pace) -> Int {
  max(@pace.burst - @next_burst, 0) * rate.ticks_per_unit
}
