// How much of a request's cost can be given back.
//
// A timestamp doesn't say which requests a debt is from. Once the rate has regained a request's
// units, the client may have spent them again, and giving them back too would let it exceed its
// burst. So all that's been regained since a request is counted against that request.

import ./pace { Micros, Pace }

// Some `units` of a request that was charged `cost` at the time `requested_at`.
pub data Refund { cost: Int, requested_at: Micros, units: Int } where cost >= 0, units >= 0

// Returns how many ticks come off a debt that would end at the tick `full_at`.
pub inline fn Refund.ticks(self, rate: Pace, full_at: Int, clock: Micros) -> Int {
  require full_at >= clock * rate.ticks_per_micro

  regained = max(clock - @requested_at, 0) * rate.ticks_per_micro
  unregained = i128(@cost) * rate.ticks_per_unit - regained
  most = min(i128(@units) * rate.ticks_per_unit, unregained)
  Int(max(min(most, full_at - clock * rate.ticks_per_micro), 0))
}
