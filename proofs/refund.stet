// Why no give-back takes off a debt what a later request put there. A client's debt always covers
// all that its open requests could still have back, which is called their reserve.
part of refund

// A request that proceeded, and hasn't been given back.
pub data Grant { cost: Int, at: Micros } where cost >= 0

// The ticks of a request's cost that haven't been regained by `tick`.
spec fn PastLimit.share(self, grant: Grant, rate: Pace, tick: Int) -> Int {
  opaque

  claim result >= 0

  max(@regained_at(grant.cost, grant.at, rate) - tick, 0)
}

// The shares of the requests from before the past limit ended, or of those from after it.
spec fn PastLimit.shares(self, open: [Grant], is_earlier: Bool, rate: Pace, tick: Int) -> Int {
  claim result >= 0

  open.sum(grant => {
    if (grant.at <= @cutoffs.last) == is_earlier { @share(grant, rate, tick) } else { 0 }
  })
}

// A lower burst may have forgiven part of the earlier shares, but then it left a whole burst owed.
pub spec fn PastLimit.reserve(self, open: [Grant], rate: Pace, tick: Int) -> Int {
  opaque

  claim result >= 0 and (open.size > 0 or result == 0)

  earlier = @shares(open, true, rate, tick)
  least_kept = max(earlier - @drop_in_burst(rate), max(@new_burst_at(rate) - tick, 0))
  min(earlier, least_kept) + @shares(open, false, rate, tick)
}

// What comes back is the same under any burst.
pub proof fn burst_is_ignored(
  asked: Refund,
  one: Pace,
  other: Pace,
  past: PastLimit,
  full_at: Int,
  tick: Int,
) {
  require one.is_same_rate(other)
  claim asked.worth(one, past, full_at, tick) == asked.worth(other, past, full_at, tick)
}

// The reserve falls at least as fast as a debt does.
pub proof fn time_passes(past: PastLimit, open: [Grant], rate: Pace, before: Int, tick: Int) {
  require before <= tick
  claim tick + past.reserve(open, rate, tick)
    <= max(before + past.reserve(open, rate, before), tick)

  shares_fall(past, open, true, rate, before, tick)
  shares_fall(past, open, false, rate, before, tick)
}

proof fn shares_fall(
  past: PastLimit,
  open: [Grant],
  is_earlier: Bool,
  rate: Pace,
  before: Int,
  tick: Int,
) {
  require before <= tick
  decreases open.size
  claim tick + past.shares(open, is_earlier, rate, tick)
    <= max(before + past.shares(open, is_earlier, rate, before), tick)

  if open.size > 0 {
    shares_fall(past, open[..open.size - 1], is_earlier, rate, before, tick)
  }
}

// A request adds no more to the reserve than it does to the debt.
pub proof fn request_is_covered(
  past: PastLimit,
  open: [Grant],
  grant: Grant,
  rate: Pace,
  clock: Micros,
) {
  spec tick = clock * rate.ticks_per_micro

  require grant.at <= clock, past.ended_at <= clock

  claim past.reserve(open + [grant], rate, tick)
    <= past.reserve(open, rate, tick) + grant.cost * rate.ticks_per_unit

  prove past.share(grant, rate, tick) <= grant.cost * rate.ticks_per_unit
}

// A give-back takes no more off the debt than it does off the reserve, as of any earlier tick.
pub proof fn give_back_is_covered(
  past: PastLimit,
  open: [Grant],
  index: Int,
  asked: Refund,
  rate: Pace,
  full_at: Int,
  since: Int,
  tick: Int,
) {
  require 0 <= index < open.size, open[index] == Grant { cost: asked.cost, at: asked.requested_at }
  require since <= tick, since + past.reserve(open, rate, since) <= full_at
  claim past.reserve(open.without(index), rate, since)
    <= past.reserve(open, rate, since) - asked.worth(rate, past, full_at, tick)

  // The request's share leaves whichever of the two sums it was in.
  shares_without(past, open, index, true, rate, since)   // Those from before the change.
  shares_without(past, open, index, false, rate, since)  // Those from after it.
}

proof fn shares_without(
  past: PastLimit,
  open: [Grant],
  index: Int,
  is_earlier: Bool,
  rate: Pace,
  tick: Int,
) {
  require 0 <= index < open.size
  claim past.shares(open.without(index), is_earlier, rate, tick)
    == past.shares(open, is_earlier, rate, tick)
      - if (open[index].at <= past.cutoffs.last) == is_earlier {
        past.share(open[index], rate, tick)
      } else {
        0
      }
}

// A debt that covered the reserve still does once it's been carried over to another limit.
pub proof fn change_is_covered(
  past: PastLimit,
  next: PastLimit,
  open: [Grant],
  rate: Pace,
  old_debt: Int,
  debt: Int,
) {
  spec from = next.pace
  spec old_tick = next.ended_at * from.ticks_per_micro
  spec tick = next.ended_at * rate.ticks_per_micro

  require next.cutoffs.previous == past.cutoffs.last, next.next_burst == rate.burst
  require every grant in open { grant.at <= next.cutoffs.last }
  require past.reserve(open, from, old_tick) <= old_debt <= from.burst * from.ticks_per_unit
  require rate.is_same_units(debt, from, old_debt)

  claim next.reserve(open, rate, tick) <= debt

  earlier = next.shares(open, true, rate, tick)
  shares_are_carried(past, next, open, rate)
  prove past.shares(open, false, from, old_tick) <= old_debt

  prove earlier * from.ticks_per_unit <= old_debt * rate.ticks_per_unit
  prove earlier <= from.burst * rate.ticks_per_unit
}

// The shares since the past limit become the earlier ones, and are worth no more units than before.
proof fn shares_are_carried(past: PastLimit, next: PastLimit, open: [Grant], rate: Pace) {
  spec from = next.pace
  spec old_tick = next.ended_at * from.ticks_per_micro
  spec tick = next.ended_at * rate.ticks_per_micro

  require next.cutoffs.previous == past.cutoffs.last,
    every grant in open { grant.at <= next.cutoffs.last }
  decreases open.size

  claim next.shares(open, false, rate, tick) == 0
  claim next.shares(open, true, rate, tick) * from.ticks_per_unit
    <= past.shares(open, false, from, old_tick) * rate.ticks_per_unit

  if open.size > 0 {
    shares_are_carried(past, next, open[..open.size - 1], rate)
    share_is_carried(past, next, open[open.size - 1], rate)
  }
}

proof fn share_is_carried(past: PastLimit, next: PastLimit, grant: Grant, rate: Pace) {
  spec from = next.pace
  spec was = past.share(grant, from, next.ended_at * from.ticks_per_micro)
  spec share = next.share(grant, rate, next.ended_at * rate.ticks_per_micro)

  require next.cutoffs.previous == past.cutoffs.last, grant.at <= next.cutoffs.last

  claim if grant.at <= past.cutoffs.last {
    share == 0
  } else {
    share * from.ticks_per_unit <= was * rate.ticks_per_unit
  }
}
