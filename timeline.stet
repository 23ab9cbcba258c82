// The table's time, and which requests came before a change.
//
// A change counts if it sets another rate or forgives a debt, and then it affects how much of an
// earlier request can be given back. But a give-back only knows its request's time, and times can
// tie or arrive out of order. So each change that counts has a cutoff, and a request is taken to
// have come before it unless its time is later than that.

import ./pace { Micros, Pace }
import ./refund { PastLimit }

pub type Timeline {
  // The latest time of a request that proceeded, a give-back that took something off, or a change.
  // The table never goes back before it, since any slot that had recovered by then may have been
  // reused.
  pub readonly clock: Micros,
  // The cutoff for the next change that counts. It's like the clock, but it leaves out the changes
  // that don't count, since they mustn't make a difference to what comes back.
  pub readonly give_back_cutoff: Micros,
  // What the last change that counted left for give-backs to read.
  pub readonly past: PastLimit,
}
  claim @past.ended_at <= @clock and @give_back_cutoff <= @clock

// The cutoffs of the last two changes that counted.
pub data Cutoffs { previous: Int, last: Int }

// These are before any time, so no request comes before a change that hasn't happened.
pub const no_cutoffs = Cutoffs { previous: -1, last: -1 }

pub fn Timeline.new(rate: Pace) -> Timeline {
  Timeline { clock: 0, give_back_cutoff: 0, past: PastLimit.before(rate) }
}

// Returns the time that a call counts as being at.
pub inline fn Timeline.time_of(self, now: Micros) -> Micros { max(@clock, now) }

// Records a request that proceeded, a give-back that took something off, or a change that counts.
pub inline fn Timeline.advance(edit self, now: Micros) {
  @clock = @time_of(now)
  @give_back_cutoff = max(@give_back_cutoff, now)
}

// Records a completed change. One that doesn't count only moves the clock.
pub fn Timeline.record_change(edit self, from: Pace, to: Pace, counts: Bool, now: Micros) {
  if not counts {
    @clock = @time_of(now)
    return
  }

  // A change's own time is left out of its cutoff, since a request may follow it at that time.
  cutoffs = Cutoffs { previous: @past.cutoffs.last, last: @give_back_cutoff }
  @advance(now)
  @past = PastLimit { pace: from, ended_at: @clock, next_burst: to.burst, cutoffs }
}

// Whether a request came before the last change that counted, and before the one before that.
pub inline fn Cutoffs.is_before_last(self, requested_at: Micros) -> Bool { requested_at <= @last }

pub inline fn Cutoffs.is_before_previous(self, requested_at: Micros) -> Bool {
  requested_at <= @previous
}
