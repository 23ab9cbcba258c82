// What a request does, with none of the shortcuts. The table and its plain version are both proved
// to do just this. None of it is compiled.

import ./pace { Limit, Micros, Pace }
import ./ratetable { Cost, Verdict }
import ./slots { Capacity, Contents }

pub spec data State { pace: Pace, clock: Micros, contents: Contents }

// Whether a request gets this verdict, and leaves that state.
pub spec fn State.leads_to(
  self,
  after: State,
  client: u64,
  cost: Cost,
  now: Micros,
  verdict: Verdict,
) -> Bool {
  opaque

  per_micro = @pace.ticks_per_micro
  clock = max(@clock, now)
  tick = clock * per_micro
  has_slot = not @contents.is_crowded_out(client, tick)
  full_at = @contents.due(client, tick) + cost * @pace.ticks_per_unit
  affordable_at = full_at - @pace.burst * @pace.ticks_per_unit
  match verdict {
    :over_burst => cost > @pace.burst and identical(after, self)
    :full(wait) => cost <= @pace.burst
      and not has_slot
      and identical(after, self)
      and @contents.is_all_occupied(client, (now + wait.micros() - 1) * per_micro)
      and not @contents.is_all_occupied(client, (now + wait.micros()) * per_micro)
    :wait(wait) => cost <= @pace.burst
      and has_slot
      and affordable_at > tick
      and identical(after, self)
      and (now + wait.micros() - 1) * per_micro < affordable_at <= (now + wait.micros()) * per_micro
    :proceed => cost <= @pace.burst
      and has_slot
      and affordable_at <= tick
      and identical(after, State {
        pace: @pace,
        clock,
        contents: @contents.with_due(client, full_at, tick),
      })
  }
}

// So two tables that are in the same state give the same answer, and stay in the same state.
pub proof fn has_one_outcome(
  before: State,
  client: u64,
  cost: Cost,
  now: Micros,
  verdict: Verdict,
  after: State,
  other_verdict: Verdict,
  other_after: State,
) {
  require before.leads_to(after, client, cost, now, verdict)
  require before.leads_to(other_after, client, cost, now, other_verdict)
  claim verdict == other_verdict and identical(after, other_after)
}

// Whether this is a new table's state.
pub spec fn State.is_new(self, limit: Limit, capacity: Capacity, seed: u64) -> Bool {
  Pace.new(limit) returns pace
    and identical(@pace, pace)
    and @clock == 0
    and @contents.is_new(capacity, seed)
}
