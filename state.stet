// What a request does, with none of the shortcuts. The table and its plain version are both proved
// to do just this. None of it is compiled.

import ./pace { Limit, Micros, Pace }
import ./ratetable { Cost, Verdict }
import ./refund { PastLimit }
import ./slots { Capacity, Contents }

pub spec data State {
  pace: Pace,
  capacity: Capacity,
  clock: Micros,
  give_back_cutoff: Micros,
  contents: Contents,
  past: PastLimit,
}

// Whether a request gets this verdict, and leaves that state.
pub spec fn State.leads_to(
  self,
  after: State,
  client: u64,
  cost: Cost,
  now: Micros,
  verdict: Verdict,
) -> Bool {
  opaque

  per_micro = @pace.ticks_per_micro
  clock = max(@clock, now)
  tick = clock * per_micro
  has_slot = not @contents.is_crowded_out(client, tick)
  full_at = @contents.due(client, tick) + cost * @pace.ticks_per_unit
  affordable_at = full_at - @pace.burst * @pace.ticks_per_unit
  match verdict {
    :over_burst => cost > @pace.burst and identical(after, self)
    :full(wait) => cost <= @pace.burst
      and not has_slot
      and identical(after, self)
      and @contents.is_all_occupied(client, (now + wait.micros() - 1) * per_micro)
      and not @contents.is_all_occupied(client, (now + wait.micros()) * per_micro)
    :wait(wait) => cost <= @pace.burst
      and has_slot
      and affordable_at > tick
      and identical(after, self)
      and (now + wait.micros() - 1) * per_micro < affordable_at <= (now + wait.micros()) * per_micro
    :proceed => cost <= @pace.burst
      and has_slot
      and affordable_at <= tick
      and identical(after, State {
        ..self,
        clock,
        give_back_cutoff: max(@give_back_cutoff, now),
        contents: @contents.with_due(client, full_at, tick),
      })
  }
}

// So two tables that are in the same state give the same answer, and stay in the same state.
pub proof fn has_one_outcome(
  before: State,
  client: u64,
  cost: Cost,
  now: Micros,
  verdict: Verdict,
  after: State,
  other_verdict: Verdict,
  other_after: State,
) {
  require before.leads_to(after, client, cost, now, verdict)
  require before.leads_to(other_after, client, cost, now, other_verdict)
  claim verdict == other_verdict and identical(after, other_after)
}

// Whether two states differ in nothing that matters to requests from a time on.
pub spec fn State.is_like(self, other: State, since: Micros) -> Bool {
  clock = max(@clock, since)
  identical(@pace, other.pace)
    and identical(@past, other.past)
    and clock == max(other.clock, since)
    and @contents.is_like(other.contents, clock * @pace.ticks_per_micro)
}

// So two tables that are in such states give the same answer, and stay alike.
pub proof fn has_like_outcome(
  before: State,
  other_before: State,
  since: Micros,
  client: u64,
  cost: Cost,
  now: Micros,
  verdict: Verdict,
  after: State,
  other_verdict: Verdict,
  other_after: State,
) {
  require before.is_like(other_before, since), since <= now
  require before.leads_to(after, client, cost, now, verdict)
  require other_before.leads_to(other_after, client, cost, now, other_verdict)
  claim verdict == other_verdict and after.is_like(other_after, since)

  per_micro = before.pace.ticks_per_micro
  (one, other) = (before.contents, other_before.contents)
  tick = max(before.clock, now) * per_micro
  unfold before.leads_to(after, client, cost, now, verdict)
  unfold other_before.leads_to(other_after, client, cost, now, other_verdict)
  slots.like_reads_alike(one, other, client, max(before.clock, since) * per_micro, tick)
  if verdict is :proceed {
    full_at = one.due(client, tick) + cost * before.pace.ticks_per_unit
    slots.like_stores_alike(one, other, client, full_at, tick)
  }

  if verdict is :full(wait) and other_verdict is :full(other_wait) {
    end = (now + min(wait.micros(), other_wait.micros())) * per_micro
    prove end > tick
    slots.like_reads_alike(one, other, client, tick, end)
    prove wait.micros() == other_wait.micros()
  }
}

// Whether this is a new table's state.
pub spec fn State.is_new(self, limit: Limit, capacity: Capacity, seed: u64) -> Bool {
  Pace.new(limit) returns pace
    and identical(@pace, pace)
    and @capacity == capacity
    and @clock == 0
    and @give_back_cutoff == 0
    and identical(@past, PastLimit.before(pace))
    and @contents.is_new(capacity, seed)
}
