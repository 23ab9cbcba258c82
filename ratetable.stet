// A rate limiter for millions of clients, in memory that's allocated once.
//
// The table keeps one timestamp for each client, which is when its allowance will be full again.
// After that moment the client is no different from a stranger, so its slot is free for anyone.
//
// Reading a bucket from memory takes far longer than the rest of a request, so most requests are
// answered without waiting for one. A heavy debtor's timestamp is in a small index. Anyone who
// isn't there can afford a small cost, which is put in a backlog and reaches the buckets later.

pub module

part internals, terms
part proofs/answers, proofs/stretch
part proofs/laws/allowance, proofs/laws/calls, proofs/laws/harmless
part proofs/laws/rate_and_burst, proofs/laws/uncounted_changes

// A service calls this on every request, so each index and sum has to be proved safe.
must only panic explicitly

import ./backlog { Charge }
import ./debtors { Debtors }
import ./growth
import ./handover { Handover }
import ./ledger { Ledger }
import ./pace { Debt, Now, Pace }
import ./refund { Grant, Refund }
import ./slots
import ./state { State }
import ./timeline { Timeline }

pub type Limit = pace.Limit
pub type BadLimit = pace.BadLimit
pub type Micros = pace.Micros
pub type Capacity = slots.Capacity

// How many units of allowance a request uses.
pub type Cost = Int where it >= 0

// The answer to a request. Only `proceed` changes what anyone owes.
pub type Verdict =
  | proceed
  | wait(Duration)  // The client's allowance will cover the cost after this long.
  | full(Duration)  // There's no slot for this newcomer, and none will recover for this long.
  | over_burst      // The cost is more than the burst, so no wait would be long enough.

// What a client has left.
pub data Allowance {
  units: Int,         // The whole units that it could spend at once.
  full_in: Duration,  // Its whole burst is back after this long.
}

// A change was refused, because a client who owes time would have had no slot.
pub data NoRoom {}

pub NoRoom is Shown {
  fn text(self) -> Text {
    "that capacity has no room for all of the clients who owe time"
  }
}

// A change was refused, because its capacity is over ten million and over ten times the table's.
pub data TooLargeStep {}

pub TooLargeStep is Shown {
  fn text(self) -> Text {
    "that's too large a step, since a capacity over ten million can be at most ten times the last"
  }
}

// It's unique because a copy would give every client a second allowance.
pub unique type RateTable {
  pace: Pace,
  ledger: Ledger,
  // What it was last sized for. Only a change reads this.
  capacity: Capacity,
  timeline: Timeline,
}
  claim @has_layout(@capacity, @ledger.settled().seed)
  // The index and the marks agree with the buckets, and every charge in the backlog will fit.
  claim @ledger.is_in_step(@clock() * @pace.ticks_per_micro)
  claim @ledger.debtors.max_debt == @pace.burst * @pace.ticks_per_unit
  claim @ledger.debtors.max_light_debt + @pace.max_small_cost() * @pace.ticks_per_unit
    == @ledger.debtors.max_debt
  claim @ledger.slots.remembers(@clock() * @pace.ticks_per_micro)
  claim @ledger.settled().is_sound(@clock() * @pace.ticks_per_micro)
  claim @ledger.settled()
    .is_all_due_by(@clock() * @pace.ticks_per_micro + @pace.burst * @pace.ticks_per_unit)

// Allocates a table in which `capacity` clients can owe time at once, at about 20 bytes for each,
// or 26 if a burst is very long. The seed decides which clients share buckets, so it should be
// random and secret.
pub fn RateTable.new(limit: Limit, capacity: Capacity, seed: u64) -> RateTable fails BadLimit {
  claim never panics

  // Which limits are refused, and why.
  claim (fails :not_positive) == not limit.is_positive()
  claim (fails :too_fast) == (limit.is_positive() and limit.is_too_fast())
  claim if fails :too_slow { limit.may_be_too_slow() }
  claim if succeeds { not limit.is_too_slow() }

  claim if succeeds {
    result.pace.is_within(limit) and result.pace.is_close_to(limit)
  }

  claim if succeeds {
    result.clock() == 0 and result.state().is_new(limit, capacity, seed)
  }

  claim if succeeds {
    every client: u64 {
      result.debt(client, 0) == 0 and not result.has_no_vacancy(client, 0)
    }
  }

  rate = Pace.new(limit)
  table = RateTable {
    pace: rate,
    ledger: Ledger.new(capacity, rate.max_debt(), rate.max_light_debt(), seed),
    capacity,
    timeline: Timeline.new(rate),
  }

  proof slots.blank_has_no_debts(table.ledger.settled())
  table
}

// Charges the cost to the client if its allowance covers it, and otherwise says why not.
pub inline fn RateTable.request(edit self, client: u64, cost: Cost, now: Micros) -> Verdict {
  spec before = old self
  spec is_crowded_out = before.debt(client, now) == 0 and before.has_no_vacancy(client, now)

  claim never panics
  claim never allocates
  claim terminates

  // The answer and the next state depend on nothing but the state. The rest follows from this.
  claim before.state().leads_to(@state(), client, cost, now, result)

  // Which answer is given.
  claim (result is :over_burst) == (cost > @pace.burst)
  claim (result is :full(_)) == (cost <= @pace.burst and is_crowded_out)
  claim (result is :proceed) == (before.can_afford(client, cost, now) and not is_crowded_out)

  // A wait is just long enough.
  claim if result is :wait(wait) {
    wait > 0s
      and @can_afford(client, cost, now + wait.micros())
      and not @can_afford(client, cost, now + wait.micros() - 1)
  }

  claim if result is :full(wait) {
    wait > 0s
      and not @has_no_vacancy(client, now + wait.micros())
      and @has_no_vacancy(client, now + wait.micros() - 1)
  }

  // Only a request that proceeds is charged, and nobody else's debt is forgotten or added to.
  claim @has_settings_of(before)
  claim if result is :proceed { @has_advanced(before, now) }
  claim result is :proceed or identical(@state(), before.state())
  claim if result is :proceed {
    @debt(client, now) == before.debt(client, now) + cost * @pace.ticks_per_unit
  }

  claim every other: u64 {
    other == client or @debt(other, now) == before.debt(other, now)
  }

  // This also catches a cost that's over the burst.
  if cost > @pace.max_small_cost() { return @request_from_buckets(client, cost, now) }

  clock = @timeline.time_of(now)
  tick = clock * @pace.ticks_per_micro
  price = cost * @pace.ticks_per_unit
  proof ledger.time_passes(@ledger, @tick_at(0), tick)
  proof debt_is_within_burst(self, client, now)
  standing = @ledger.standing(client, tick)
  match standing {
    :heavy(full_at) => {
      affordable_at = @pace.affordable_at(full_at, cost)
      prove affordable_at <= tick + @pace.max_debt()
        and tick <= pace.max_micros * @pace.ticks_per_micro
      if affordable_at > tick { return :wait(@pace.time_until(affordable_at, now)) }
    }
    :light => {}
    :unknown => return @request_from_buckets(client, cost, now)
  }

  if not @ledger.try_defer(Charge { client, tick, price }, standing) {
    return @request_from_buckets(client, cost, now)
  }

  @timeline.advance(now)
  :proceed
}

// Gives back some units of a request that proceeded, and returns what its client then has left. No
// more comes back than the part of the cost that hasn't been regained since the request's time. The
// caller has to name a real request, and to name it only once. If nothing comes back, it's just a
// look.
pub simd fn RateTable.give_back(
  edit self,
  client: u64,
  cost: Cost,
  requested_at: Micros,
  units: Cost,
  now: Micros,
) -> Allowance {
  spec before = old self
  spec asked = Refund { cost, requested_at, units }
  spec owed = before.debt(client, now)

  claim never panics
  claim never allocates
  claim terminates

  // Whatever it's given, it adds no debt, and takes off no more than the units or the cost.
  claim 0 <= owed - @debt(client, now) <= min(units, cost) * @pace.ticks_per_unit
  claim every other: u64 {
    other == client or @debt(other, now) == before.debt(other, now)
  }

  // Just how much comes back.
  claim @debt(client, now)
    == owed - asked.worth(@pace, @timeline.past, before.due_at(client, now), before.tick_at(now))

  claim @has_left(client, result, now)
  claim if owed > 0 and @debt(client, now) == 0 { not @has_no_vacancy(client, now) }
  claim @has_settings_of(before)

  // If it takes nothing off, it leaves all that decides a later answer, and that includes the time.
  claim if @debt(client, now) == owed { identical(@state(), before.state()) }
  claim if @debt(client, now) < owed { @has_advanced(before, now) }

  if @ledger.backlog.size > 0 { @ledger.settle(proof_only(@tick_at(0))) }

  clock = @timeline.time_of(now)
  tick = clock * @pace.ticks_per_micro
  proof ledger.time_passes(@ledger, @tick_at(0), tick)
  spec contents = @ledger.settled()
  slot =
    @ledger.slots.find(client, tick) else return @allowance(proof_only(client), tick, tick, now)
  proof slots.place_has_due(contents, slot, client, tick)
  var full_at = @ledger.slots.full_at(slot)
  if full_at > tick {
    back = Refund { cost, requested_at, units }.ticks(@pace, @timeline.past, full_at, clock)
    if back > 0 {
      full_at -= back
      @ledger.lower(slot, client, full_at, tick)
      proof slots.only_its_due_changes(contents, client, full_at, tick)
      proof slots.recovered_leaves_vacancy(contents, client, tick)
      @timeline.advance(now)
    }
  }

  @allowance(proof_only(client), full_at, tick, now)
}

// Returns what a client has left. One who owes nothing has its whole burst, even if the table is
// full.
pub simd fn RateTable.look(self, client: u64, now: Micros) -> Allowance {
  claim never panics
  claim never allocates
  claim terminates
  claim @has_left(client, result, now)

  tick = @timeline.time_of(now) * @pace.ticks_per_micro
  proof ledger.time_passes(@ledger, @tick_at(0), tick)
  @allowance(proof_only(client), @ledger.due(client, tick), tick, now)
}

// Returns how many clients owe time. It reads the whole table.
pub simd fn RateTable.count(self, now: Micros) -> Int {
  claim never panics
  claim never allocates
  claim terminates

  // It's the size of a list that has each client who owes time once, and nobody else.
  claim result == @debtors(now).size
  claim every client: u64 {
    @debtors(now).count_of(client) == Int(@debt(client, now) > 0)
  }

  tick = @timeline.time_of(now) * @pace.ticks_per_micro
  proof ledger.time_passes(@ledger, @tick_at(0), tick)
  proof slots.occupants_are_debtors(@ledger.settled(), tick)
  @ledger.count(tick)
}

// Gives the table a limit, a capacity and a seed. Each client goes on owing the same units, up to
// the new burst. It fills a second table and then frees the first, so a refusal changes nothing.
pub fn RateTable.change(edit self, limit: Limit, capacity: Capacity, seed: u64, now: Micros)
    fails BadLimit | TooLargeStep | NoRoom {
  spec before = old self
  spec largest = max(10_000_000, 10 * before.capacity)

  claim never panics
  claim terminates

  // Running out of memory would end the program, so not even a change that's refused asks for more.
  claim before slots.Slots.new(wanted, _, _) { wanted <= largest }
  claim before Debtors.new(wanted, _, _, _) { wanted <= largest }

  // Which changes are refused, and why.
  claim (fails BadLimit.not_positive) == (Pace.new(limit) fails :not_positive)
  claim (fails BadLimit.too_fast) == (Pace.new(limit) fails :too_fast)
  claim (fails BadLimit.too_slow) == (Pace.new(limit) fails :too_slow)
  claim (fails TooLargeStep) == (Pace.new(limit) returns _ and capacity > largest)
  claim if before.has_layout(capacity, seed) { not fails NoRoom and not fails TooLargeStep }
  claim if fails { identical(@state(), before.state()) }

  // What a completed change does.
  claim if succeeds { @has_settings(limit, capacity, seed) }
  claim if succeeds { @owes_same_units_as(before, now) }
  claim if succeeds { @has_recorded_change(before, now) }
  claim if succeeds and before.has_layout(capacity, seed) and identical(@pace, before.pace) {
    @state().is_like(before.state(), now)
  }

  rate = Pace.new(limit)
  if growth.is_too_large_step(@capacity, capacity) { fail TooLargeStep {} }

  handover = Handover { from: @pace, to: rate, clock: @timeline.time_of(now) }
  @ledger.settle(proof_only(@tick_at(0)))
  proof ledger.time_passes(@ledger, @tick_at(0), handover.old_now())
  filled = @ledger.slots.carried_over(capacity, seed, handover) else fail NoRoom {}
  index = Debtors.new(capacity, rate.max_debt(), rate.max_light_debt(), seed)
  var next_timeline = @timeline
  next_timeline.record_change(@pace, rate, @change_counts(handover), now)
  self = RateTable {
    pace: rate,
    ledger: Ledger.of(filled, index, handover.new_now()),
    capacity,
    timeline: next_timeline,
  }

  proof units_are_kept(before, self, now)
  proof same_settings_leave_alike(before, self, now)
}

// Starts loading a client's buckets into the processor's cache, and changes no answer. In a batch,
// call it about eight requests ahead, if many of them have to read their buckets.
pub inline fn RateTable.prefetch(self, client: u64) { @ledger.slots.prefetch(client) }
