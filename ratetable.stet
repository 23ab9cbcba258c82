// A rate limiter for millions of clients, in memory that's allocated once.
//
// The table keeps one timestamp for each client, which is when its allowance will be full again.
// After that moment the client is no different from a stranger, so its slot is free for anyone.

pub module

import ./pace { Pace }
import ./slots { Slots }

pub type Limit = pace.Limit
pub type BadLimit = pace.BadLimit
pub type Micros = pace.Micros
pub type Capacity = slots.Capacity

// How many units of allowance a request uses.
pub type Cost = Int where it >= 0

// The answer to a request. Only `proceed` changes the table.
pub type Verdict =
  | proceed
  | wait(Duration)  // The client's allowance will cover the cost after this long.
  | full(Duration)  // There's no slot for this newcomer, and won't be for at least this long.
  | over_burst      // The cost is more than the burst, so no wait would be long enough.

// It's unique because a copy would give every client a second allowance.
pub unique type RateTable {
  pace: Pace,
  slots: Slots,
  // The time of the last request that proceeded. The table never goes back before it, since any
  // slot that had recovered by then may have been reused.
  clock: Micros,
}

// Allocates a table in which `capacity` clients can owe time at once, at about 26 bytes for each.
// The seed decides which clients share buckets, so it should be random and secret.
pub fn RateTable.new(limit: Limit, capacity: Capacity, seed: u64) -> RateTable fails BadLimit {
  RateTable { pace: Pace.new(limit), slots: Slots.new(capacity, seed), clock: 0 }
}

// Charges the cost to the client if its allowance covers it, and otherwise says why not.
pub fn RateTable.request(edit self, client: u64, cost: Cost, now: Micros) -> Verdict {
  if cost > @pace.burst { return :over_burst }

  clock = max(@clock, now)
  tick = clock * @pace.ticks_per_micro
  slot =
    @slots.find(client, tick) else return :full(@pace.time_until(@slots.first_vacancy(client), now))

  // A vacant slot's tick is in the past, so a newcomer starts with a full allowance.
  full_at = max(@slots.full_at(slot), tick)
  affordable_at = @pace.affordable_at(full_at, cost)
  if affordable_at > tick { return :wait(@pace.time_until(affordable_at, now)) }

  @slots.store(slot, client, full_at + cost * @pace.ticks_per_unit)
  @clock = clock
  :proceed
}

// Starts loading a client's buckets into the processor's cache, and changes no answer. In a batch,
// call it about eight requests ahead, since a large table spends most of its time on memory.
pub inline fn RateTable.prefetch(self, client: u64) { @slots.prefetch(client) }
