// The plain version of the rate table, which looks in the buckets and writes to them on every
// request. The package has to give exactly its answers, which same.stet proves.

part change, give_back, same

must only panic explicitly

import /pace { BadLimit, Debt, Limit, Micros, Pace }
import /ratetable { Allowance, Capacity, Cost, NoRoom, RateTable, TooLargeStep, Verdict }
import /refund { PastLimit }
import /state { State }
import /timeline { Cutoffs }
import ./slots { Slots }

// It's unique because a copy would give every client a second allowance.
pub unique type PlainTable {
  pace: Pace,
  slots: Slots,
  capacity: Capacity,
  // The latest time of a request that proceeded, a give-back that took something off, or a change.
  // The table never goes back before it, since any slot that had recovered by then may have been
  // reused.
  clock: Micros,
  // The same, but leaving out changes that keep the rate and forgive nobody.
  give_back_cutoff: Micros,
  past: PastLimit,
}
  claim @give_back_cutoff <= @clock
  claim @slots.is_sound(@clock * @pace.ticks_per_micro)
  claim @slots.is_all_due_by(@clock * @pace.ticks_per_micro + @pace.burst * @pace.ticks_per_unit)

// Allocates a table in which `capacity` clients can owe time at once, at about 26 bytes for each.
// The seed decides which clients share buckets, so it should be random and secret.
pub fn PlainTable.new(limit: Limit, capacity: Capacity, seed: u64) -> PlainTable fails BadLimit {
  claim if succeeds { result.pace.is_within(limit) and result.clock == 0 }
  claim if succeeds { result.state().is_new(limit, capacity, seed) }
  claim if succeeds {
    every client: u64 {
      result.debt(client, 0) == 0 and not result.has_no_vacancy(client, 0)
    }
  }

  rate = Pace.new(limit)
  PlainTable {
    pace: rate,
    slots: Slots.new(capacity, seed),
    capacity,
    clock: 0,
    give_back_cutoff: 0,
    past: PastLimit.before(rate),
  }
}

// Charges the cost to the client if its allowance covers it, and otherwise says why not.
pub fn PlainTable.request(edit self, client: u64, cost: Cost, now: Micros) -> Verdict {
  spec before = old self
  spec is_crowded_out = before.debt(client, now) == 0 and before.has_no_vacancy(client, now)

  claim never panics
  claim never allocates

  // It does just what the real table is proved to.
  claim before.state().leads_to(@state(), client, cost, now, result)

  // Which answer is given.
  claim (result is :over_burst) == (cost > @pace.burst)
  claim (result is :full(_)) == (cost <= @pace.burst and is_crowded_out)
  claim (result is :proceed) == (before.can_afford(client, cost, now) and not is_crowded_out)

  // A wait is just long enough.
  claim if result is :wait(wait) {
    wait > 0s
      and @can_afford(client, cost, now + wait.micros())
      and not @can_afford(client, cost, now + wait.micros() - 1)
  }

  claim if result is :full(wait) {
    wait > 0s
      and not @has_no_vacancy(client, now + wait.micros())
      and @has_no_vacancy(client, now + wait.micros() - 1)
  }

  // Only a request that proceeds is charged, and nobody else's debt is forgotten or added to.
  claim result is :proceed or identical(self, before)
  claim identical(@pace, before.pace)
  claim if result is :proceed {
    @clock == max(before.clock, now)
      and @debt(client, now) == before.debt(client, now) + cost * @pace.ticks_per_unit
  }

  claim every other: u64 {
    other == client or @debt(other, now) == before.debt(other, now)
  }

  if cost > @pace.burst { return :over_burst }

  clock = max(@clock, now)
  tick = clock * @pace.ticks_per_micro
  proof slots.time_passes(@slots, @clock * @pace.ticks_per_micro, tick)
  proof slots.debts_match(@slots, client, tick)
  slot =
    @slots.find(client, tick) else return :full(@pace.time_until(@slots.first_vacancy(client), now))

  proof slots.place_has_due(@slots, slot, client, tick)

  // A vacant slot's tick is in the past, so a newcomer starts with a full allowance.
  full_at = max(@slots.full_at(slot), tick)
  affordable_at = @pace.affordable_at(full_at, cost)
  if affordable_at > tick { return :wait(@pace.time_until(affordable_at, now)) }

  @slots.store(slot, client, full_at + cost * @pace.ticks_per_unit)
  @clock = clock
  @give_back_cutoff = max(@give_back_cutoff, now)
  :proceed
}

// Returns what a client has left.
pub fn PlainTable.look(self, client: u64, now: Micros) -> Allowance {
  tick = max(@clock, now) * @pace.ticks_per_micro
  full_at = if @slots.find(client, tick) is some(slot) { @slots.full_at(slot) } else { tick }
  if full_at <= tick { return Allowance { units: @pace.burst, full_in: 0s } }

  Allowance {
    units: @pace.burst - (full_at - tick).ceil_div(@pace.ticks_per_unit),
    full_in: @pace.time_until(full_at, now),
  }
}

// Returns how many clients owe time.
pub fn PlainTable.count(self, now: Micros) -> Int {
  @slots.count(max(@clock, now) * @pace.ticks_per_micro)
}

// The claims above are written in terms of these definitions, which are never compiled.

// The tick that a time counts as.
pub spec fn PlainTable.tick_at(self, now: Int) -> Int { max(@clock, now) * @pace.ticks_per_micro }

// How many ticks a client's allowance needs to be full again.
pub spec fn PlainTable.debt(self, client: u64, now: Int) -> Int {
  @slots.due(client, @tick_at(now)) - @tick_at(now)
}

pub spec fn PlainTable.can_afford(self, client: u64, cost: Int, now: Int) -> Bool {
  @debt(client, now) + cost * @pace.ticks_per_unit <= @pace.burst * @pace.ticks_per_unit
}

// Whether every slot in the client's two buckets holds a client who still owes time.
pub spec fn PlainTable.has_no_vacancy(self, client: u64, now: Int) -> Bool {
  @slots.is_all_occupied(client, @tick_at(now))
}

pub spec fn PlainTable.state(self) -> State {
  State {
    pace: @pace,
    capacity: @capacity,
    clock: @clock,
    give_back_cutoff: @give_back_cutoff,
    contents: @slots.contents(),
    past: @past,
  }
}
