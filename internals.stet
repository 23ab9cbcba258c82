// The private steps of the table's calls.
part of ratetable

// Answers a request whatever its client owes, and however full its buckets are.
simd fn RateTable.request_from_buckets(edit self, client: u64, cost: Cost, now: Micros) -> Verdict {
  claim never panics
  claim (old self).state().leads_to(@state(), client, cost, now, result)

  if cost > @pace.burst { return :over_burst }
  if @ledger.backlog.size > 0 { @ledger.settle(proof_only(@tick_at(0))) }

  clock = @timeline.time_of(now)
  tick = clock * @pace.ticks_per_micro
  proof ledger.time_passes(@ledger, @tick_at(0), tick)
  spec ready = @ledger
  spec contents = ready.settled()
  slot = @ledger.slots.find(client, tick) else {
    vacant_at = @ledger.slots.first_vacancy(client)
    if vacant_at <= tick { panic("a client that has no slot has no vacant one") }
    wait = @pace.time_until(vacant_at, now)
    proof slots.occupied_is_bounded(contents, client, vacant_at - 1, tick + @pace.max_debt())
    prove now + wait.micros() > clock
    prove tick <= (now + wait.micros() - 1) * @pace.ticks_per_micro < vacant_at
    prove contents.is_all_occupied(client, (now + wait.micros() - 1) * @pace.ticks_per_micro)
    return :full(wait)
  }

  proof slots.place_has_due(contents, slot, client, tick)

  // A vacant slot's tick is in the past, so a newcomer starts with a full allowance.
  full_at = max(@ledger.slots.full_at(slot), tick)
  affordable_at = @pace.affordable_at(full_at, cost)
  spec price = cost * @pace.ticks_per_unit
  prove affordable_at == (old self).due_at(client, now) + price - @pace.burst * @pace.ticks_per_unit
  prove affordable_at <= tick + @pace.max_debt() and tick <= pace.max_micros * @pace.ticks_per_micro
  if affordable_at > tick { return :wait(@pace.time_until(affordable_at, now)) }

  @ledger.store(slot, client, full_at + cost * @pace.ticks_per_unit, tick)
  proof ledger.storing_keeps_step(ready, @ledger, Charge { client, tick, price })
  @timeline.advance(now)
  :proceed
}

// Returns what's left to a client whose allowance will be full at `full_at`. The time counts as
// `tick`.
inline fn RateTable.allowance(
  self,
  client: ProofOnly<u64>,
  full_at: Int,
  tick: Now,
  now: Micros,
) -> Allowance {
  proved require tick == @tick_at(now), max(full_at, tick) == @due_at(client, now)
  claim never panics
  claim @has_left(client, result, now)

  proof debt_is_within_burst(self, client, now)
  if full_at <= tick { return Allowance { units: @pace.burst, full_in: 0s } }

  debt = Debt.of(full_at - tick) else panic("no debt is longer than the limit allows")
  full_in = @pace.time_until(full_at, now)
  proof debt_runs_out(self, client, now, now + full_in.micros())
  Allowance { units: @pace.units_left(debt), full_in }
}

// Returns whether a change sets another rate or forgives a debt. It only has to read the slots if
// the burst is lower.
simd fn RateTable.change_counts(self, handover: Handover) -> Bool {
  proved require identical(handover.from, @pace), handover.clock >= @clock()
  proved require @ledger.backlog.size == 0

  claim never panics
  claim result == @would_count(handover.to, handover.clock)

  next = handover.to
  if next.ticks_per_micro != @pace.ticks_per_micro { return true }
  if next.ticks_per_unit != @pace.ticks_per_unit { return true }

  // Anyone who owes more than the new burst would still owe time once that had been regained.
  regained_at = handover.old_now() + next.max_debt()
  proof ledger.time_passes(@ledger, @tick_at(0), handover.old_now())
  proof slots.empty_means_recovered(@ledger.settled(), handover.old_now(), regained_at)
  next.burst < @pace.burst and @ledger.slots.count(regained_at) != 0
}
